// Why a pasted list or a map file can't be used, in the words that the page shows.

pub data Unreadable { why: Text }

pub const start_afresh = "This study is drawn in metres on a flat grid, so start a new study to use latitude and longitude."
