// Steps and questions that the page tests share.
import test_tabs { BrowserTab, css }

// The metres shared, the metres unknown and the risks left.
pub fn figures(tab: BrowserTab) -> List<Text> { tab.texts(css(".summary dd")) }

pub fn states(tab: BrowserTab) -> List<Text> { tab.texts(css(".risk .state")) }
