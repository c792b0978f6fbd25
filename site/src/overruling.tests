import test_tabs { BrowserTab, css }
import ./driving {
  clear_risk, confirm_risk, figures, headline, open_study, paste_route, set_reach, states,
}

with test_tabs

const separate = "Separate, as far as they're drawn"

fn set_backup(tab: BrowserTab, backup: Str) {
  paste_route(tab, "backup", backup)
  tab.click("Risks")
}

test "a clearance that's overruled at a wider reach doesn't come back" {
  tab = open_study("0,0 / 1000,0", "0,10 / 900,10 / 900,22 / 1000,22")
  clear_risk(tab, 1, "Opposite kerbs")
  set_reach(tab, 25)
  confirm_risk(tab, 1, "One duct")
  set_reach(tab, 20)
  tab.click("Risks")
  expect states(tab) == ["Lapsed"] and figures(tab)[0] == "917 m"
  set_backup(tab, "0,10 / 900,10 / 900,22 / 1000,23")
  if each(false, true) { tab.reload() }
  expect states(tab) == ["Lapsed"] and figures(tab)[0] == "917 m" and headline(tab) != separate
  clear_risk(tab, 1, "Opposite kerbs")
  expect headline(tab) == separate
}

// The stretch is cleared, and then confirmed once the backup is longer.
fn open_overruled() -> BrowserTab {
  tab = open_study("0,0 / 1000,0", "0,10 / 500,10")
  clear_risk(tab, 1, "Opposite kerbs")
  set_backup(tab, "0,10 / 500,10 / 1000,10")
  confirm_risk(tab, 1, "One duct")
  tab
}

test "nor does one that's overruled on a longer route" {
  tab = open_overruled()
  expect not tab.has_text(css("body"), "the route was redrawn")
  set_backup(tab, "0,10 / 500,10")
  expect states(tab) == ["Lapsed"] and figures(tab)[0] == "517 m"
  expect tab.has_text(css("body"), "1 answer has lapsed, since the route was redrawn.")
  tab.click("Risk 1")
  expect tab.texts(css("blockquote p")) == ["One duct"]
}

test "Undo brings an overruled clearance back, and Reopen doesn't" {
  (button, state) = each(("Undo", "Cleared"), ("Reopen", "Lapsed"))
  tab = open_overruled()
  tab.click(button)
  set_backup(tab, "0,10 / 500,10")
  expect states(tab) == [state]
}

test "confirming a stretch leaves a bridge on it cleared" {
  tab = open_study("0,0 / 250,0,Victoria Bridge / 1000,0", "0,10 / 250,10,Vic Br / 500,10")
  clear_risk(tab, 2, "Opposite kerbs")
  confirm_risk(tab, 1, "One duct")
  expect states(tab) == ["Confirmed", "Cleared"]
}
