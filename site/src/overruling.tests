import csv
import test_tabs { BrowserTab, css }
import ./driving {
  bridge_backup, bridge_main, clear_risk, confirm_risk, export, figures, headline, open_study,
  paste_route, set_reach, states,
}

with test_tabs

const separate = "Separate, as far as they're drawn"

fn set_backup(tab: BrowserTab, backup: Str) {
  paste_route(tab, "backup", backup)
  tab.click("Risks")
}

test "a clearance that's overruled at a wider reach doesn't come back" {
  tab = open_study("0,0 / 1000,0", "0,10 / 900,10 / 900,22 / 1000,22")
  clear_risk(tab, 1, "Opposite kerbs")
  set_reach(tab, 25)
  confirm_risk(tab, 1, "One duct")
  set_reach(tab, 20)
  tab.click("Risks")
  expect states(tab) == ["Lapsed"] and figures(tab)[0] == "917 m"
  set_backup(tab, "0,10 / 900,10 / 900,22 / 1000,23")
  if each(false, true) { tab.reload() }
  expect states(tab) == ["Lapsed"] and figures(tab)[0] == "917 m" and headline(tab) != separate
  clear_risk(tab, 1, "Opposite kerbs")
  expect headline(tab) == separate
}

// The stretch is cleared, and then confirmed once the backup is longer.
fn open_overruled() -> BrowserTab {
  tab = open_study("0,0 / 1000,0", "0,10 / 500,10")
  clear_risk(tab, 1, "Opposite kerbs")
  set_backup(tab, "0,10 / 500,10 / 1000,10")
  confirm_risk(tab, 1, "One duct")
  tab
}

test "nor does one that's overruled on a longer route" {
  tab = open_overruled()
  expect not tab.has_text(css("body"), "the route was redrawn")
  set_backup(tab, "0,10 / 500,10")
  expect states(tab) == ["Lapsed"] and figures(tab)[0] == "517 m"
  expect tab.has_text(css("body"), "1 answer has lapsed, since the route was redrawn.")
  tab.click("Risk 1")
  expect tab.texts(css("blockquote p")) == ["One duct"]
}

test "Undo brings an overruled clearance back, and Reopen doesn't" {
  (button, state) = each(("Undo", "Cleared"), ("Reopen", "Lapsed"))
  tab = open_overruled()
  tab.click(button)
  set_backup(tab, "0,10 / 500,10")
  expect states(tab) == [state]
}

test "confirming a stretch leaves a bridge on it cleared" {
  tab = open_study("0,0 / 250,0,Victoria Bridge / 1000,0", "0,10 / 250,10,Vic Br / 500,10")
  clear_risk(tab, 2, "Opposite kerbs")
  confirm_risk(tab, 1, "One duct")
  expect states(tab) == ["Confirmed", "Cleared"]
}

fn swap_routes(tab: BrowserTab) {
  tab.click("Routes")
  tab.click("Swap routes")
}

test "a clearance is overruled across a swap, and the export warns of the confirmation" {
  tab = open_study("0,0 / 1000,0", "0,10 / 900,10 / 900,22 / 1000,22")
  clear_risk(tab, 1)
  swap_routes(tab)
  set_reach(tab, 25)
  confirm_risk(tab, 1)
  set_reach(tab, 20)
  swap_routes(tab)
  tab.click("Risks")
  expect states(tab) == ["Lapsed"] and figures(tab)[0] == "917 m"
  expect not tab.has_text(css("body"), "the route was redrawn")
  [_, warning, risk] = csv.rows(export(tab, "Remaining risks as CSV").1, ',')
    else panic("there's one warning and one risk")
  expect warning[2] == "1 confirmed risk is left out, since close now means within 20 m."
  expect risk[3..7].join("|") == "Lapsed|917|0 to 917 m|0 to 910 m" and risk[10..] == ["", ""]
}

test "a bridge that's cleared, and then confirmed at a wider reach, stays confirmed" {
  tab = open_study(bridge_main, bridge_backup)
  clear_risk(tab, 1, "Two decks")
  set_reach(tab, 25)
  tab.click("Risks")
  expect states(tab) == ["Lapsed"]
  confirm_risk(tab, 1, "One trough")
  set_reach(tab, 20)
  tab.click("Risk 1")
  expect states(tab) == ["Confirmed"] and figures(tab)[0] == "100 m"
  tab.click("Reopen")
  expect states(tab) == ["To ask"] and tab.value("What the carriers said") == "One trough"
}
