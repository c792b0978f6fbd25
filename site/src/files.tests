import json
import test_tabs { BrowserTab, css, open_tab }
import ./driving { choose_from, clear_risk, figures, open_study_file, states }

with test_tabs

test "a saved study opens in another browser, with its answers" {
  tab = open_tab("/")
  clear_risk(tab, 2)
  choose_from(tab, "Study", "Save as a file")
  other = open_tab("/", browser: "colleague")
  open_study_file(other, tab.downloads()[0].body)
  expect figures(other) == ["200 m", "616 m", "4 of 6"] and other.count(css("dialog")) == 0
}

test "a file that isn't a study is refused, and changes nothing" {
  tab = open_tab("/")
  open_study_file(tab, `{"title": 3}`)
  expect tab.count(css("dialog .alert")) == 1
  tab.click("Cancel")
  expect tab.is_disabled("Undo")
}

test "if what the browser kept can't be read, the page says so" {
  tab = open_tab("/")
  expect tab.count(css(".unreadable")) == 0
  tab.store(:local, "study", "\{")
  tab.reload()
  expect tab.count(css(".unreadable")) == 1
}

test "a study that was kept before answers had their sites' points keeps its answers" {
  tab = open_tab("/")
  clear_risk(tab, 1)
  kept = tab.stored(:local, "study") else panic("it was saved")
  expect kept.contains("site_at")
  tab.store(:local, "study", kept.replace("site_at", "unknown_field"))
  tab.reload()
  expect states(tab) == ["Cleared", "To ask", "Confirmed", "Unknown", "To ask", "Cleared"]
}

test "one click on “New study” doesn't lose the study for good" {
  tab = open_tab("/")
  clear_risk(tab, 2)
  choose_from(tab, "Study", "New study")
  tab.reload()
  expect figures(tab) == ["200 m", "616 m", "4 of 6"]
}

type Replacement = blank | example | link | file

fn ask_for(tab: BrowserTab, replacement: Replacement) {
  match replacement {
    :blank => choose_from(tab, "Study", "New study")
    :example => choose_from(tab, "Study", "Load the example")
    :link => tab.click("start your own study")
    :file => open_study_file(tab, json.encode(Study.blank()))
  }
}

test "whatever replaces someone's work asks first, and abides by the answer" {
  tab = open_tab("/")
  clear_risk(tab, 2)
  work = tab.stored(:local, "study")
  ask_for(tab, each(Replacement.all))
  expect tab.stored(:local, "study") == work
  button = each("Keep it", "Replace it")
  tab.click(button)
  expect (tab.stored(:local, "study") == work) == (button == "Keep it")
}
