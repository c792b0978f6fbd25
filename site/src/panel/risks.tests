import test_tabs { css, open_tab }
import ../driving {
  agree, bridge_main, clear_risk, confirm_risk, figures, open_study, paste_route, set_reach, states,
}

with test_tabs

test "each risk is listed with its size and its state" {
  tab = open_tab("/")
  expect tab.texts(css(".risk .what small")) == [
    "Building on both routes, 40 m",
    "Close together for 732 m",
    "Bridge on both routes, 160 m",
    "Path undisclosed for at least 616 m",
    "A simple crossing, at one point",
    "Building on both routes, 10 m",
  ]
  expect states(tab) == ["To ask", "To ask", "Confirmed", "Unknown", "To ask", "Cleared"]
  tab.click("Risk 1")
  expect tab.texts(css(".reason"))
    == ["The names match, and the two are drawn 85 m apart. They may be one place."]
  tab.click("Risk 2")
  expect tab.texts(css(".where dd")) == ["1,214 to 1,946 m", "1,556 to 2,272 m"]
}

test "clearing the stretch leaves the bridge that was inside it, and lasts through a reload" {
  tab = open_tab("/")
  clear_risk(tab, 2, "Opposite footways")
  expect figures(tab) == ["200 m", "616 m", "4 of 6"]
  tab.reload()
  tab.click("Risk 2")
  expect tab.texts(css("blockquote p")) == ["Opposite footways"]
  tab.click("Reopen")
  expect figures(tab) == ["772 m", "616 m", "5 of 6"]
  expect tab.value("What the carriers said") == "Opposite footways"
}

test "clearing needs a note, but confirming doesn't, and either can be undone" {
  tab = open_tab("/")
  tab.click("Risk 5")
  tab.click("Clear as separate")
  expect tab.is_visible("To clear a risk, note what the carriers said.")
    and states(tab)[4] == "To ask"
  tab.click("Confirm as shared")
  expect states(tab)[4] == "Confirmed" and figures(tab) == ["772 m", "616 m", "5 of 6"]
  tab.click("Undo")
  expect states(tab)[4] == "To ask" and tab.is_disabled("Undo")
  tab.click("Redo")
  expect states(tab)[4] == "Confirmed"
}

test "a half-written note stays with its own risk, and an undisclosed one can't be cleared" {
  tab = open_tab("/")
  tab.click("Risk 1")
  tab.type("What the carriers said", "Waiting for")
  tab.click("Risk 2")
  expect tab.value("What the carriers said") == "" and tab.is_visible("Clear as separate")
  tab.click("Risk 4")
  expect not tab.is_visible("Clear as separate")
  tab.click("Risk 1")
  expect tab.value("What the carriers said") == "Waiting for"
}

test "a second tab follows the first, and can't undo over its work" {
  (first, second) = (open_tab("/"), open_tab("/"))
  confirm_risk(second, 1)
  confirm_risk(first, 2)
  expect states(second)[..2] == ["Confirmed", "Confirmed"] and second.is_disabled("Undo")
}

// The title and the subtitle of each risk, once these two routes are pasted.
fn risks_of(main: Str, backup: Str) -> List<Text> {
  tab = open_study(main, backup)
  tab.click("Risks")
  tab.texts(css(".risk strong, .risk small"))
}

test "one name is paired up to 250 m, though the carriers give it different kinds" {
  (north, expected) = each((250, "Victoria Bridge / Vic Br; Site on both routes, 100 m"), (251, ""))
  backup = "0,{north} / 500,{north},Vic Br,building / 1000,{north}"
  expect risks_of(bridge_main, backup).join("; ") == expected
}

test "an exchange with \"bridge\" in its name is paired as the building that it is" {
  expect risks_of("0,0,Uxbridge Exchange / 0,1000", "100,0,UXB TE / 100,1000")
    == ["Uxbridge Exchange / UXB TE", "Building on both routes, 15 m"]
}

test "a bridge that one carrier abbreviates is paired as a bridge" {
  expect risks_of(bridge_main, "0,70 / 500,70,Vic Br / 1000,70")
    == ["Victoria Bridge / Vic Br", "Bridge on both routes, 100 m"]
}

test "a cleared tunnel is shared again once a segment inside it is redrawn" {
  tab = open_tab("/")
  paste_route(tab, "main", "0,0 / 380,0 / 400,0,Ferry Tunnel / 420,0 / 900,0")
  paste_route(tab, "backup", "400,100,Ferry Tunnel / 400,500")
  tab.click("Risks")
  clear_risk(tab, 1)
  expect figures(tab) == ["0 m", "0 m", "0 of 1"]
  paste_route(tab, "main", "0,0 / 380,0 / 400,0,Ferry Tunnel / 420,0 / 900,60")
  tab.click("Risks")
  expect figures(tab) == ["200 m", "0 m", "1 of 1"] and states(tab) == ["Lapsed"]
}

test "clearing one building leaves another that has the same name" {
  tab = open_study("0,0,Exchange / 3000,0,Exchange", "0,40,PoP / 3000,50,PoP")
  clear_risk(tab, 1)
  expect states(tab) == ["Cleared", "To ask"]
  tab.click("Risk 2")
  expect tab.has_text(css(".reason"), "drawn 50 m apart")
}

test "the note of a reopened risk lasts through a reload" {
  tab = open_tab("/")
  tab.click("Risk 6")
  tab.click("Reopen")
  tab.reload()
  tab.click("Risk 6")
  expect tab.value("What the carriers said") == "Separate entries and risers, front and rear."
}

type Interruption = reload | swap | wider_reach | new_tab | note_in_another_tab

test "a note with no verdict outlasts whatever leaves its risk as it is" {
  var tab = open_tab("/")
  tab.click("Risk 1")
  tab.type("What the carriers said", "Waiting for")
  tab.click("Routes")
  match each(Interruption.all) {
    :reload => tab.reload()
    :swap => tab.click("Swap routes")
    :wider_reach => set_reach(tab, 25)
    :new_tab => tab = open_tab("/")
    :note_in_another_tab => {
      other = open_tab("/")
      other.click("Risk 2")
      other.type("What the carriers said", "Asked")
    }
  }

  tab.click("Risk 1")
  expect tab.value("What the carriers said") == "Waiting for"
}

test "one name that's written two ways is paired, and the next number isn't" {
  tab = open_tab("/")
  paste_route(tab, "main", "0,0 / 500,0,MH-1204 / 1000,0")
  paste_route(tab, "backup", "0,40 / 500,40,MH1204 / 1000,40")
  agree(tab)
  tab.click("Risks")
  expect tab.texts(css(".risk strong")) == ["MH-1204 / MH1204"]
  totals = tab.texts(css(".tally li"))
  expect (totals[1], totals[5]) == ("2 m suspected", "30 m suspected")
  paste_route(tab, "backup", "0,40 / 500,40,MH1205 / 1000,40")
  agree(tab)
  tab.click("Risks")
  expect states(tab) == []
}
