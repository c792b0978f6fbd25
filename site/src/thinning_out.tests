import test_tabs { BrowserTab, css, open_tab }
import ./driving {
  clear_risk, figures, new_study, offer_column, open_study, paste_offer, positions, set_reach,
  states, use_route_file,
}
import ./rules/map_file/samples { geojson_line }

with test_tabs

// A route's points, as rows of east and north.
fn points(tab: BrowserTab, side: Str = "main") -> Text {
  tab.texts(css(".side-{side} .stop small")).join(" / ").replace(" E, ", ",").replace(" N", "")
}

fn thin_out(tab: BrowserTab, side: Str = "main") { tab.click("Thin out the {side} route") }

const street = "0,0 / 100,0 / 200,0 / 300,0 / 400,0 / 500,0 / 600,0 / 700,0 / 800,0"
const wobbly = "0,0 / 100,1 / 200,-1 / 300,0 / 400,1 / 500,0 / 500,100 / 501,200 / 500,300"

test "thinning says what it removed, and one Undo brings it all back, even after a second press" {
  tab = open_study(wobbly)
  thin_out(tab)
  expect points(tab) == "0,0 / 500,0 / 500,300" and tab.is_visible("Removed 6 of 9 points")
  expect tab.texts(css("section.side-main h3 small")) == ["800 m"]
  thin_out(tab)
  expect tab.is_visible("There's nothing to remove.")
  tab.click("Undo")
  expect points(tab) == wobbly
}

test "a press that removes nothing leaves Redo and the selection alone" {
  tab = open_study(wobbly)
  thin_out(tab)
  tab.click("Undo")
  tab.click(css(".side-main .stop span", text: "Point 2"))
  thin_out(tab, "backup")
  expect tab.is_visible("There's nothing to remove.") and tab.is_visible("Remove point")
  tab.click("Redo")
  expect points(tab) == "0,0 / 500,0 / 500,300"
}

test "a point that was selected isn't mistaken for the one that now has its number" {
  tab = open_study(wobbly)
  tab.click(css(".side-main .stop span", text: "Point 2"))
  thin_out(tab)
  expect not tab.is_visible("Remove point")
}

test "a point goes only if it's within 2 m of the segment in its place" {
  (before, after) = each(
    ("0,0 / 100,2 / 200,0", "0,0 / 200,0"),
    ("0,0 / 100,3 / 200,0", "0,0 / 100,3 / 200,0"),
    ("0,0 / 300,0 / 100,0 / 100,200", "0,0 / 300,0 / 100,0 / 100,200"),
  )
  tab = open_study(before)
  thin_out(tab)
  expect points(tab) == after
}

test "a site stays" {
  tab = open_study("0,0 / 100,0 / 200,0,Mill Exchange / 300,0 / 400,0")
  thin_out(tab)
  expect points(tab) == "0,0 / 200,0 / 400,0"
  expect tab.texts(css(".side-main .stop span")) == ["Point 1", "Mill Exchange", "Point 3"]
}

test "an undisclosed segment stays as it is" {
  tab = open_study("0,0 / 100,0 / 200,0 / 300,0,undisclosed / 400,0 / 500,0")
  thin_out(tab)
  expect points(tab) == "0,0 / 200,0 / 300,0 / 500,0"
  expect tab.texts(css(".side-main .segment")).map(it => it.contains("Undisclosed"))
    == [false, true, false]
}

test "a file opens with all its points, and its straight line is thinned to its ends" {
  line = List.filled_by(101, i => "51.5,{(-0.1 + F64(i) * 0.0001).to_fixed(4)}").join(" / ")
  tab = new_study()
  use_route_file(tab, "main", geojson_line("", line), "street.geojson")
  opened = positions(tab)
  expect opened.size == 101
  thin_out(tab)
  expect positions(tab) == [opened[0], opened[100]]
  expect tab.texts(css("section.side-main h3 small")) == ["694 m"]
}

test "a cleared stretch is still cleared with its note, also after a reload" {
  backup = "300,600 / 300,310 / 500,310 / 500,600"
  tab = open_study("0,0 / 100,0 / 200,0 / 200,300 / 600,300 / 600,0 / 700,0 / 800,0", backup)
  clear_risk(tab, 1, "Opposite kerbs")
  tab.click("Routes")
  thin_out(tab)
  if each(false, true) { tab.reload() }
  tab.click("Routes")
  expect points(tab) == "0,0 / 200,0 / 200,300 / 600,300 / 600,0 / 800,0"
  expect points(tab, "backup") == backup
  tab.click("Risk 1")
  expect states(tab) == ["Cleared"] and tab.texts(css("blockquote p")) == ["Opposite kerbs"]
}

test "a note with no verdict is still there" {
  tab = open_study(street, "330,300 / 330,10 / 470,10 / 470,300")
  tab.click("Risk 1")
  tab.type("What the carriers said", "Waiting for a plan")
  tab.click("Routes")
  thin_out(tab)
  expect points(tab) == "0,0 / 300,0 / 400,0 / 500,0 / 800,0"
  tab.click("Risk 1")
  expect tab.value("What the carriers said") == "Waiting for a plan"
}

test "a clearance that today's reach hides is still there when that's set back" {
  tab = open_study(street, "330,300 / 330,10 / 470,10 / 470,300")
  clear_risk(tab, 1)
  set_reach(tab, 5)
  expect figures(tab)[2] == "0 of 0"
  thin_out(tab)
  expect points(tab) == "0,0 / 300,0 / 400,0 / 500,0 / 800,0"
  set_reach(tab, 20)
  tab.click("Risks")
  expect states(tab) == ["Cleared"]
  expect tab.texts(css(".risk .what small")) == ["Close together for 174 m"]
}

test "an offer keeps its points, and can be taken after its route is thinned" {
  tab = open_study("0,500 / 400,500", "0,0 / 100,0 / 200,0 / 300,0 / 400,0")
  paste_offer(tab, "100,0 / 150,-50 / 200,-100 / 300,0")
  tab.click("Routes")
  thin_out(tab, "backup")
  expect points(tab, "backup") == "0,0 / 400,0"
  tab.click("Detours")
  tab.click("Detour 1")
  tab.click("Its points and segments")
  expect points(tab, "backup") == "100,0 / 150,-50 / 200,-100 / 300,0"
  tab.click("Take this detour")
  tab.click("Routes")
  expect points(tab, "backup") == "0,0 / 100,0 / 150,-50 / 200,-100 / 300,0 / 400,0"
}

// Its middle is 2 m north of the line between its ends.
const bowed = "0,0 / 100,2 / 500,2 / 900,2 / 1000,0"

fn is_between(figure: Str, least: Int, most: Int) -> Bool {
  figure.strip_suffix(" m")?.to_int() is some(metres) and least <= metres <= most
}

test "thinning doesn't hide most of a stretch" {
  tab = open_study(bowed, "60,300 / 60,10 / 100,10 / 110,21 / 900,21 / 1000,100")
  expect figures(tab)[0] == "864 m"
  thin_out(tab)
  expect is_between(figures(tab)[0], 844, 884) and tab.is_visible("Removed 1 of 5 points")
}

test "nor what an offer would leave, so that it becomes the best" {
  tab = open_study(bowed, "0,100 / 400,100 / 400,10 / 600,10 / 600,100 / 1000,100")
  paste_offer(tab, "0,100 / 100,21 / 900,21 / 1000,100")
  expect figures(tab)[0] == "812 m"
  tab.click("Routes")
  thin_out(tab)
  tab.click("Detours")
  expect is_between(offer_column(tab, 2)[1], 792, 832)
  expect not tab.is_visible("Best")
}

test "a straight street beside the other route still becomes one segment" {
  tab = open_study(street, "0,10 / 800,10")
  thin_out(tab)
  expect points(tab) == "0,0 / 800,0" and figures(tab)[0] == "800 m"
}
