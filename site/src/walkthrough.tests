// The example in README.md, step by step.
import csv
import test_tabs { css }
import ./driving {
  clear_risk, confirm_risk, export, figures, headline, offer_column, open_study, paste_offer,
}

test "the example runs from pasting two routes to the export and a detour" with test_tabs {
  tab = open_study(
    "0,0 / 500,0,Victoria Bridge / 1000,0",
    "0,300 / 400,300 / 400,10 / 500,10,Vic Br / 600,10 / 600,300 / 1000,100",
  )
  tab.click("Risks")
  expect tab.texts(css(".risk .what small"))
    == ["Close together for 234 m", "Bridge on both routes, 100 m"]
  expect figures(tab)[0] == "234 m"

  clear_risk(tab, 1, "Opposite kerbs")
  confirm_risk(tab, 2)
  expect figures(tab)[0] == "100 m"

  rows = csv.rows(export(tab, "Remaining risks as CSV").1, ',')[1..]
  expect rows.map(row => row[..7].join("|"))
    == ["2|Same place|Victoria Bridge / Vic Br|Confirmed|100|450 to 550 m|740 to 840 m"]

  paste_offer(tab, "400,300 / 600,300")
  expect offer_column(tab, 2) == ["100 m", "0 m"] and offer_column(tab, 4) == ["1", "0"]
  expect tab.has_text(css(".offers td", showing: "Detour 1"), "Best")
  tab.click("Take this detour")
  expect headline(tab) == "Separate, as far as they're drawn"
}
