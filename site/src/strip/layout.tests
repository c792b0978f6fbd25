import ../rules/assessment { assess }
import ../rules/helpers { through }
import ../rules/review { Review }

test "a ribbon joins the same place on both routes, whichever way they were drawn" {
  main = through([(0, 0), (1000, 0)])
  backup = each(through([(0, 500), (0, 0), (-500, 0)]), through([(-500, 0), (0, 0), (0, 500)]))
  routes = Both { main, backup }
  [ribbon] = ribbons(assess(Review(routes), 20).risks, rulers(routes)) else panic("expected one")
  expect ribbon.outline() == "M0.00 0C0.00 50 48.00 50 48.00 100H52.00C52.00 50 2.00 50 2.00 0Z"
}

test "a backup that was drawn from the branch outward is turned round" {
  main = through([(0, 0), (1000, 0)])
  ruler = rulers(Both { main, backup: through([(1000, 0), (1000, 400)]) }).backup
  expect ruler.extent(Span { from: 0, to: 100 }) == Extent { left: 75.0, right: 100.0 }
}
