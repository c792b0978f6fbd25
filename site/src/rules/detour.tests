import ./helpers { hiding, naming, through }

fn route() -> Path {
  naming(hiding(through([(0, 0), (100, 0), (200, 0), (300, 0), (400, 0)]), 2), 3, "Mill", :building)
}

test "a detour replaces what's between its ends, and keeps the sites there" {
  expected =
    naming(through([(0, 0), (100, 0), (200, 90), (300, 0), (400, 0)]), 3, "Mill", :building)
  expect splice(route(), through([(100, 0), (200, 90), (300, 0)])) == expected
}

test "its undisclosed segment stays undisclosed, whichever way it was drawn" {
  forward = hiding(through([(100, 0), (200, 90), (300, 0)]), 1)
  backward = hiding(through([(300, 0), (200, 90), (100, 0)]), 0)
  spliced = splice(route(), each(forward, backward)) else panic("it fits")
  expect spliced.segments().map(it => it.is_disclosed) == [true, true, false, true]
}

test "it has to leave at one stop and rejoin at another" {
  expect splice(route(), through([(100, 0), (200, 90), (301, 0)])) is none
  expect splice(route(), through([(100, 0), (200, 90), (100, 0)])) is none
  expect splice(route(), through([(100, 0)])) is none
}
