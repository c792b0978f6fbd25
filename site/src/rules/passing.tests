import ./helpers { point, segment, through }
import ./nearness { part_around }

test "the exact measure refuses 2.2 m, and the one for an offer's ends only refuses 2.8 m" {
  (north, is_within, is_passed) = each((0, true, true), (1, false, true), (2, false, false))
  expect comes_within(segment(0, 0, 1000, 0), point(1002, north), 2) == is_within
  expect passes(through([(0, 0), (1000, 0)]), point(1002, north)) == is_passed
}

type Near = Int where -6 <= it <= 6

test "the exact measure agrees with the one that finds risks" (to: (Near, Near), at: (Near, Near)) {
  (line, place) = (segment(0, 0, to.0, to.1), point(at.0, at.1))
  expect comes_within(line, place, 2) == (part_around(line, place, 2) is not none)
}
