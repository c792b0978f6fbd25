import ../rules/example
import ../rules/helpers { point }

const both = [Line.route(:main), Line.route(:backup)]

test "the nearer of two lines is picked, and a stop before a segment" {
  study = example.study()
  expect pick(study, both, point(1300, 905), 30) == :segment(:route(:main), 3)
  expect pick(study, both, point(1300, 890), 30) == :segment(:route(:backup), 6)
  expect pick(study, both, point(1160, 900), 30) == :stop(:route(:backup), 6)
  expect pick(study, both, point(1300, 1000), 30) is none
}

test "the earlier line wins a tie" {
  expect pick(example.study(), both, point(1500, 894), 30) == :stop(:route(:main), 4)
  expect pick(example.study(), both.reversed(), point(1500, 894), 30) == :stop(:route(:backup), 7)
}
