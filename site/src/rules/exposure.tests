import ./helpers { span }

fn mark(from: Int, to: Int, exposure: Exposure) -> Band { Band { span: span(from, to), exposure } }

test "overlapping marks count once, as the worst of them" {
  marks = [
    mark(10, 60, :suspected), mark(40, 80, :confirmed), mark(20, 30, :suspected),
    mark(70, 95, :unknown),
  ]
  profile = flatten(marks, 100)
  expect Exposure.all.map(exposure => profile.metres(exposure)) == [15, 15, 30, 40]
  expect profile.shared() == 70
}

test "a mark that hangs over an end counts only as far as the route goes" {
  expect flatten([mark(-15, 15, :suspected), mark(90, 140, :suspected)], 100).shared() == 25
  expect flatten([mark(0, 10, :confirmed)], 0).bands.is_empty()
}
