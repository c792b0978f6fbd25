// Adding up the metres of a route, so that risks that overlap count only once.
import ./geometry { Span }

// What's known about a metre of a route, from the best case to the worst.
pub type Exposure = separate | unknown | suspected | confirmed

// Some metres of a route, and what's known about them.
pub data Band { span: Span, exposure: Exposure }

// A metre takes the worst exposure of the marks that cover it.
pub fn exposure_at(marks: [Band], metre: Int) -> Exposure {
  claim every mark in marks {
    if mark.span.has(metre) { Int(mark.exposure) <= Int(result) }
  }

  claim result == :separate
    or any mark in marks { mark.span.has(metre) and mark.exposure == result }

  var worst = Exposure.separate
  for mark in marks {
    if mark.span.has(metre) and Int(mark.exposure) > Int(worst) { worst = mark.exposure }
  }

  worst
}

// How many of a route's metres have this exposure, counted one at a time.
pub spec fn count_metres(marks: [Band], length: Int, exposure: Exposure) -> Int {
  range_list(0, length).count(metre => exposure_at(marks, metre) == exposure)
}

// A whole route, cut into bands that don't overlap.
pub data Profile { bands: List<Band> }

pub fn Profile.metres(self, exposure: Exposure) -> Int {
  @bands.sum(band => if band.exposure == exposure { band.span.length() } else { 0 })
}

pub fn Profile.shared(self) -> Int { @metres(:suspected) + @metres(:confirmed) }

pub fn Profile.length(self) -> Int { @bands.sum(band => band.span.length()) }

// Flattens `marks`, which may overlap in any way, onto a route of this length.
pub fn flatten(marks: [Band], length: Int) -> Profile {
  require length >= 0

  // Each metre is counted once, however many marks cover it.
  claim every exposure: Exposure {
    result.metres(exposure) == count_metres(marks, length, exposure)
  }

  claim result.length() == length
  claim every band in result.bands {
    every metre in band.span.from..band.span.to { exposure_at(marks, metre) == band.exposure }
  }

  var bands = List<Band>(), from = 0
  while from < length {
    invariant 0 <= from <= length and bands.sum(band => band.span.to - band.span.from) == from
    invariant every exposure: Exposure {
      total(bands, exposure) == count_metres(marks, from, exposure)
    }

    to = next_edge(marks, from, length)
    prove every metre in from..to { exposure_at(marks, metre) == exposure_at(marks, from) }
    proof count_grows(marks, from, to)
    bands.push(Band { span: Span { from, to }, exposure: exposure_at(marks, from) })
    from = to
  }

  Profile { bands }
}

spec fn total(bands: [Band], exposure: Exposure) -> Int {
  bands.sum(band => if band.exposure == exposure { band.span.to - band.span.from } else { 0 })
}

// A run of metres that are all alike adds its length to their count, and nothing to the others.
proof fn count_grows(marks: [Band], from: Int, to: Int) {
  require 0 <= from <= to
  require every metre in from..to { exposure_at(marks, metre) == exposure_at(marks, from) }
  claim every exposure: Exposure {
    count_metres(marks, to, exposure)
      == count_metres(marks, from, exposure)
        + (if exposure == exposure_at(marks, from) { to - from } else { 0 })
  }

  decreases to - from

  if from < to { count_grows(marks, from, to - 1) }
}

// The first metre after `from` at which a mark begins or ends, or else `length`.
fn next_edge(marks: [Band], from: Int, length: Int) -> Int {
  require from < length
  claim from < result <= length
  claim every mark in marks {
    not (from < mark.span.from < result or from < mark.span.to < result)
  }

  var edge = length
  for mark in marks {
    if from < mark.span.from < edge { edge = mark.span.from }
    if from < mark.span.to < edge { edge = mark.span.to }
  }

  edge
}
