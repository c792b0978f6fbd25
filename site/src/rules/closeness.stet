// What "close" means in the claims. It's said in exact fractions, and uses none of the search's
// code.
import ./geometry { Point, Segment }

// The point that's `part / whole` of the way along a segment.
pub spec data Share { part: Int, whole: Int } where 0 <= part <= whole and whole > 0

// What something that goes steadily from `first` to `last` is at this point, times `whole`.
pub spec fn Share.of(self, first: Int, last: Int) -> Int { first * @whole + (last - first) * @part }

// The middle of one of a segment's metres, counting from 0.
pub spec fn middle_of(metre: Int, length: Int) -> Share {
  require 0 <= metre < length

  Share { part: 2 * metre + 1, whole: 2 * length }
}

pub spec fn is_within(east: Int, north: Int, limit: Int) -> Bool {
  limit >= 0 and east * east + north * north <= limit * limit
}

// Whether the point that's `here` on `a` is within `reach` of the one that's `there` on `b`.
pub spec fn are_close(a: Segment, here: Share, b: Segment, there: Share, reach: Int) -> Bool {
  opaque

  is_within(
    here.of(a.from.east, a.to.east) * there.whole - there.of(b.from.east, b.to.east) * here.whole,
    here.of(a.from.north, a.to.north) * there.whole
      - there.of(b.from.north, b.to.north) * here.whole,
    reach * here.whole * there.whole,
  )
}

pub proof fn closeness_is_mutual(a: Segment, here: Share, b: Segment, there: Share, reach: Int) {
  claim are_close(a, here, b, there, reach) == are_close(b, there, a, here, reach)
}

// Whether the point that's `here` on `segment` is in a circle.
pub spec fn is_in_circle(segment: Segment, here: Share, centre: Point, radius: Int) -> Bool {
  opaque

  is_within(
    here.of(segment.from.east - centre.east, segment.to.east - centre.east),
    here.of(segment.from.north - centre.north, segment.to.north - centre.north),
    radius * here.whole,
  )
}
