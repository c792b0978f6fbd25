import ./helpers { Cell, hiding, naming, point, through }
import ./path { Site }

fn route() -> Path {
  naming(hiding(through([(0, 0), (100, 0), (200, 0), (300, 0), (400, 0)]), 2), 3, "Mill", :building)
}

test "a detour replaces what's between its ends, and keeps the sites there" {
  expected =
    naming(through([(0, 0), (100, 0), (200, 90), (300, 0), (400, 0)]), 3, "Mill", :building)
  expect splice(route(), through([(100, 0), (200, 90), (300, 0)])) == expected
}

test "its undisclosed segment stays undisclosed, whichever way it was drawn" {
  forward = hiding(through([(100, 0), (200, 90), (300, 0)]), 1)
  backward = hiding(through([(300, 0), (200, 90), (100, 0)]), 0)
  spliced = splice(route(), each(forward, backward)) else panic("it fits")
  expect spliced.segments().map(it => it.is_disclosed) == [true, true, false, true]
}

test "it can leave and rejoin in the middle of a segment" {
  spliced = splice(route(), through([(280, 0), (250, 90), (220, 0)])) else panic("it fits")
  expect spliced.points().map(it => it.east) == [0, 100, 200, 220, 250, 280, 300, 400]
  expect spliced.segments().map(it => it.is_disclosed)
    == [true, true, false, true, true, false, true]
}

test "it has to leave the route at one place and rejoin it at another" {
  expect splice(route(), through([(100, 0), (200, 90), (300, 3)])) is none
  expect splice(route(), through([(100, 0), (200, 90), (100, 0)])) is none
  expect splice(route(), through([(100, 0)])) is none
}

test "any two points that are snapped to a slanting segment are on it" (to: [i8; 2], a: u8, b: u8) {
  slant = through([(0, 0), (Int(to[0]) * 7, Int(to[1]) * 11)])
  ends = [a, b].map(share => slant.segments()[0].point_at(F64(share) / 255.0))
  spliced = splice(slant, through(ends.map(end => (end.east, end.north))))
  expect (spliced is none) == (ends[0] == ends[1])
}

test "on a straight road, each metre outside the detour is as disclosed as it was" (
  disclosures: [Bool; 4],
  leaves: Cell,
  rejoins: Cell,
) {
  var road = through([(0, 0), (30, 0), (60, 0), (90, 0), (120, 0)])
  for i, is_disclosed in disclosures { road.stops[i + 1].is_disclosed = is_disclosed }
  spliced = splice(road, through([(leaves * 10, 0), (55, 90), (rejoins * 10, 0)]))
  expect (spliced is none) == (leaves == rejoins)
  on_road = (spliced else return).segments().filter(it => it.from.north == 0 and it.to.north == 0)
  for metre in 0..120 {
    is_bypassed = min(leaves, rejoins) * 10 <= metre < max(leaves, rejoins) * 10
    found = on_road.filter(it => it.from.east <= metre < it.to.east).map(it => it.is_disclosed)
    expect found == if is_bypassed { [] } else { [disclosures[metre / 30]] }
  }
}

test "a detour takes away just the spurs between its ends, whichever way the route runs" (
  has_spur: [Bool; 13],
  leaves: Cell,
  rejoins: Cell,
  is_reversed: Bool,
) {
  if leaves == rejoins { return }
  var road = Path {}
  for cell in 0..13 {
    east = cell * 10
    road.stops += through([(east, 0)]).stops
    if has_spur[cell] { road.stops += through([(east, 50), (east, 0)]).stops }
  }

  if is_reversed { road.stops.reverse() }
  offer = through([(leaves * 10, 0), (55, -90), (rejoins * 10, 0)])
  left = (splice(road, offer) else panic("it fits")).points()
  for cell in 0..13 {
    is_bypassed = min(leaves, rejoins) < cell < max(leaves, rejoins)
    expect left.has(Point { east: cell * 10, north: 50 }) == (has_spur[cell] and not is_bypassed)
  }
}

table Heading | east: Int | north: Int {
  right       | 10        | 0
  up          | 0         | 10
  left        | -10       | 0
  down        | 0         | -10
}

type Paces = Int where 1 <= it <= 3

data Move { heading: Heading, paces: Paces, is_disclosed: Bool }

// A route that wanders over a few streets, so that it often turns back or crosses itself. Each of
// its stops is a site with a name of its own.
fn wandering(moves: [Move]) -> Path {
  var path = through([(0, 0)]), at = point(0, 0)
  for move in moves {
    at = point(at.east + move.heading.east * move.paces, at.north + move.heading.north * move.paces)
    path.stops.push(Stop { at, is_disclosed: move.is_disclosed })
  }

  for i, edit stop in path.stops { stop.site = Site.called("Site {i}") }
  path
}

// The same path, with a stop every 10 m along its streets.
fn paced(path: Path) -> List<Stop> {
  var stops: List<Stop> = [path.stops[0]]
  for i, segment in path.segments() {
    is_street = segment.from.east == segment.to.east or segment.from.north == segment.to.north
    paces = if is_street { segment.length() / 10 } else { 1 }
    for pace in 1..paces {
      at = segment.point_at(F64(pace) / F64(paces))
      stops.push(Stop { at, is_disclosed: segment.is_disclosed })
    }

    stops.push(path.stops[i + 1])
  }

  stops
}

test "on any route, a detour replaces the shortest part between its ends, and the earliest of equals" (
  moves: [Move; 8],
  picks: [u8; 2],
) {
  road = wandering(moves)
  walk = paced(road)
  ends = picks.map(pick => walk[Int(pick) % walk.size].at)
  if ends[0] == ends[1] { return }
  far = Stop { at: point(555, 777) }
  spliced = splice(road, Path { stops: [Stop { at: ends[0] }, far, Stop { at: ends[1] }] })
  for gap in 1..walk.size {
    for i in 0..walk.size - gap {
      (leaves, rejoins) = (walk[i], walk[i + gap])
      if leaves.at == rejoins.at or not ends.has(leaves.at) or not ends.has(rejoins.at) { continue }
      expected = walk[..i + 1] + [far, Stop { ..rejoins, is_disclosed: true }] + walk[i + gap + 1..]

      // The way to `far` may go through a site of the part that's replaced, which then stays.
      bypassed = walk[i + 1..i + gap].filter(it => it.site is not none)
      stops = (spliced else panic("it fits")).stops.filter(stop => {
        not bypassed.any(was => was.site == stop.site and was.at.distance_to(stop.at) <= 3)
      })

      expect paced(Path { stops }) == expected
      return
    }
  }

  panic("both ends are on the walk")
}

test "on a slanting spur, an offer from any point keeps the site at its tip" (
  to: [i8; 2],
  share: u8,
  is_reversed: Bool,
) {
  var road = naming(
    through([(-500, 0), (0, 0), (Int(to[0]) * 7, Int(to[1]).abs() * 11 + 50), (0, 0), (500, 0)]),
    2,
    "Mill",
    :building,
  )
  start = road.segments()[1].point_at(F64(share) / 255.0)
  if is_reversed { road.stops.reverse() }
  spliced = splice(road, through([(start.east, start.north), (each(-500, 500), 0)]))
  expect (spliced else panic("it fits")).stops.any(stop => stop.site is not none)
}

test "a junction that's a metre or two from a stop makes no kink, and takes no stop beyond it" {
  road = through([(0, 0), (500, 0), (502, 0), (1000, 0)])
  (east, kept) =
    each((499, [0, 499]), (500, [0, 500]), (501, [0, 500, 501]), (503, [0, 500, 502, 503]))
  offer = through([(east, 0), (700, 90), (1000, 0)])
  spliced = splice(road, offer) else panic("it fits")
  expect spliced.points().map(it => it.east) == kept + [700, 1000]
  expect splice(backwards(road), offer) == backwards(spliced)
}

test "a junction that's a metre off the route still finds the pass that keeps the spur" {
  road = through([(0, 0), (500, 0), (500, 300), (502, 0), (1000, 0)])
  start = each((500, 100), (501, 100), (500, 299), (500, 301), (500, 0))
  spliced = splice(road, through([start, (1000, 0)])) else panic("it fits")
  expect spliced.points().has(point(500, 300))
}

test "an offer with both ends on a slanting spur replaces the way out" (to: [i8; 2], a: u8, b: u8) {
  tip = (Int(to[0]) * 7, Int(to[1]) * 11)
  road = through([(0, 0), tip, (0, 0)])
  ends = [a, b].map(share => road.segments()[0].point_at(F64(share) / 255.0))
  spliced = splice(road, through(ends.map(end => (end.east, end.north)))) else return
  expect spliced.segments().last() == road.segments()[1]
}

type Aside = Int where -3 <= it <= 3
type Stride = Int where 1 <= it <= 9
type Odds = Int where 0 <= it <= 3
data Post { stride: Stride, aside: Aside, site: Odds, doubt: Odds }

// A path that heads east from 0, 0 and wobbles, but doesn't pass there again. About half its stops
// are sites, each with its own name and length.
fn wobbling(posts: [Post], stretch: Int, name: Str) -> Path {
  var path = through([(0, 0)]), east = 2
  for i, post in posts {
    east += post.stride * stretch
    site = if post.site < 2 {
      Site { name: "{name} {i}", kind: :tunnel, length: 7 + i }
    } else {
      none
    }

    path.stops.push(Stop { at: point(east, post.aside), site, is_disclosed: post.doubt < 3 })
  }

  path.stops.push(Stop { at: point(200, 0) })
  path
}

// How far a point is from a segment, and where on that it's nearest, with nothing rounded.
fn foot(segment: Segment, from: Point) -> (F64, F64, F64) {
  (east, north) = (F64(segment.from.east), F64(segment.from.north))
  (dx, dy) = (F64(segment.to.east) - east, F64(segment.to.north) - north)
  (x, y) = (F64(from.east) - east, F64(from.north) - north)
  share = ((x * dx + y * dy) / (dx * dx + dy * dy)).clamp(0.0, 1.0)
  ((x - share * dx).hypot(y - share * dy), east + share * dx, north + share * dy)
}

test "a site stays just if the detour's disclosed path comes within 2 m, at the nearest place" (
  ours: [Post; 10],
  theirs: [Post; 4],
  is_reversed: Bool,
) {
  (road, offer) = (wobbling(ours, 1, "Old"), wobbling(theirs, 3, "New"))
  spliced = splice(road, if is_reversed { backwards(offer) } else { offer }) else panic("it fits")
  disclosed = offer.segments().filter(it => it.is_disclosed)
  for stop in road.stops.filter(it => it.site is not none) {
    feet = disclosed.map(segment => foot(segment, stop.at))
    gap = feet.min_by(it => it.0)?.0 else panic("the last segment is disclosed")
    places = spliced.stops.filter(kept => feet.any(((distance, east, north)) => {
      distance < gap + 0.000001
        and (F64(kept.at.east) - east).abs() < 0.500001
        and (F64(kept.at.north) - north).abs() < 0.500001
    }))

    same = spliced.stops.filter(kept => kept.site == stop.site)
    if gap > 2.000001 {
      expect same.is_empty()
    } else {
      expect places.any(kept => kept.site is not none)
      expect same.size <= 1 and same.all(kept => places.has(kept))
    }
  }

  // The detour keeps its own points and sites, in order, and gains only sites.
  expect spliced.stops.filter(it => offer.points().has(it.at)).map(it => it.at) == offer.points()
  expect offer.stops.all(it => it.site is none or spliced.stops.has(it))
  expect spliced.stops.all(
    it => offer.points().has(it.at)
      or road.stops.any(was => { was.site is not none and was.site == it.site })
  )

  expect spliced.segments().all(it => it.from.east <= it.to.east)
  expect spliced.segments().filter(it => not it.is_disclosed)
    == offer.segments().filter(it => not it.is_disclosed)
}

test "a site that's just past a junction moves to it, unless the route has a site there" {
  bare = naming(through([(0, 0), (100, 0), (102, 0), (400, 0)]), 2, "Vic Br", :bridge)
  (road, name) = each((bare, "Vic Br"), (naming(bare, 1, "Old Br", :bridge), "Old Br"))
  offer = through([(100, 0), (100, 90), (400, 0)])
  expected = naming(through([(0, 0), (100, 0), (100, 90), (400, 0)]), 1, name, :bridge)
  expect splice(road, each(offer, backwards(offer))) == expected
  expect splice(backwards(road), offer) == backwards(expected)
}

test "of two sites that are nearest to one place, the one that's there already keeps it" {
  road = through([(0, 0), (200, 2), (200, 0), (400, 0)])
  sited = naming(naming(road, 1, "MH 1", :chamber), 2, "Vic Br", :bridge)
  expect splice(sited, through([(0, 0), (400, 0)]))
    == naming(through([(0, 0), (200, 0), (400, 0)]), 1, "Vic Br", :bridge)
}
