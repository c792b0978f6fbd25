// Everything that's saved about one branch.
import json { Json }
import ./assessment { Assessment, assess }
import ./detour { Detour, backwards, discloses_nothing, splice }
import ./geometry { Point }
import ./globe { Position, is_in_range }
import ./path { Path }
import ./review { Review, is_on, mend }
import ./sides { Both, Side }

pub type Reach = Int where 1 <= it <= 500, "Enter from 1 to 500 metres."

// Anything that can be drawn and edited on the map.
pub type Line = route(Side) | detour(id: Int)

// One piece of a line, by its place there.
pub type Part = stop(Line, Size) | segment(Line, Size)

pub fn Part.line(self) -> Line {
  match self {
    :stop(line, _) | :segment(line, _) => line
  }
}

pub type Study {
  pub title: Text,
  pub carriers: Both<Text>,
  pub reach: Reach = 20,  // How far one accident can reach, in metres.
  pub review: Review,
  pub detours: List<Detour> = [],
  pub shows_town: Bool = false,  // The example is drawn on a made-up town.
  // In a study in degrees, the position of the grid's point 0, 0.
  pub readonly origin: Position? = none,
}
  // A point always means the same place.
  claim every method { old @origin is none or @origin == old @origin }

pub Study is Json

pub fn Study.of(take routes: Both<Path>) -> Study {
  Study { title: "", carriers: Both { main: "", backup: "" }, review: Review(routes) }
}

pub fn Study.blank() -> Study { Study.of(Both { main: Path {}, backup: Path {} }) }

// Reads a saved study. Decoding it checks that no answer stands for a segment that isn't there.
pub fn Study.read(text: Str) -> Study? {
  var study = try json.try_decode<Study>(text)
  mend(edit study.review)
  ids = study.detours.map(detour => detour.id)
  has_sound_ids = Set.of(ids).size == ids.size and ids.all(id => id > 0)
  if has_sound_ids and study.is_within_range() { study } else { none }
}

// The points of both routes, and of every offer.
pub fn Study.points(self) -> List<Point> {
  paths = [@route(:main), @route(:backup)] + @detours.map(detour => detour.path)
  paths.flat_map(path => path.points())
}

// Whether it's in degrees, or has nothing drawn and so still could be.
pub fn Study.takes_degrees(self) -> Bool { @origin is not none or @points().is_empty() }

// Puts the study in degrees by the first position that it's given, unless it's too late for that.
pub fn Study.set_origin(edit self, first: Position) {
  spec is_undrawn = (every side: Side { (old self).route(side).stops.is_empty() })
    and every detour in old @detours { detour.path.stops.is_empty() }
  claim if old @origin is none and is_undrawn {
    @origin == first
  } else {
    identical(self, old self)
  }

  if @origin is not none or not @points().is_empty() { return }
  @origin = first

  // The example's town, and any answers that have lapsed, were on the flat grid.
  @shows_town = false
  @review = Review(@review.routes)
}

pub fn Study.has_room_for(self, point: Point) -> Bool { @origin is none or is_in_range(point) }

pub fn Study.is_within_range(self) -> Bool {
  @origin is none or @points().all(point => is_in_range(point))
}

pub fn Study.assess(self) -> Assessment { assess(@review, @reach) }

pub fn Study.route(self, side: Side) -> read Path { @review.routes.on(side) }

pub fn Study.detour(self, id: Int) -> Detour? { @detours.first_where(detour => detour.id == id) }

pub fn Study.path(self, line: Line) -> Path? {
  match line {
    :route(side) => @route(side)
    :detour(id) => @detour(id)?.path
  }
}

pub fn Study.side_of(self, line: Line) -> Side? {
  match line {
    :route(side) => side
    :detour(id) => @detour(id)?.side
  }
}

// A junction is where a detour meets its route. It can't be removed, and has no site of its own.
pub fn Study.is_junction(self, line: Line, index: Size) -> Bool {
  line is :detour(_) and (@path(line)?.is_end(index) else false)
}

// A detour that leaves or rejoins a route at the stop goes along with it.
pub fn Study.move_stop(edit self, line: Line, index: Size, to: Point) {
  claim if line is :route(side) { @route(side).stops[index].at == to }

  // Moving a stop changes no segment's disclosure, on either route.
  claim every side: Side {
    @route(side).stops.map(stop => stop.is_disclosed)
      == (old self).route(side).stops.map(stop => stop.is_disclosed)
  }

  var path = @path(line) else return
  from = replace(edit path.stops[index].at, to)
  @redraw(line, path)
  for edit detour in @detours {
    if line != :route(detour.side) or not detour.path.is_drawn() { continue }
    for end in [0, detour.path.stops.size - 1] {
      if detour.path.stops[end].at == from { detour.path.stops[end].at = to }
    }
  }
}

pub fn Study.redraw(edit self, line: Line, take path: Path) {
  match line {
    :route(side) => @review.redraw(side, path)
    :detour(id) => @change_detour(id, detour => detour.path = copy path)
  }
}

// A file's lines may run either way, but an answer rests on segments that run one way. So the route
// is turned round if fewer answers lapse that way.
pub fn Study.redraw_either_way(edit self, side: Side, path: Path) {
  claim @route(side) == path or @route(side) == backwards(path)

  turned = backwards(path)
  is_turned = @answers_kept(side, turned) > @answers_kept(side, path)
  @review.redraw(side, if is_turned { turned } else { path })
}

fn Study.answers_kept(self, side: Side, route: Path) -> Int {
  @review.answers.count(answer => not answer.has_lapsed and is_on(answer.basis.on(side), route))
}

pub fn Study.change_detour(edit self, id: Int, change: fn(edit Detour)) {
  for edit detour in @detours {
    if detour.id == id { change(edit detour) }
  }
}

pub fn Study.add_detour(edit self, side: Side, take path: Path) {
  var id = 1
  while @detour(id) is not none { id += 1 }
  @detours.push(Detour { id, side, name: "Detour {id}", path })
}

pub fn Study.remove_detour(edit self, id: Int) { @detours.retain(detour => detour.id != id) }

// The study as it would be once a detour is taken, or none if that doesn't join its route. It goes
// through `redraw`, so a detour gets no credit for clearances of the segments that it replaces.
pub fn Study.with_detour(self, id: Int) -> Study? {
  // What remains of an undisclosed segment stays undisclosed, and the other route is left alone.
  claim if result is some(changed) {
    @detour(id) is some(taken)
      and discloses_nothing(@route(taken.side), taken.path, changed.route(taken.side))
      and changed.route(taken.side.other()) == @route(taken.side.other())
  }

  claim if result is some(changed) { changed.origin == @origin }

  detour = try @detour(id)
  var changed = copy self
  changed.review.redraw(detour.side, try splice(@route(detour.side), detour.path))
  changed.remove_detour(id)
  changed
}

pub fn Study.swap(edit self) {
  // With the same reach, `swapping_keeps_the_totals` applies to the two assessments.
  claim @review.is_swap_of(old @review) and @reach == old @reach

  // Each carrier and each offer stays with its own route.
  claim @carriers == (old @carriers).swapped()
  claim @detours == (old @detours).map(detour => Detour { ..detour, side: detour.side.other() })

  @review.swap()
  @carriers = @carriers.swapped()
  for edit detour in @detours { detour.side = detour.side.other() }
}
