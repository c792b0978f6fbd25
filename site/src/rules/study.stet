// Everything that's saved about one branch.
import json { Json }
import ./assessment { Assessment, assess }
import ./detour { Detour, discloses_nothing, splice }
import ./geometry { Point }
import ./path { Path }
import ./review { Review }
import ./sides { Both, Side }

pub type Reach = Int where 1 <= it <= 500, "Enter from 1 to 500 metres."

// Anything that can be drawn and edited on the map.
pub type Line = route(Side) | detour(id: Int)

// One piece of a line, by its place there.
pub type Part = stop(Line, Size) | segment(Line, Size)

pub fn Part.line(self) -> Line {
  match self {
    :stop(line, _) | :segment(line, _) => line
  }
}

pub data Study {
  title: Text,
  carriers: Both<Text>,
  reach: Reach = 20,  // How far one accident can reach, in metres.
  review: Review,
  detours: List<Detour> = [],
  shows_town: Bool = false,  // The example is drawn on a made-up town.
}

pub Study is Json

pub fn Study.blank() -> Study {
  Study {
    title: "",
    carriers: Both { main: "", backup: "" },
    review: Review(Both { main: Path {}, backup: Path {} }),
  }
}

// Reads a saved study. Decoding it checks that no answer stands for a segment that isn't there.
pub fn Study.read(text: Str) -> Study? {
  var study = try json.try_decode<Study>(text)
  study.review.locate_sites()
  ids = study.detours.map(detour => detour.id)
  if Set.of(ids).size == ids.size and ids.all(id => id > 0) { study } else { none }
}

pub fn Study.assess(self) -> Assessment { assess(@review, @reach) }

pub fn Study.route(self, side: Side) -> read Path { @review.routes.on(side) }

pub fn Study.detour(self, id: Int) -> Detour? { @detours.first_where(detour => detour.id == id) }

pub fn Study.path(self, line: Line) -> Path? {
  match line {
    :route(side) => @route(side)
    :detour(id) => @detour(id)?.path
  }
}

pub fn Study.side_of(self, line: Line) -> Side? {
  match line {
    :route(side) => side
    :detour(id) => @detour(id)?.side
  }
}

// A junction is where a detour meets its route. It can't be removed, and has no site of its own.
pub fn Study.is_junction(self, line: Line, index: Size) -> Bool {
  line is :detour(_) and (@path(line)?.is_end(index) else false)
}

// A detour that leaves or rejoins a route at the stop goes along with it.
pub fn Study.move_stop(edit self, line: Line, index: Size, to: Point) {
  claim if line is :route(side) { @route(side).stops[index].at == to }

  // Moving a stop changes no segment's disclosure, on either route.
  claim every side: Side {
    @route(side).stops.map(stop => stop.is_disclosed)
      == (old self).route(side).stops.map(stop => stop.is_disclosed)
  }

  var path = @path(line) else return
  from = replace(edit path.stops[index].at, to)
  @redraw(line, path)
  for edit detour in @detours {
    if line != :route(detour.side) or not detour.path.is_drawn() { continue }
    for end in [0, detour.path.stops.size - 1] {
      if detour.path.stops[end].at == from { detour.path.stops[end].at = to }
    }
  }
}

pub fn Study.redraw(edit self, line: Line, take path: Path) {
  match line {
    :route(side) => @review.redraw(side, path)
    :detour(id) => @change_detour(id, detour => detour.path = copy path)
  }
}

pub fn Study.change_detour(edit self, id: Int, change: fn(edit Detour)) {
  for edit detour in @detours {
    if detour.id == id { change(edit detour) }
  }
}

pub fn Study.add_detour(edit self, side: Side, take path: Path) {
  var id = 1
  while @detour(id) is not none { id += 1 }
  @detours.push(Detour { id, side, name: "Detour {id}", path })
}

pub fn Study.remove_detour(edit self, id: Int) { @detours.retain(detour => detour.id != id) }

// The study as it would be once a detour is taken, or none if that doesn't join its route. It goes
// through `redraw`, so a detour gets no credit for clearances of the segments that it replaces.
pub fn Study.with_detour(self, id: Int) -> Study? {
  // What remains of an undisclosed segment stays undisclosed, and the other route is left alone.
  claim if result is some(changed) {
    @detour(id) is some(taken)
      and discloses_nothing(@route(taken.side), taken.path, changed.route(taken.side))
      and changed.route(taken.side.other()) == @route(taken.side.other())
  }

  detour = try @detour(id)
  var changed = copy self
  changed.review.redraw(detour.side, try splice(@route(detour.side), detour.path))
  changed.remove_detour(id)
  changed
}

pub fn Study.swap(edit self) {
  // With the same reach, `swapping_keeps_the_totals` applies to the two assessments.
  claim @review.is_swap_of(old @review) and @reach == old @reach

  // Each carrier and each offer stays with its own route.
  claim @carriers == (old @carriers).swapped()
  claim @detours == (old @detours).map(detour => Detour { ..detour, side: detour.side.other() })

  @review.swap()
  @carriers = @carriers.swapped()
  for edit detour in @detours { detour.side = detour.side.other() }
}
