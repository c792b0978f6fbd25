// Drawing a route or a detour, a click at a time.
import ../attention
import ../desk
import ../rules/geometry { Point }
import ../rules/passing { passes }
import ../rules/path { Path, Stop }
import ../rules/sides { Side }
import ./viewport

pub type Tool = select | route(Side) | detour(Side)

pub var tool = Tool.select

// Whether the segments that are drawn from now on are undisclosed.
pub var is_undisclosed = false

// A detour isn't part of the study until it has rejoined its route.
pub var unfinished = Path {}

// Where the next segment would start.
pub live loose_end: Point? = match @tool {
  :select => none
  :route(drawn) => desk.study.route(drawn).stops.last()?.at
  :detour(_) => @unfinished.stops.last()?.at
}

pub live side: Side? = match @tool {
  :select => none
  :route(drawn) | :detour(drawn) => drawn
}

pub fn begin(chosen: Tool) {
  finish()
  @tool = chosen
  attention.preview(none)
  viewport.hold_still()
  Window.scroll_into_view("map")
}

pub fn finish() {
  @tool = :select
  @is_undisclosed = false
  @unfinished = Path {}
}

pub fn set_undisclosed(is_on: Bool) { @is_undisclosed = is_on }

// The new stop is selected, so that it can be named before the next click.
pub fn extend_route(drawn: Side, at: Point) {
  if @loose_end == at { return }
  if not desk.study.has_room_for(at) { return desk.refuse_far_point() }
  stop = next_stop(at)
  desk.change_path(:route(drawn), path => path.stops.push(stop))
  attention.select(:stop(:route(drawn), desk.study.route(drawn).stops.size - 1))
}

// A detour begins with a click on its route, and ends with the next one there.
pub fn extend_detour(drawn: Side, at: Point) {
  is_on_route = passes(desk.study.route(drawn), at)
  start = @unfinished.stops.first()?.at
  if at == start or at == @loose_end or (start is none and not is_on_route) { return }
  if not desk.study.has_room_for(at) { return desk.refuse_far_point() }
  stop = next_stop(at)
  @unfinished.stops.push(stop)
  if start is not none and is_on_route { add_detour(drawn, copy @unfinished) }
}

// The new offer is tried out at once.
pub fn add_detour(drawn: Side, path: Path) {
  finish()
  desk.change(study => study.add_detour(drawn, path))
  attention.show(:detours)
  attention.preview(desk.study.detours.last()?.id)
}

// While a detour is being drawn, Undo takes back its last click.
pub live can_undo = not @unfinished.stops.is_empty() or desk.history.can_undo()

pub fn undo() {
  if @unfinished.stops.pop() is none { desk.undo() }
}

fn next_stop(at: Point) -> Stop {
  Stop { at, is_disclosed: @loose_end is none or not @is_undisclosed }
}
