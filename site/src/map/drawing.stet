// Drawing a route, a click at a time.
import ../attention
import ../desk
import ../rules/geometry { Point }
import ../rules/path { Stop }
import ../rules/sides { Side }
import ./viewport

pub type Tool = select | route(Side)

pub var tool = Tool.select

// Whether the segments that are drawn from now on are undisclosed.
pub var is_undisclosed = false

// Where the next segment would start.
pub live loose_end: Point? = match @tool {
  :select => none
  :route(side) => desk.study.route(side).stops.last()?.at
}

pub live side: Side? = match @tool {
  :select => none
  :route(drawn) => drawn
}

pub fn choose(chosen: Tool) {
  @tool = chosen
  @is_undisclosed = false
  attention.clear()
  if chosen == :select { return }
  viewport.hold_still()
  Window.scroll_into_view("map")
}

pub fn finish() { @tool = :select }

pub fn set_undisclosed(is_on: Bool) { @is_undisclosed = is_on }

// The new stop is selected, so that it can be named before the next click.
pub fn add(at: Point) {
  :route(drawn) = @tool else return
  if @loose_end == at { return }
  stop = Stop { at, is_disclosed: @loose_end is none or not @is_undisclosed }
  desk.change_path(:route(drawn), path => path.stops.push(stop))
  attention.select(:stop(:route(drawn), desk.study.route(drawn).stops.size - 1))
}
