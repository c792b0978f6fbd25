// What presses and drags on the map do.
import browser
import extra/gestures
import ../attention
import ../desk
import ../rules/geometry { Point }
import ../rules/sides { Side }
import ../rules/study { Line, Part }
import ./drawing
import ./picking { pick, snap }
import ./viewport

var pointers = gestures.Pointers.new()
var taps = gestures.Taps.new()

// The stop that this press began on. If its drag is called off, the map mustn't pan instead.
var pressed: Part? = none

// Where a click would draw to, while there's a tool in hand and a mouse over the map.
pub var aim: Point? = none

// A detour that's being tried out is all that can be edited. Otherwise the route that's selected
// comes first, so that it can be picked where the two coincide.
pub live editable: List<Line> = match (attention.previewed, attention.part?.line()) {
  (some(id), _) => [:detour(id)]
  (_, some(:route(:backup))) => [:route(:backup), :route(:main)]
  else => [:route(:main), :route(:backup)]
}

pub fn press(event: PointerEvent) {
  if event.button != 0 { return }
  @pointers.press(event)

  // A field is saved as it loses the focus. A finger would only take that after closing the field.
  if event.touch and document.active_element is some(field) { field.blur() }

  // A second finger turns a drag into a pinch.
  desk.cancel_drag()
  @pressed = none
  if @pointers.count() > 1 or drawing.tool is :detour(_) { return }
  if part_under(event) is some(:stop(line, index)) {
    desk.grab(line, index)
    @pressed = :stop(line, index)
  }
}

pub fn move(event: PointerEvent) {
  @aim = if drawing.tool == :select or event.touch { none } else { target(event) }
  motion = @pointers.move(event) else return
  if @pressed is some(held) {
    desk.drag_to(destination(held, event))
  } else {
    viewport.follow(motion)
  }
}

pub fn lift(event: PointerEvent) {
  is_tap = @pointers.lift(event)
  @pressed = none
  desk.drop()
  if is_tap { tap(event) }
}

pub fn cancel(event: PointerEvent) {
  @pointers.cancel(event)
  @pressed = none
  desk.cancel_drag()
}

pub fn leave() { @aim = none }

fn tap(event: PointerEvent) {
  is_double = @taps.is_double(event)
  match drawing.tool {
    :route(_) if is_double => drawing.finish()
    :route(side) => drawing.extend_route(side, target(event))
    :detour(side) => drawing.extend_detour(side, target(event))
    :select => match part_under(event) {
      some(:segment(line, index)) if is_double => desk.bend(line, index, ground(event))
      some(part) => attention.select(part)
      none => attention.clear()
    }
  }
}

// Where a click draws to. A route snaps to any stop, and a detour to its own route.
fn target(event: PointerEvent) -> Point {
  if drawing.tool is :detour(side) { return onto_route(side, event) }
  part = part_under(event)
  if part is some(:stop(..)) { snap(desk.study, part, ground(event)) } else { ground(event) }
}

// Where a stop is dragged to. The ends of a detour snap to its route.
fn destination(held: Part, event: PointerEvent) -> Point {
  :stop(:detour(id), index) = held else return ground(event)
  detour = desk.study.detour(id) else return ground(event)
  if detour.path.is_end(index) { onto_route(detour.side, event) } else { ground(event) }
}

fn onto_route(side: Side, event: PointerEvent) -> Point {
  snap(desk.study, pick(desk.study, [:route(side)], ground(event), tolerance(event)), ground(event))
}

fn part_under(event: PointerEvent) -> Part? {
  pick(desk.study, @editable, ground(event), tolerance(event))
}

fn ground(event: PointerEvent) -> Point { viewport.camera.ground(event.x, event.y) }

// How many metres the pointer may miss by.
fn tolerance(event: PointerEvent) -> Int {
  pixels = if event.touch { 18.0 } else { 10.0 }
  (pixels / viewport.camera.scale()).to_int_clamped(1, 1_000_000)
}
