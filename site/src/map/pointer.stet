// What presses and drags on the map do.
import extra/gestures
import ../attention
import ../desk
import ../rules/geometry { Point }
import ../rules/study { Line, Part }
import ./drawing
import ./picking { pick }
import ./viewport

var pointers = gestures.Pointers.new()
var taps = gestures.Taps.new()

// Whether this press began on a stop. If its drag is called off, the map mustn't pan instead.
var is_on_stop = false

// Where a click would draw to, while there's a tool in hand and a mouse over the map.
pub var aim: Point? = none

// The line that's already selected comes first, so that it can be picked where two coincide.
pub live editable: List<Line> = (if attention.part?.line() == Line.route(:backup) {
  [:route(:backup), :route(:main)]
} else {
  [:route(:main), :route(:backup)]
})

pub fn press(event: PointerEvent) {
  if event.button != 0 { return }
  @pointers.press(event)

  // A second finger turns a drag into a pinch.
  desk.cancel_drag()
  @is_on_stop = false
  if @pointers.count() == 1 and part_under(event) is some(:stop(line, index)) {
    desk.grab(line, index)
    @is_on_stop = true
  }
}

pub fn move(event: PointerEvent) {
  @aim = if drawing.tool == :select or event.touch { none } else { snapped(event) }
  motion = @pointers.move(event) else return
  if @is_on_stop { desk.drag_to(ground(event)) } else { viewport.follow(motion) }
}

pub fn lift(event: PointerEvent) {
  is_tap = @pointers.lift(event)
  @is_on_stop = false
  desk.drop()
  if is_tap { tap(event) }
}

pub fn cancel(event: PointerEvent) {
  @pointers.cancel(event)
  @is_on_stop = false
  desk.cancel_drag()
}

pub fn leave() { @aim = none }

fn tap(event: PointerEvent) {
  is_double = @taps.is_double(event)
  if drawing.tool != :select {
    return if is_double { drawing.finish() } else { drawing.add(snapped(event)) }
  }

  match part_under(event) {
    some(:segment(line, index)) if is_double => desk.bend(line, index, ground(event))
    some(part) => attention.select(part)
    none => attention.clear()
  }
}

fn ground(event: PointerEvent) -> Point { viewport.camera.ground(event.x, event.y) }

// A click close to a stop lands on it.
fn snapped(event: PointerEvent) -> Point {
  some(:stop(line, index)) = part_under(event) else return ground(event)
  desk.study.path(line)?.stops.get(index)?.at else ground(event)
}

fn part_under(event: PointerEvent) -> Part? {
  pixels = if event.touch { 18.0 } else { 10.0 }
  tolerance = (pixels / viewport.camera.scale()).to_int_clamped(1, 1_000_000)
  pick(desk.study, @editable, ground(event), tolerance)
}
