// The map's camera, and the ways to move it.
import extra/gestures { Motion }
import ../desk
import ../rules/geometry { Point }
import ./camera { Camera }

pub var camera = Camera {}

// Until someone moves the map, it keeps the whole study in view as the window changes.
var is_fitted = true

pub fn resize(width: F64, height: F64) {
  @camera.resize(width, height)
  if @is_fitted { fit() }
}

pub fn fit() {
  @camera.frame(desk.study.points())
  @is_fitted = true
}

// A map that moved by itself would spoil a drawing.
pub fn hold_still() { @is_fitted = false }

pub fn frame(points: [Point]) {
  @camera.frame(points)
  @is_fitted = false
}

pub fn follow(motion: Motion) {
  @camera.follow(motion)
  @is_fitted = false
}

// A factor of 0 shows everything.
pub fn zoom(factor: F64) {
  if factor == 0.0 { return fit() }
  follow(Motion { x: @camera.width / 2.0, y: @camera.height / 2.0, scale: factor })
}
