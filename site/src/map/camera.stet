// Which part of the ground the map shows, and where a point of it is on the screen.
import extra/gestures { Motion, Placement }
import ../rules/geometry { Point }

// Scales are in pixels to the metre.
const min_scale = 0.00001
const max_scale = 12.0

// However small a thing is, it's shown with this many metres of ground across the map.
const least_view = 500.0

pub data Pixel { x: F64, y: F64 }

pub data Camera { placement: Placement = Placement {}, width: F64 = 800.0, height: F64 = 600.0 }

pub fn Camera.scale(self) -> F64 { @placement.scale }

// North is up, so it runs against the screen's y.
pub fn Camera.pixel(self, point: Point) -> Pixel {
  Pixel {
    x: @placement.x + F64(point.east) * @scale(),
    y: @placement.y - F64(point.north) * @scale(),
  }
}

pub fn Camera.ground(self, x: F64, y: F64) -> Point {
  (east, south) = @placement.point_under(x, y)
  Point.nearest(east, -south)
}

// The `points` of an SVG polyline.
pub fn Camera.polyline(self, points: [Point]) -> Text {
  points.map(point => @pixel(point)).map(it => "{it.x.to_fixed(1)},{it.y.to_fixed(1)}").join(" ")
}

pub fn Camera.follow(edit self, motion: Motion) {
  @placement.follow(motion, min_scale: min_scale, max_scale: max_scale)
}

// Centres the points, as large as they fit.
pub fn Camera.frame(edit self, points: [Point]) {
  easts = points.map(point => point.east)
  norths = points.map(point => point.north)
  (west, east) = (F64(easts.min() else 0), F64(easts.max() else 2000))
  (south, north) = (F64(norths.min() else 0), F64(norths.max() else 1200))

  // The margins leave room for the labels, the pins and the toolbar.
  across = @width * 0.84 / max(east - west, least_view)
  down = @height * 0.7 / max(north - south, least_view / 2.0)
  scale = min(across, down).clamp(min_scale, max_scale)
  @placement = Placement {
    x: @width / 2.0 - (west + east) / 2.0 * scale,
    y: @height * 0.53 + (south + north) / 2.0 * scale,
    scale,
  }
}

// Keeps the middle of the map where it is.
pub fn Camera.resize(edit self, width: F64, height: F64) {
  @placement.x += (width - @width) / 2.0
  @placement.y += (height - @height) / 2.0
  (@width, @height) = (width, height)
}

// A round number of metres that's between about 50 and 125 pixels long.
pub fn Camera.grid_step(self) -> Int {
  var power = 1
  loop {
    for step in [power, power * 2, power * 5] {
      if F64(step) * @scale() >= 50.0 { return step }
    }

    power *= 10
  }
}

test "a framed point is on the screen, and is found again under its pixel" (points: [Point]) {
  var camera = Camera {}
  camera.frame(points)
  for point in points {
    pixel = camera.pixel(point)
    expect 0.0 < pixel.x < camera.width and 0.0 < pixel.y < camera.height
    expect camera.ground(pixel.x, pixel.y) == point
  }
}
