// Latitude and longitude. A study in degrees is worked on a flat grid too, which touches the Earth
// at the study's origin. This goes between the two.
import json { Json }
import ./geometry { Point }

// How many metres from its origin a study may reach.
pub const max_distance = 200_000

pub const too_far = "more than 200 km from the study's first point"

pub type Latitude = F64 where -90.0 <= it <= 90.0
pub type Longitude = F64 where -180.0 <= it <= 180.0

// A place on the ground, in degrees of WGS 84.
pub data Position { latitude: Latitude, longitude: Longitude }
pub Position is Json

pub fn Position.of(latitude: F64, longitude: F64) -> Position? {
  Position { latitude: try Latitude.of(latitude), longitude: try Longitude.of(longitude) }
}

// Six decimals are about 10 cm, so a point that's written this way is read back as the same point.
pub fn degrees(angle: F64) -> Text { angle.round_to(6).to_fixed(6) }

// A point as it's written: latitude and longitude, or east and north if there's no origin.
pub fn coordinates(point: Point, origin: Position?) -> (Text, Text) {
  position = Position.at(point, origin else return ("{point.east}", "{point.north}"))
  (degrees(position.latitude), degrees(position.longitude))
}

pub type Millimetres = Int where -201_000_000 <= it <= 201_000_000

// A place on the grid, before it's rounded to whole metres.
pub data Spot { east: Millimetres, north: Millimetres }

pub fn Spot.point(self) -> Point {
  Point { east: (@east + 500).floor_div(1000), north: (@north + 500).floor_div(1000) }
}

pub fn Spot.millimetres_to(self, other: Spot) -> F64 {
  (east, north) = (F64(other.east - @east), F64(other.north - @north))
  (east * east + north * north).sqrt()
}

pub fn is_in_range(point: Point) -> Bool {
  point.distance_to(Point { east: 0, north: 0 }) <= max_distance
}

// The ellipsoid's radii, in metres.
const equatorial = 6_378_137.0
const polar = equatorial * (1.0 - 1.0 / 298.257223563)
const squash = (polar * polar) / (equatorial * equatorial)

// The ground is projected onto the grid from this far below the origin. That keeps distances from
// the origin true, and stretches no other by more than 0.02% within range.
const depth = 3.0 * equatorial

// Where a position is on the grid of `origin`, or none if that's out of range.
pub fn Position.spot(self, origin: Position) -> Spot? {
  claim if result is some(spot) { is_in_range(spot.point()) }

  Axes { east, north, up } = origin.axes()
  offset = @in_space().plus(origin.in_space(), times: -1.0)

  // The far side of the Earth would fold back onto the grid.
  if offset.dot(up) < -equatorial / 2.0 { return none }
  scale = 1000.0 * depth / (depth + offset.dot(up))
  spot = Spot {
    east: try Millimetres.of(try (offset.dot(east) * scale).round().to_int()),
    north: try Millimetres.of(try (offset.dot(north) * scale).round().to_int()),
  }

  if is_in_range(spot.point()) { spot } else { none }
}

// The position of a point that's in range on the grid of `origin`.
pub fn Position.at(point: Point, origin: Position) -> Position {
  Axes { east, north, up } = origin.axes()
  offset = Vector {}.plus(east, times: F64(point.east)).plus(north, times: F64(point.north))
  (on_grid, ray) = (origin.in_space().plus(offset), offset.plus(up, times: depth))

  // This solves for where the ray through the point meets the ellipsoid.
  (from, along) = (on_grid.on_unit_sphere(), ray.on_unit_sphere())
  (a, b, c) = (along.dot(along), from.dot(along), from.dot(from) - 1.0)
  ground = on_grid.plus(ray, times: -c / (b + (b * b - a * c).sqrt()))
  Position {
    latitude: ground.z.atan2(squash * ground.x.hypot(ground.y)).to_degrees(),
    longitude: ground.y.atan2(ground.x).to_degrees(),
  }
}

// In metres from the Earth's centre, with z toward the North Pole.
data Vector { x: F64 = 0.0, y: F64 = 0.0, z: F64 = 0.0 }

fn Vector.plus(self, other: Vector, times: F64 = 1.0) -> Vector {
  Vector { x: @x + other.x * times, y: @y + other.y * times, z: @z + other.z * times }
}

fn Vector.dot(self, other: Vector) -> F64 { @x * other.x + @y * other.y + @z * other.z }

fn Vector.on_unit_sphere(self) -> Vector {
  Vector { x: @x / equatorial, y: @y / equatorial, z: @z / polar }
}

fn Position.in_space(self) -> Vector {
  up = @axes().up
  radius = equatorial / (1.0 - (1.0 - squash) * up.z * up.z).sqrt()
  Vector { x: radius * up.x, y: radius * up.y, z: radius * squash * up.z }
}

data Axes { east: Vector, north: Vector, up: Vector }

fn Position.axes(self) -> Axes {
  (latitude, longitude) = (@latitude.to_radians(), @longitude.to_radians())
  (rise, spread) = (latitude.sin(), latitude.cos())
  (x, y) = (longitude.cos(), longitude.sin())
  Axes {
    east: Vector { x: -y, y: x },
    north: Vector { x: -rise * x, y: -rise * y, z: spread },
    up: Vector { x: spread * x, y: spread * y, z: rise },
  }
}
