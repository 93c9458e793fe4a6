// Where things in the cave appear in the picture. The eye is halfway up, so it sees the ceiling
// from below and the stream from above. What's upright in the cave is upright in the picture.
import ../rules/rock { Along, Stone }
import ../rules/space { Row, Spot, cave_depth, cave_height, cave_width, middle_of, row_depth, rows }
import ./noise { mix, wave, wobble }

pub const width = 1600.0
pub const height = 800.0

pub data Point { x: F64, y: F64 }
pub Point is vector

pub fn Point.distance_to(self, other: Point) -> F64 { (@x - other.x).hypot(@y - other.y) }

// A point is inside a closed edge if a level line from it to the right crosses that an odd number
// of times.
pub fn Point.is_inside(self, edge: [Point]) -> Bool {
  var is_inside = false
  for i, from in edge {
    to = edge[(i + 1) % edge.size]
    if (from.y > @y) != (to.y > @y) and @x < mix(from.x, to.x, (@y - from.y) / (to.y - from.y)) {
      is_inside = not is_inside
    }
  }

  is_inside
}

// From 0 at the front of the cave to 1 at the back. Rows crowd together as they recede.
pub fn recession(z: F64) -> F64 {
  share = z / F64(cave_depth)
  1.7 * share / (1.0 + 0.7 * share)
}

// How large something looks at this z, compared with the front.
pub fn scale_at(z: F64) -> F64 { mix(1.0, 0.55, recession(z)) }

fn span_at(z: F64) -> F64 { mix(1520.0, 1120.0, recession(z)) }
fn waterline_at(z: F64) -> F64 { mix(784.0, 606.0, recession(z)) }

pub fn project(x: F64, y: F64, z: F64) -> Point {
  across = x / F64(cave_width) - 0.5
  arch = across * across * mix(330.0, 220.0, recession(z))
  ceiling = mix(22.0, 312.0, recession(z)) + arch + 11.0 * wave(x / 700.0 + z / 900.0, 3)
  Point {
    x: width / 2.0 + across * span_at(z),
    y: mix(ceiling, waterline_at(z), y / F64(cave_height)),
  }
}

pub fn on_water(x: F64, z: F64) -> Point { project(x, F64(cave_height), z) }

pub fn foot_of(stone: Stone) -> Point { on_water(F64(stone.x), middle_of(stone.row)) }

// A larva sits a little off the middle of its perch, so that the lights don't look like a grid.
pub fn seat_x(perch: Spot) -> F64 { perch.x() + 22.0 * wobble(perch.index(), 1) }
pub fn seat_z(perch: Spot) -> F64 { perch.z() + 70.0 * wobble(perch.index(), 2) }
pub fn on_ceiling(perch: Spot) -> Point { project(seat_x(perch), 0.0, seat_z(perch)) }

// The star map is a fan, with the front of the cave along its top.
const fan_pivot = Point { x: width / 2.0, y: 3000.0 }
const fan_angle = 0.48
const fan_outer_radius = 2935.0
const fan_inner_radius = 2350.0

pub fn chart_point(x: F64, z: F64) -> Point {
  angle = fan_angle * (x / F64(cave_width) - 0.5)
  radius = mix(fan_outer_radius, fan_inner_radius, z / F64(cave_depth))
  fan_pivot + Point { x: angle.sin(), y: -angle.cos() } * radius
}

pub fn chart_holds(at: Point) -> Bool {
  angle = (at.x - fan_pivot.x).atan2(fan_pivot.y - at.y)
  angle.abs() <= fan_angle / 2.0
    and fan_inner_radius <= at.distance_to(fan_pivot) <= fan_outer_radius
}

pub fn on_chart(perch: Spot) -> Point { chart_point(seat_x(perch), seat_z(perch)) }

// The perch that someone means by pointing here. One that's marked, by a light or a ring, is easier
// to hit than the rock beside it.
pub fn perch_near(at: Point, marked: [Spot], drawn_at: fn(Spot) -> Point) -> Spot? {
  marked_near(at, marked, drawn_at) else nearest(at, space.all_spots, 36.0, drawn_at)
}

pub fn marked_near(at: Point, marked: [Spot], drawn_at: fn(Spot) -> Point) -> Spot? {
  nearest(at, marked, 11.0, drawn_at)
}

fn nearest(at: Point, perches: [Spot], within: F64, drawn_at: fn(Spot) -> Point) -> Spot? {
  best = try perches.min_by(perch => drawn_at(perch).distance_to(at))
  if drawn_at(best).distance_to(at) <= within { best } else { none }
}

expect space.all_spots.all(perch => perch_near(on_ceiling(perch), [], on_ceiling) == perch)

// The place in the stream that's closest to this point of the picture, as an x and a row.
pub fn stream_near(at: Point) -> (Along, Row) {
  var row: Row = 0
  for behind in 1..rows {
    if at.y < waterline_at(F64(behind * row_depth)) { row = behind }
  }

  across = (at.x - width / 2.0) / span_at(middle_of(row)) + 0.5
  ((across * F64(cave_width)).round().to_int_clamped(0, cave_width), row)
}

test "a stone that's picked up and put straight down stays where it was" (x: Along, row: Row) {
  expect stream_near(on_water(F64(x), middle_of(row))) == (x, row)
}
