// The surface of the stream, and the midges that rise from it.
import browser
import ../rules/currents { Currents, Flow }
import ../rules/glowworm { Glowworm }
import ../rules/midges { Midge }
import ../rules/space { Spot, all_spots, cave_height, cave_width, lanes }
import ./brush { Brush }
import ./noise { ease, scatter, wave }
import ./perspective { Point, on_water, project, scale_at, seat_x, seat_z }

const ripple_count = 44

// Lines run on this far past each end of the cave, into the dark.
const overrun = 1000.0

pub fn draw(brush: Brush, flows: Currents, worms: [Glowworm], seconds: F64) {
  for spot in all_spots {
    stillness = flows.stillness(spot)
    if stillness < 0.25 { continue }
    brush.halo(
      on_water(spot.x(), spot.z()),
      95.0 * scale_at(spot.z()),
      0.2 * stillness.powi(2),
      stretch: 0.4,
    )
  }

  for i in 0..ripple_count {
    brush.pen.set_line_dash(
      [1, 2, 3, 4].map(dash => (14.0 + 70.0 * scatter(i, dash)) * F64(2 - dash % 2))
    )
    brush.pen.line_dash_offset = seconds * (26.0 + 26.0 * scatter(i, 5))
    trace_streamline(
      brush,
      flows.water,
      (F64(i) + scatter(i, 6)) / F64(ripple_count),
      F64(cave_height),
      0.075,
    )
    brush.pen.line_width = 0.7 + 1.3 * scatter(i, 7)
    brush.pen.stroke()
  }

  brush.pen.set_line_dash(List<F64>())
  for worm in worms {
    draw_reflection(brush, worm, flows.water.at(worm.perch), seconds)
  }
}

// Starts a path along a streamline at this y, in a color that's stronger where the flow is faster.
pub fn trace_streamline(brush: Brush, flow: Flow, share: F64, y: F64, strength: F64) {
  var points = List<Point>(), colors = List<Text>()
  for lane in 0..lanes {
    (x, z) = (Spot { lane, row: 0 }.x(), flow.streamline(lane, share))
    points.push(project(x, y, z) + Point { x: 0.0, y: 1.6 * wave(x / 230.0 + 90.0 * share, 2) })
    if lane % 3 == 1 and Spot.at(x, z) is some(spot) {
      colors.push("rgb(140 205 255 / {strength * flow.at(spot).powi(2)})")
    }
  }

  brush.pen.stroke_style = brush.gradient(points[1], points[lanes - 2], colors)
  points.insert(0, project(-overrun, y, flow.streamline(0, share)))
  points.push(project(F64(cave_width) + overrun, y, flow.streamline(lanes - 1, share)))
  brush.trace(points)
}

// Each light is mirrored straight below itself. It's sharp in still water, and broken up in fast.
fn draw_reflection(brush: Brush, worm: Glowworm, speed: F64, seconds: F64) {
  z = seat_z(worm.perch)
  (near, glow) = (scale_at(z), F64(worm.glow()) / 1000.0)
  for piece in -1..=1 {
    shake = wave(seconds * 1.7 + 9.3 * F64(piece), worm.perch.index())
    shift = Point { x: 7.0 * speed * shake, y: F64(piece) * (1.0 + 4.5 * speed) } * near
    brush.halo(
      on_water(seat_x(worm.perch), z) + shift,
      near * (11.0 + 9.0 * speed),
      0.55 * glow,
      stretch: 0.24,
    )
  }
}

pub fn draw_midge(brush: Brush, midge: Midge, between_ticks: F64) {
  place = midge.position + midge.velocity * (between_ticks - 1.0)

  // A saved midge may be anywhere, and the perspective only makes sense near the cave.
  if Spot.at(place.x, place.z) is none { return }
  at = project(place.x, place.y, place.z)
  presence = ease(F64(midge.age) / 5.0) * ease(F64(midges.ticks_alive - midge.age) / 15.0)
  brush.halo(at, 9.0 * scale_at(place.z), 0.4 * presence, tint: :amber)
  brush.dot(at, 1.4 * scale_at(place.z), "rgb(255 225 170 / {0.75 * presence})")
}
