// Marks that help the keeper, and aren't part of the cave.
import browser
import ../rules/currents { Currents }
import ../rules/space { Spot }
import ./brush { Brush }
import ./noise { ease, scatter }
import ./perspective { Point, on_ceiling, on_water, project, scale_at, seat_x, seat_z }
import ./stream

const streak_count = 18

pub fn ring_perch(brush: Brush, at: Point, radius: F64) {
  brush.ring(at, radius, "#e6fbffd0", stretch: 1.0)
}

// Rings a perch, and drops a plumb line to the water that's under it.
pub fn mark_perch(brush: Brush, perch: Spot) {
  (above, below) = (on_ceiling(perch), on_water(seat_x(perch), seat_z(perch)))
  radius = 17.0 * scale_at(perch.z())
  ring_perch(brush, above, radius)
  brush.ring(below, radius, "#e6fbff80", stretch: 0.3)
  brush.trace([above, below])
  brush.stroke("#e6fbff20", 1.0)
}

// Shows the draft as streaks on the ceiling, its shelter in green, and the midges' pools in amber.
pub fn show_currents(brush: Brush, flows: Currents, seconds: F64) {
  for spot in space.all_spots {
    (x, z) = (spot.x(), spot.z())
    shelter = ease((0.92 - flows.air.at(spot)) / 0.6)
    if shelter > 0.0 {
      brush.halo(
        project(x, 0.0, z),
        90.0 * scale_at(z),
        0.22 * shelter,
        tint: :green,
        stretch: 0.85,
      )
    }

    hatching = flows.hatching(spot)
    if hatching > 0.3 {
      brush.halo(on_water(x, z), 90.0 * scale_at(z), 0.1 * hatching, tint: :amber, stretch: 0.45)
    }
  }

  for i in 0..streak_count {
    brush.pen.set_line_dash([90.0 + 80.0 * scatter(i, 1), 46.0])
    brush.pen.line_dash_offset = -seconds * 90.0 - 200.0 * scatter(i, 2)
    stream.trace_streamline(brush, flows.air, (F64(i) + 0.5) / F64(streak_count), 0.0, 0.17)
    brush.pen.line_width = 1.3
    brush.pen.stroke()
  }

  brush.pen.set_line_dash(List<F64>())
}
