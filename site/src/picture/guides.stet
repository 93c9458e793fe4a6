// Marks that help the keeper, and aren't part of the cave.
import browser
import ../rules/space { Spot }
import ./brush { Brush }
import ./perspective { on_ceiling, on_water, scale_at, seat_x, seat_z }

// Rings a perch, and drops a plumb line to the water that's under it.
pub fn mark_perch(brush: Brush, perch: Spot) {
  (above, below) = (on_ceiling(perch), on_water(seat_x(perch), seat_z(perch)))
  radius = 17.0 * scale_at(perch.z())
  brush.ring(above, radius, "#e6fbffd0", stretch: 0.75)
  brush.ring(below, radius, "#e6fbff80", stretch: 0.3)
  brush.trace([above, below])
  brush.stroke("#e6fbff20", 1.0)
}
