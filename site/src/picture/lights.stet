// The glowworms themselves.
import browser
import ../rules/glowworm { Glowworm }
import ./brush { Brush }
import ./noise { wave, wobble }
import ./perspective { Point, on_ceiling, project, scale_at, seat_x, seat_z }

// Its glow from 0 to 1.
pub fn true_glow(worm: Glowworm) -> F64 { F64(worm.glow()) / 1000.0 }

// The same, with a slow flicker of its own.
pub fn brightness(worm: Glowworm, seconds: F64) -> F64 {
  true_glow(worm) * (0.92 + 0.08 * wave(seconds * 0.8, worm.perch.index()))
}

pub fn draw_light(brush: Brush, at: Point, size: F64, glow: F64) {
  brush.halo(at, size * (20.0 + 44.0 * glow), 0.12 + 0.4 * glow)
  brush.halo(at, size * (7.0 + 11.0 * glow), 0.4 + 0.6 * glow)
  brush.dot(at, size * (1.3 + 1.9 * glow), "rgb(200 255 245 / {0.35 + 0.65 * glow})")
}

// A larva lies along the ceiling, and lengthens with its meals. A pupa hangs among its old threads.
pub fn draw_body(brush: Brush, worm: Glowworm) {
  (x, z) = (seat_x(worm.perch), seat_z(worm.perch))
  if worm.is_larva() {
    length = scale_at(z) * (6.0 + F64(min(worm.meals, glowworm.meals_to_pupate)))
    heading = Point { x: wobble(worm.id, 5).sign(), y: 0.3 * wobble(worm.id, 6) }
    brush.trace([on_ceiling(worm.perch), on_ceiling(worm.perch) + heading * length])
    brush.stroke("rgb(150 200 190 / 0.22)", 2.2 * scale_at(z))
  } else {
    middle = project(x, 0.4 * F64(min(worm.threads, 130)), z)
    brush.halo(middle, 7.0 * scale_at(z), 1.0, tint: :green, stretch: 2.6)
  }
}

// How well lit this place is, from 0 in the dark to nearly 1 under a hungry crowd.
pub fn light_at(x: F64, z: F64, worms: [Glowworm]) -> F64 {
  total = worms.sum(worm => {
    (dx, dz) = (worm.perch.x() - x, worm.perch.z() - z)
    F64(worm.glow()) / (1.0 + (dx * dx + dz * dz) / 500_000.0)
  })

  total / (total + 10_000.0)
}
