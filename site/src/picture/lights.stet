// The glowworms themselves.
import browser
import ../rules/glowworm { Glowworm }
import ./brush { Brush }
import ./noise { wave }
import ./perspective { Point }

// Its glow from 0 to 1, with a slow flicker of its own.
pub fn brightness(worm: Glowworm, seconds: F64) -> F64 {
  F64(worm.glow()) / 1000.0 * (0.92 + 0.08 * wave(seconds * 0.8, worm.perch.index()))
}

pub fn draw_light(brush: Brush, at: Point, size: F64, glow: F64) {
  brush.halo(at, size * (20.0 + 44.0 * glow), 0.12 + 0.4 * glow)
  brush.halo(at, size * (7.0 + 11.0 * glow), 0.4 + 0.6 * glow)
  brush.dot(at, size * (1.3 + 1.9 * glow), "rgb(200 255 245 / {0.35 + 0.65 * glow})")
}
