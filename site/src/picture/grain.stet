// A gray tile of rough rock, which joins up with itself on every side.
import browser
import ./noise { ease, mix, scatter }

pub const size = 256

pub fn paint(pen: CanvasRenderingContext2D) {
  var heights = List.filled(size * size, 0.0)
  for bumps in [4, 8, 16, 32, 64] { add_bumps(edit heights, bumps) }

  // Each pixel is shaded by its slope, as if the rock were lit from one side.
  var pixels = List<u8>()
  for y in 0..size {
    for x in 0..size {
      slope = heights[(y + 1) % size * size + (x + 1) % size] - heights[y * size + x]
      gray = u8((128.0 + 760.0 * slope).to_int_clamped(0, 255))
      pixels.extend([gray, gray, gray, 255])
    }
  }

  pen.put_image_data(ImageData(Uint8ClampedArray(pixels), size), 0, 0)
}

// Adds a grid of rounded bumps with creases between them. The more there are, the lower they are.
fn add_bumps(edit heights: [F64], bumps: Int) {
  spacing = size / bumps
  corners = List.filled_by(bumps * bumps, i => scatter(i, bumps))
  for y in 0..size {
    (above, below) = (y / spacing * bumps, (y / spacing + 1) % bumps * bumps)
    for x in 0..size {
      (left, right) = (x / spacing, (x / spacing + 1) % bumps)
      across = ease(F64(x % spacing) / F64(spacing))
      level = mix(
        mix(corners[above + left], corners[above + right], across),
        mix(corners[below + left], corners[below + right], across),
        ease(F64(y % spacing) / F64(spacing)),
      )

      heights[y * size + x] += (level - 0.45).abs() * 6.0 / F64(bumps)
    }
  }
}
