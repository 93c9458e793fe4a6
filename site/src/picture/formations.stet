// Stalactites, stalagmites and columns. Each is carved out of the block that the rules give it.
import browser
import math { pi }
import ../rules/rock { Formation }
import ../rules/space { Block, cave_height }
import ./brush { Brush }
import ./noise { mix, ragged, wave }
import ./perspective { Point, on_water, project, scale_at }

const slice_count = 44

// A level cut through a formation, in the cave's millimeters.
data Slice { y: F64, left: F64, right: F64 }

// `girth` gives the share of the block's width that's left, at each share of the way down it.
fn carve(block: Block, seed: Int, girth: fn(F64) -> F64) -> List<Slice> {
  half = F64(block.right - block.left) / 2.0
  List.filled_by(slice_count + 1, i => {
    down = F64(i) / F64(slice_count)
    y = mix(F64(block.top), F64(block.bottom), down)
    reach = half * girth(down) * (0.88 + 0.12 * wave(y / 75.0, seed + 3))
    middle = F64(block.left) + half + 0.12 * (half - reach) * wave(y / 420.0, seed)
    Slice {
      y,
      left: middle - reach * (0.9 + 0.1 * ragged(y / 130.0, seed + 1)),
      right: middle + reach * (0.9 + 0.1 * ragged(y / 130.0, seed + 2)),
    }
  })
}

fn hanging_girth(down: F64) -> F64 { 0.66 * (1.0 - down).pow(0.9) + 0.34 * (1.0 - down).powi(8) }
fn standing_girth(down: F64) -> F64 { 0.42 * down.pow(0.3) + 0.34 * down + 0.24 * down.powi(9) }

fn column_girth(down: F64) -> F64 {
  from_waist = if down < 0.6 { 1.0 - down / 0.6 } else { (down - 0.6) / 0.4 }
  0.28 + 0.46 * from_waist.pow(1.6) + 0.26 * from_waist.powi(12)
}

fn pieces(formation: Formation) -> List<List<Slice>> {
  seed = formation.spot().index()
  if formation.is_column() { return [carve(formation.shaft(), seed, column_girth)] }
  [
    carve(formation.stalactite(), seed, hanging_girth),
    carve(formation.stalagmite(), seed, standing_girth),
  ]
}

// A line down a piece, this share of the way from its left edge to its right.
fn rib(slices: [Slice], z: F64, share: F64) -> List<Point> {
  slices.map(slice => {
    meander = 0.3 * share * (1.0 - share) * wave(slice.y / 230.0 + 40.0 * share, 8)
    project(mix(slice.left, slice.right, share + meander), slice.y, z)
  })
}

// The near half of a slice's rim, which bulges up the picture on the ceiling and down it on water.
fn rim(slice: Slice, z: F64) -> List<Point> {
  bulge = (slice.right - slice.left) * scale_at(z) * if slice.y == 0.0 { -0.08 } else { 0.025 }
  List.filled_by(9, i => {
    angle = pi * F64(i) / 8.0
    x = mix(slice.left, slice.right, (1.0 - angle.cos()) / 2.0)
    project(x, slice.y, z) + Point { x: 0.0, y: bulge * angle.sin() }
  })
}

fn edge_of(slices: [Slice], z: F64) -> List<Point> {
  rib(slices, z, 0.0)
    + rim(slices[slice_count], z)
    + (rim(slices[0], z) + rib(slices, z, 1.0)).reversed()
}

// Whether it's painted over this point of the picture.
pub fn covers(formation: Formation, at: Point) -> Bool {
  pieces(formation).any(slices => at.is_inside(edge_of(slices, formation.spot().z())))
}

pub fn draw(brush: Brush, formation: Formation, light: F64, seconds: F64) {
  (x, z) = (formation.spot().x(), formation.spot().z())
  (top, waterline) = (project(x, 0.0, z).y - 20.0 * scale_at(z), on_water(x, z).y)
  brush.lap(on_water(x, z), 52.0 * scale_at(z), seconds)
  if not formation.is_column() { draw_drip(brush, formation, seconds) }
  for slices in pieces(formation) {
    edge = edge_of(slices, z)
    if slices[slice_count].y == F64(cave_height) { brush.reflect(edge, waterline) }
    brush.trace(edge)
    brush.pen.fill_style = calcite(brush, top, waterline, mix(17.0, 44.0, light), 1.0)
    brush.pen.fill()
    brush.roughen(0.6 * scale_at(z), 1.1 * scale_at(z), 0.7, edge[0])

    // Shadows pile up toward the side that's away from the cave's mouth.
    brush.pen.fill_style = calcite(brush, top + 14.0, waterline, 3.0, 0.24)
    for share in [0.3, 0.5, 0.66, 0.82] {
      brush.trace(rib(slices, z, share) + rib(slices, z, 1.0).reversed())
      brush.pen.fill()
    }
  }
}

// The color fades in at the top, so that a formation seems to grow out of the ceiling.
fn calcite(brush: Brush, top: F64, bottom: F64, lightness: F64, alpha: F64) -> CanvasGradient {
  fade = brush.pen.create_linear_gradient(0, top, 0, bottom)
  fade.add_color_stop(0, "hsl(206 58% {lightness}% / 0)")
  fade.add_color_stop(0.075, "hsl(202 52% {lightness}% / {alpha})")
  fade.add_color_stop(0.93, "hsl(210 44% {0.62 * lightness}% / {alpha})")
  fade.add_color_stop(1, "hsl(215 50% {0.3 * lightness}% / {alpha})")
  fade
}

// A drop swells at the stalactite's tip, and then falls.
fn draw_drip(brush: Brush, formation: Formation, seconds: F64) {
  spot = formation.spot()
  cycle = (seconds * F64(formation.drip) / 200.0 + F64(spot.row) * 0.37).floor_mod(1.0)
  fallen = (max(cycle - 0.9, 0.0) * 10.0).powi(2)
  y = mix(F64(formation.stalactite().bottom), F64(formation.stalagmite().top), fallen)
  brush.dot(project(spot.x(), y, spot.z()), 2.6 * scale_at(spot.z()) * cycle, "#a8e6f5c0")
}
