// The stones that the keeper moves. Each is drawn inside the block that the rules give it.
import browser
import math { tau }
import ../rules/rock { Stone }
import ../rules/space { middle_of }
import ./brush { Brush }
import ./noise { mix, scatter, wobble }
import ./perspective { Point, on_water, project, scale_at }

const corner_count = 13
const stones_in_a_cairn = 9

// An uneven, rounded polygon in the cave's millimeters, which reaches no further than `reach`.
fn pebble(middle: Point, reach: Point, seed: Int) -> List<Point> {
  List.filled_by(corner_count, i => {
    angle = tau * (F64(i) + 0.35 * wobble(i, seed)) / F64(corner_count)
    out = mix(0.84, 1.0, scatter(i, seed + 1))
    middle + Point { x: reach.x * squarish(angle.cos()), y: reach.y * squarish(angle.sin()) } * out
  })
}

fn squarish(share: F64) -> F64 { share.abs().pow(0.72).copysign(share) }

// The outlines of its pebbles, from the bottom one up, cut off where they enter the water.
fn outlines(stone: Stone, seed: Int) -> List<List<Point>> {
  (half, tall) = (F64(stone.shape.width / 2), F64(stone.shape.height))
  foot = Point { x: F64(stone.x), y: F64(stone.block().bottom) }
  pebbles: List<List<Point>> = match stone.shape {
    :slab | :boulder => [
      pebble(foot - Point { x: 0.0, y: 0.25 * tall }, Point { x: half, y: 0.75 * tall }, seed),
    ]
    :cairn => List.filled_by(stones_in_a_cairn, i => {
      up = F64(i) / F64(stones_in_a_cairn - 1)
      reach = Point {
        x: half * mix(1.0, 0.36, up) * mix(0.66, 1.0, scatter(i, seed)),
        y: mix(116.0, 62.0, up),
      }

      lift = Point {
        x: 0.2 * (half - reach.x) * wobble(i, seed + 2),
        y: 40.0 + (tall - 104.0) * up * (1.3 - 0.3 * up),
      }

      pebble(foot - lift, reach, seed + 3 * i)
    })
  }

  pebbles.map(corners => corners.map(corner => Point { ..corner, y: min(corner.y, foot.y) }))
}

fn edges_of(stone: Stone, index: Int) -> List<List<Point>> {
  z = middle_of(stone.row)
  outlines(stone, 40 * index).map(corners => corners.map(at => project(at.x, at.y, z)))
}

// Whether it's painted over this point of the picture.
pub fn covers(stone: Stone, index: Int, at: Point) -> Bool {
  edges_of(stone, index).any(edge => at.is_inside(edge))
}

pub fn draw(brush: Brush, stone: Stone, index: Int, light: F64, seconds: F64) {
  z = middle_of(stone.row)
  foot = on_water(F64(stone.x), z)
  brush.lap(foot, on_water(F64(stone.block().right), z).x - foot.x, seconds)
  edges = edges_of(stone, index)
  for edge in edges { brush.reflect(edge, foot.y) }
  for edge in edges { draw_pebble(brush, edge, scale_at(z), light) }
}

fn draw_pebble(brush: Brush, edge: [Point], near: F64, light: F64) {
  top = edge.min_by(corner => corner.y) else return
  bottom = edge.max_by(corner => corner.y) else return
  lit = mix(29.0, 52.0, light)
  shades: List<Text> = ["hsl(198 30% {lit}%)", "hsl(215 24% {0.5 * lit}%)", "hsl(225 25% 6%)"]
  brush.trace(edge)
  brush.pen.fill_style = brush.downward(top.y, bottom.y, shades)
  brush.pen.fill()
  brush.roughen(0.8 * near, 0.6 * near, 0.9, edge[0])

  // A smaller copy of the outline, drawn toward its top corner, makes a face that catches the
  // light.
  brush.trace(edge.map(at => Point { x: mix(top.x, at.x, 0.74), y: mix(top.y, at.y, 0.42) }))
  brush.pen.fill_style = "rgb(170 225 240 / 0.1)"
  brush.pen.fill()
}

test "a stone stays inside its block" (stone: Stone, seed: u8) {
  block = stone.block()
  for corners in outlines(stone, seed) {
    expect corners.all(at => F64(block.left) <= at.x <= F64(block.right))
    expect corners.all(at => F64(block.top) <= at.y <= F64(block.bottom))
  }
}
