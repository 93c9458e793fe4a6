// The measures of the cave, in millimeters. x runs along the stream from the cave's mouth, y runs
// down from the ceiling, and z runs across the stream, away from the person who's looking.

pub const lanes = 48
pub const rows = 12
pub const lane_width = 100
pub const row_depth = 200

pub const cave_width = lanes * lane_width
pub const cave_depth = rows * row_depth
pub const cave_height = 2000

pub type Lane = Int where 0 <= it < lanes
pub type Row = Int where 0 <= it < rows

// One square of the cave's plan. It's a perch on the ceiling, the air below that, and a patch of
// the stream.
pub data Spot { lane: Lane, row: Row }

pub const all_spots: List<Spot> =
  List.filled_by(lanes * rows, i => Spot { lane: i / rows, row: i % rows })

// The spot that a point of the plan is in, or none if that's outside the cave.
pub fn Spot.at(x: F64, z: F64) -> Spot? {
  lane = try (x / F64(lane_width)).floor().to_int()
  row = try (z / F64(row_depth)).floor().to_int()
  Spot { lane: try Lane.of(lane), row: try Row.of(row) }
}

// Its position in `all_spots`.
pub fn Spot.index(self) -> Int { @lane * rows + @row }

pub fn Spot.x(self) -> F64 { (F64(@lane) + 0.5) * F64(lane_width) }
pub fn Spot.z(self) -> F64 { middle_of(@row) }
pub fn middle_of(row: Row) -> F64 { (F64(row) + 0.5) * F64(row_depth) }

pub fn Spot.distance_to(self, other: Spot) -> F64 { (@x() - other.x()).hypot(@z() - other.z()) }

pub fn Spot.shifted(self, by_lanes: Int, by_rows: Int) -> Spot? {
  Spot { lane: try Lane.of(@lane + by_lanes), row: try Row.of(@row + by_rows) }
}

// An upright rectangle that fills one row. It includes its left and top edges, but not the others.
pub data Block { row: Row, left: Int, right: Int, top: Int, bottom: Int }

pub fn Block.holds(self, row: Row, x: Int, y: Int) -> Bool {
  row == @row and @left <= x < @right and @top <= y < @bottom
}

// Whether one is directly over the other, or they overlap.
pub fn Block.lines_up_with(self, other: Block) -> Bool {
  @row == other.row and @left < other.right and other.left < @right
}

pub fn Block.overlaps(self, other: Block) -> Bool {
  @lines_up_with(other) and max(@top, other.top) < min(@bottom, other.bottom)
}

pub fn Block.is_clear_of(self, blocks: [Block]) -> Bool {
  blocks.all(block => not @overlaps(block))
}

// The air that threads of this length take up while they hang straight down from the perch.
pub fn Spot.air_below(self, length: Int) -> Block {
  left = @lane * lane_width
  Block { row: @row, left, right: left + lane_width, top: 0, bottom: length }
}

// How much of the wanted length can hang from a perch before it meets one of the blocks.
pub fn room_to_hang(perch: Spot, wanted: Size, blocks: [Block]) -> Size {
  claim result <= wanted and perch.air_below(result).is_clear_of(blocks)
  claim if perch.air_below(wanted).is_clear_of(blocks) { result == wanted }

  var length = wanted
  for block in blocks {
    if perch.air_below(length).overlaps(block) { length = max(block.top, 0) }
  }

  length
}

// Widens the air that some threads hang in by as much of their swing as the blocks allow. The draft
// only ever blows to the right.
pub fn room_to_swing(hanging: Block, swing: Size, blocks: [Block]) -> Block {
  claim result == Block { ..hanging, right: result.right }
  claim hanging.right <= result.right <= hanging.right + swing
  claim if hanging.is_clear_of(blocks) { result.is_clear_of(blocks) }

  var swept = Block { ..hanging, right: hanging.right + swing }
  for block in blocks {
    if swept.overlaps(block) { swept.right = max(block.left, hanging.right) }
  }

  swept
}
