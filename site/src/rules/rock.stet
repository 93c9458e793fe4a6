// All the rock in the cave: the formations that grow by themselves, and the stones that the keeper
// moves.
import json { Json }
import ./space { Block, Lane, Row, Spot, cave_height, cave_width, lane_width }

pub const formation_width = 3 * lane_width

pub type Height = Int where 0 <= it <= cave_height
pub type Along = Int where 0 <= it <= cave_width

// A stalactite and the stalagmite under it. `grown` is their length together, which each night adds
// `drip` to, until they join as a column.
pub data Formation { lane: Lane, row: Row, grown: Height, drip: Height } where drip > 0

pub fn Formation.is_column(self) -> Bool { @grown == cave_height }
pub fn Formation.spot(self) -> Spot { Spot { lane: @lane, row: @row } }

// All the room that it will have taken once it's a column.
pub fn Formation.shaft(self) -> Block {
  left = (@lane - 1) * lane_width
  Block { row: @row, left, right: left + formation_width, top: 0, bottom: cave_height }
}

pub fn Formation.stalactite(self) -> Block { Block { ..@shaft(), bottom: @grown * 3 / 5 } }

pub fn Formation.stalagmite(self) -> Block {
  Block { ..@shaft(), top: @stalactite().bottom + cave_height - @grown }
}

// `dam` and `screen` are how much of the water and of the draft it stops just behind it.
pub table Shape | width: Height | height: Height | dam: F64 | screen: F64 {
  slab          | 520           | 150            | 0.95     | 0.0
  boulder       | 420           | 310            | 0.75     | 0.35
  cairn         | 400           | 1150           | 0.4      | 0.8
}

pub data Stone { shape: Shape, x: Along, row: Row }

pub fn Stone.block(self) -> Block {
  left = @x - @shape.width / 2
  top = cave_height - @shape.height
  Block { row: @row, left, right: left + @shape.width, top, bottom: cave_height }
}

pub type Rock {
  pub readonly formations: List<Formation> = [],
  pub readonly stones: List<Stone> = [],
}
  claim are_apart(@formations, @stones)

pub Rock is Json

pub fn Rock.new(take formations: List<Formation> = [], take stones: List<Stone> = []) -> Rock {
  proved require are_apart(formations, stones)

  Rock { formations, stones }
}

// No rock is inside other rock, or where other rock is going to grow.
fn are_apart(formations: [Formation], stones: [Stone]) -> Bool {
  none_overlap(formations.map(formation => formation.shaft()))
    and none_overlap(stones.map(stone => stone.block()))
    and stones.all(stone => formations.all(it => not it.shaft().overlaps(stone.block())))
}

fn none_overlap(blocks: [Block]) -> Bool {
  every later in 0..blocks.size {
    every earlier in 0..later { not blocks[earlier].overlaps(blocks[later]) }
  }
}

// No point of a stone is in another stone, a stalactite or a stalagmite.
pub proof fn no_stone_is_in_other_rock(rock: Rock, row: Row, x: Int, y: Int) {
  claim every i, stone in rock.stones {
    if stone.block().holds(row, x, y) {
      (every j, other in rock.stones { i == j or not other.block().holds(row, x, y) })
        and every formation in rock.formations {
          not formation.stalactite().holds(row, x, y)
            and not formation.stalagmite().holds(row, x, y)
        }
    }
  }
}

// Blocks that between them hold all of the rock.
pub fn Rock.blocks(self) -> List<Block> {
  claim every stone in @stones { result.has(stone.block()) }
  claim every formation in @formations {
    result.has(formation.stalactite()) and result.has(formation.stalagmite())
  }

  @formations.map(formation => formation.stalactite())
    + @formations.map(formation => formation.stalagmite())
    + @stones.map(stone => stone.block())
}

// The formation whose root takes up this part of the ceiling.
pub fn Rock.formation_over(self, perch: Spot) -> Formation? {
  @formations.first_where(formation => formation.shaft().lines_up_with(perch.air_below(0)))
}

pub fn Rock.covers(self, perch: Spot) -> Bool {
  claim result == any it in @formations { it.row == perch.row and -1 <= it.lane - perch.lane <= 1 }

  @formation_over(perch) is not none
}

// Whether the stone at this index could stand as `wanted` does.
pub spec fn Rock.has_room_for(self, index: Int, wanted: Stone) -> Bool {
  (every formation in @formations { not formation.shaft().overlaps(wanted.block()) })
    and every i, other in @stones { i == index or not other.block().overlaps(wanted.block()) }
}

// Returns false, and moves nothing, if other rock is there or is going to grow there.
pub fn Rock.move_stone(edit self, index: Size, x: Along, row: Row) -> Bool {
  require index < @stones.size
  spec wanted = Stone { ..old @stones[index], x, row }
  claim result == (old self).has_room_for(index, wanted)
  claim if result { @stones == (old @stones).with_item_at(index, wanted) }
  claim result or identical(self, old self)
  claim @formations == old @formations

  moved = Stone { ..@stones[index], x, row }
  if @formations.any(formation => formation.shaft().overlaps(moved.block())) { return false }
  for i, other in @stones {
    if i != index and other.block().overlaps(moved.block()) { return false }
  }

  @stones[index] = moved
  true
}

// Adds a night's growth, and returns where that has made new columns.
pub fn Rock.grow(edit self) -> List<Spot> {
  claim @stones == old @stones and @formations.size == old @formations.size
  claim every i, was in old @formations {
    @formations[i] == Formation { ..was, grown: min(was.grown + was.drip, cave_height) }
  }

  var joined = List<Spot>()
  for edit formation in @formations {
    if formation.is_column() { continue }
    formation.grown = min(formation.grown + formation.drip, cave_height)
    if formation.is_column() { joined.push(formation.spot()) }
  }

  joined
}
