// How the rock steers the draft and the stream. The draft blows in from the mouth, to the right,
// and the stream runs out the other way. Rock slows either one in its wake, and since just as much
// has to get through each lane, speeds it up in the gaps.
import ./rock { Formation, Rock, Stone }
import ./space { Lane, Spot, all_spots, cave_height, middle_of, row_depth, rows }

// Midges that hatch from one spot in a night, in fast water and in water that's quite still.
const fewest_hatching = 0.07
const most_hatching = 6.0

// About how far a midge strays from the water that it left.
const midge_range = 520.0

data Obstacle { x: F64, z: F64, strength: F64 }

// The obstacle's effect dies away over `wake` downstream, and more quickly in other directions.
// `wake` is negative for a flow to the left.
fn Obstacle.share_let_past(self, spot: Spot, wake: F64) -> F64 {
  downstream = (spot.x() - @x) / wake
  along = if downstream > 0.0 { downstream } else { downstream * 3.5 }
  across = (spot.z() - @z) / 330.0
  1.0 - @strength * (-along * along - across * across).exp()
}

// The speed of the air or the water at each spot, where 1 is its speed in an empty cave.
pub type Flow { speeds: List<F64> }

fn Flow.around(obstacles: [Obstacle], wake: F64) -> Flow {
  var speeds = List<F64>()
  for lane in all_spots.chunks(rows) {
    openings = lane.map(spot => opening_at(spot, obstacles, wake))
    mean = openings.sum() / F64(rows)
    speeds.append(openings.map(opening => opening / mean))
  }

  Flow { speeds }
}

fn opening_at(spot: Spot, obstacles: [Obstacle], wake: F64) -> F64 {
  var opening = 1.0
  for obstacle in obstacles { opening *= obstacle.share_let_past(spot, wake) }
  opening
}

pub fn Flow.at(self, spot: Spot) -> F64 { @speeds[spot.index()] }

// The z at which a streamline crosses a lane, if `share` of the flow passes in front of it.
pub fn Flow.streamline(self, lane: Lane, share: F64) -> F64 {
  var remaining = share * F64(rows)
  for row in 0..rows {
    speed = @at(Spot { lane, row })
    if remaining < speed { return (F64(row) + remaining / speed) * F64(row_depth) }
    remaining -= speed
  }

  F64(space.cave_depth)
}

pub data Currents { air: Flow, water: Flow }

pub fn Currents.new(rock: Rock) -> Currents {
  screens = rock.stones.map(stone => stone_obstacle(stone, stone.x, stone.shape.screen))
    + rock.formations.map(formation => formation_obstacle(formation, screen_of(formation)))
  dams = rock.stones.map(stone => stone_obstacle(stone, stone.block().left, stone.shape.dam))
    + rock.formations.map(formation => formation_obstacle(formation, 0.25))
  Currents { air: Flow.around(screens, 950.0), water: Flow.around(dams, -800.0) }
}

// Air slips through the last of the gap, so the shelter is much better once that has closed.
fn screen_of(formation: Formation) -> F64 {
  if formation.is_column() { 0.92 } else { 0.55 * F64(formation.grown) / F64(cave_height) }
}

fn stone_obstacle(stone: Stone, x: Int, strength: F64) -> Obstacle {
  Obstacle { x: F64(x), z: middle_of(stone.row), strength }
}

fn formation_obstacle(formation: Formation, strength: F64) -> Obstacle {
  Obstacle { x: formation.spot().x(), z: formation.spot().z(), strength }
}

// From 0 where the stream runs freely to 1 where it has stopped.
pub fn Currents.stillness(self, spot: Spot) -> F64 { max(1.0 - @water.at(spot), 0.0) }

// How many midges rise from this spot in an average night.
pub fn Currents.hatching(self, spot: Spot) -> F64 {
  fewest_hatching + (most_hatching - fewest_hatching) * @stillness(spot).powi(2)
}

pub fn Currents.midges_a_night(self) -> F64 { all_spots.sum(spot => @hatching(spot)) }

// About how many midges come within reach of a perch in a night.
pub fn Currents.midges_near(self, perch: Spot) -> F64 {
  all_spots.sum(spot => @hatching(spot) * (-(spot.distance_to(perch) / midge_range).powi(2)).exp())
}
