// The midges, which hatch from the stream and fly up toward the lights.
import random { Rng }
import ./colony { Colony, nobody_moved }
import ./currents { Currents, Flow }
import ./glowworm { Glowworm, ate }
import ./space { Spot, all_spots, cave_height, lane_width, row_depth }

pub const ticks_alive = 130

// These speeds are in millimeters a tick.
const climb_speed = 24.0
const homing_speed = 11.0
const flutter_speed = 9.0
const drift_speed = 3.5

pub data Position { x: F64 = 0.0, y: F64 = 0.0, z: F64 = 0.0 }
pub Position is vector

pub data Midge {
  position: Position,
  velocity: Position = Position {},
  // It flies no closer to the ceiling than this, which is why long threads catch more.
  closest: F64,
  // The light that it's flying toward.
  lure: Spot? = none,
  age: Size = 0,
}

// Hatches a midge, most likely from still water.
pub fn Midge.hatch(currents: Currents, colony: Colony, edit rng: Rng) -> Midge {
  claim result.has_just_hatched()

  index = rng.weighted(all_spots.map(spot => currents.hatching(spot)))
    else panic("some midges hatch everywhere")
  water = all_spots[index]
  position = Position {
    x: water.x() + either_way(edit rng) * F64(lane_width) / 2.0,
    y: F64(cave_height),
    z: water.z() + either_way(edit rng) * F64(row_depth) / 2.0,
  }

  Midge {
    position,
    closest: 100.0 + 900.0 * rng.float(),
    lure: choose_lure(water, colony, edit rng),
  }
}

// A light draws more midges the brighter and the nearer it is.
fn choose_lure(water: Spot, colony: Colony, edit rng: Rng) -> Spot? {
  pulls = colony.worms.map(worm => {
    F64(worm.glow()).powi(2) / (1.0 + (worm.perch.distance_to(water) / 450.0).powi(6))
  })

  colony.worms[try rng.weighted(pulls)].perch
}

fn either_way(edit rng: Rng) -> F64 { 2.0 * rng.float() - 1.0 }

// This is none once it has left the cave.
pub fn Midge.spot(self) -> Spot? { Spot.at(@position.x, @position.z) }

pub fn Midge.is_gone(self) -> Bool { @age >= ticks_alive or @spot() is none }

pub fn Midge.fly(edit self, air: Flow, draft: F64, edit rng: Rng) {
  claim @is_like(old self)

  spot = @spot() else return
  flutter = Position { x: either_way(edit rng), y: either_way(edit rng), z: either_way(edit rng) }
  carried = Position {
    x: drift_speed * draft * air.at(spot),
    y: max((@closest - @position.y) * 0.15, -climb_speed),
  }

  @velocity += (carried + @homing() - @velocity) * 0.3 + flutter * flutter_speed
  @position += @velocity
  @position.y = @position.y.clamp(@closest, F64(cave_height))
  @age += 1
}

fn Midge.homing(self) -> Position {
  lure = @lure else return Position {}
  toward = Position { x: lure.x() - @position.x, z: lure.z() - @position.z }
  toward * (homing_speed / max(toward.x.hypot(toward.z), 40.0))
}

// Whether it's in threads that are out and not tangled.
pub spec fn Midge.touches(self, worm: Glowworm) -> Bool {
  @spot() == worm.perch
    and @position.y.to_int_clamped(0, cave_height) <= worm.threads
    and worm.is_fishing()
}

pub spec fn Midge.is_caught_by(self, colony: Colony) -> Bool {
  any worm in colony.worms { @touches(worm) }
}

pub proof fn a_midge_touches_at_most_one_glowworm(midge: Midge, colony: Colony) {
  claim every i, one in colony.worms {
    every j, other in colony.worms { i == j or not (midge.touches(one) and midge.touches(other)) }
  }
}

// It's still on the water, where no thread can reach.
pub spec fn Midge.has_just_hatched(self) -> Bool { @age == 0 and @position.y == F64(cave_height) }

// A midge has no id, so a proof knows it by the two things that it draws as it hatches and keeps
// for life.
pub spec fn Midge.is_like(self, other: Midge) -> Bool {
  identical(@closest, other.closest) and @lure == other.lure
}

// Apart from new ones, the midges afterward are among those that the colony didn't catch, and none
// has been doubled.
pub spec fn only_the_uncaught_fly_on(before: [Midge], colony: Colony, after: [Midge]) -> Bool {
  every midge: Midge {
    after.count(it => it.is_like(midge) and not it.has_just_hatched())
      <= uncaught(before, colony).count(it => it.is_like(midge))
  }
}

pub spec fn uncaught(swarm: [Midge], colony: Colony) -> [Midge] {
  swarm.filter(midge => not midge.is_caught_by(colony))
}

// Lets the colony eat the midges that are touching its threads, and returns those midges.
pub fn feed(edit colony: Colony, edit midges: List<Midge>) -> List<Midge> {
  // There's one meal for each midge that's caught, and a midge that's caught is no longer flying.
  claim colony.meals() == old colony.meals() + result.size
  claim midges.size == old midges.size - result.size
  claim is_permutation(midges + result, old midges)
  claim identical(midges, uncaught(old midges, old colony))
  claim result.size == (old midges).count(midge => midge.is_caught_by(old colony))
  claim nobody_moved(old colony, colony)
  claim every i, was in old colony.worms {
    ate(was, colony.worms[i], (old midges).count(midge => midge.touches(was)))
  }

  var flying = List<Midge>(), caught = List<Midge>()
  for done, midge in midges {
    invariant is_permutation(flying + caught, midges[..done])
    invariant identical(flying, uncaught(midges[..done], old colony))
    invariant caught.size == midges[..done].count(it => it.is_caught_by(old colony))
    invariant every i, was in old colony.worms {
      ate(was, colony.worms[i], midges[..done].count(it => it.touches(was)))
    }

    depth = midge.position.y.to_int_clamped(0, cave_height)
    if midge.spot() is some(spot) and colony.offer_midge(spot, depth) {
      caught.push(midge)
    } else {
      flying.push(midge)
    }
  }

  midges = flying
  caught
}
