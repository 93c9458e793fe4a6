import ../helpers/caves { Larva, fishing_colony_of }
import ./midges { Position }
import ./rock { Formation, Stone }

const in_the_lee = Spot { lane: 26, row: 5 }
const in_the_open = Spot { lane: 5, row: 9 }

fn small_cave(seed: u32 = 1) -> Cave {
  larvae = fishing_colony_of([in_the_lee, in_the_open].map(perch => Larva { perch, hunger: 100 }))
  layout = Rock(formations: [Formation { lane: 24, row: 5, grown: 1990, drip: 10 }], stones: [
    Stone { shape: :cairn, x: 4400, row: 0 },
  ])

  Cave(seed, layout, larvae, [Lineage { family: 3 }, Lineage { family: 4 }])
}

fn run(edit cave: Cave, ticks: Int) -> List<Happening> {
  var happenings = List<Happening>()
  for _ in 0..ticks { happenings.append(cave.advance()) }
  happenings
}

test "larvae leave the jar in order, for free perches only" {
  var cave = small_cave()
  expect cave.settle(in_the_lee) fails Refusal.perch_is_taken
  expect cave.settle(Spot { lane: 25, row: 5 }) fails Refusal.perch_is_rock
  cave.settle(Spot { lane: 0, row: 0 })
  cave.settle(Spot { lane: 47, row: 11 })
  expect cave.settle(Spot { lane: 1, row: 0 }) fails Refusal.jar_is_empty
  expect cave.colony.worms.map(worm => Int(worm.lineage.family)) == [0, 0, 3, 4]
  expect cave.colony.worms[..2] == small_cave().colony.worms
}

test "a cairn breaks off the threads above it, and they can't grow back into it" {
  var cave = small_cave()
  expect cave.colony.worms[1].threads == 1000
  expect cave.move_stone(0, 550, 9)
  expect cave.colony.worms[1].threads == 850
  expect cave.currents == Currents(cave.rock)
  _ = run(edit cave, 20)
  expect cave.colony.worms[1].threads == 850
}

test "a column joins at dawn, and the draft behind it drops" {
  var cave = small_cave()
  before = cave.currents.air.at(in_the_lee)
  expect not run(edit cave, 239).has(:dawned) and cave.night() == 1
  expect cave.advance() == [:joined(Spot { lane: 24, row: 5 }), :dawned]
  expect cave.night() == 2 and cave.currents.air.at(in_the_lee) < before / 2.0
}

test "long threads often tangle in the open, and never behind a column" {
  var tangled_in_the_open = 0
  for seed in 0..20 {
    var cave = small_cave(seed: u32(seed))
    happenings = run(edit cave, 2 * ticks_per_night)
    if happenings.has(:tangled(in_the_open)) { tangled_in_the_open += 1 }
    expect not happenings.has(:tangled(in_the_lee))
  }

  expect tangled_in_the_open >= 3
}

test "an empty jar gets one stray larva at dawn" {
  var cave = Cave(1, Rock(), Colony(), [])
  _ = run(edit cave, 2 * ticks_per_night)
  expect cave.jar.size == 1
}

test "a restored cave is the cave that was saved" {
  var cave = small_cave()
  _ = run(edit cave, 300)
  expect Cave.restore(cave.snapshot()) == cave
}

test "a night without a meal adds 30 to a larva's hunger" {
  var cave = Cave(1, Rock(), Colony(), [Lineage { family: 0 }])
  cave.settle(Spot { lane: 0, row: 0 })
  _ = run(edit cave, ticks_per_night)
  expect (cave.colony.worms[0].meals, cave.colony.worms[0].hunger) == (0, 85)
}

// Starving larvae on every other perch, with their threads right out, one tick before a dawn.
fn crowd_before_dawn(seed: u32, hungry_nights: Size) -> Cave {
  perches = space.all_spots.filter(perch => perch.lane % 2 == 0)
  var crowd = fishing_colony_of(perches.map(perch => Larva { perch, hunger: 100 }))
  for _ in 0..hungry_nights { crowd.end_night() }
  Cave(seed, Rock(), crowd, [], ticks: ticks_per_night - 1)
}

test "a larva that tangles on the tick of dawn ends it with half its threads" {
  var tangles = 0
  for seed in 0..8 {
    var cave = crowd_before_dawn(u32(seed), 0)
    happenings = cave.advance()
    expect happenings.has(:dawned)
    for worm in cave.colony.worms {
      has_tangled = happenings.has(:tangled(worm.perch))
      expect (worm.threads, worm.daring) == if has_tangled { (500, 780) } else { (1000, 1000) }
      tangles += Int(has_tangled)
    }
  }

  expect tangles > 0
}

test "starving larvae stay put at their second dawn, and move at their third" {
  hungry_nights = each(1, 2)
  var cave = crowd_before_dawn(1, hungry_nights)
  perches = cave.colony.worms.map(worm => worm.perch)
  _ = cave.advance()
  expect (cave.colony.worms.map(worm => worm.perch) == perches) == (hungry_nights == 1)
}

fn midge_under(perch: Spot, depth: F64) -> Midge {
  Midge { position: Position { x: perch.x(), y: depth, z: perch.z() }, closest: depth, age: 60 }
}

test "four midges caught in one tick are four meals and fly no more, even at dawn" {
  start = small_cave()
  swarm = [100.0, 500.0, 1000.0].map(depth => midge_under(in_the_lee, depth))
    + [700.0, 1001.0].map(depth => midge_under(in_the_open, depth))
  var cave = Cave(1, start.rock, start.colony, [], swarm: swarm, ticks: each(0, 239))
  expect cave.advance().count(it => it is :caught(_)) == 4
  expect cave.midges.filter(midge => midge.age > 0).map(midge => midge.closest) == [1001.0]
  _ = run(edit cave, 5)
  expect cave.colony.worms.map(worm => Int(worm.meals)) == [3, 1]
}

// The proofs can't tell these two apart, since they have the same lure and `closest`.
test "of two like midges, the one in the threads is eaten and the other flies on" {
  start = small_cave()
  elsewhere = Spot { lane: 40, row: 9 }
  swarm = [in_the_lee, elsewhere].map(perch => midge_under(perch, 500.0))
  var cave = Cave(1, start.rock, start.colony, [], swarm: swarm)
  _ = run(edit cave, 2)
  expect cave.colony.worms.map(worm => Int(worm.meals)) == [1, 0]
  expect cave.midges.filter(midge => midge.age > 60).filter_map(midge => midge.spot())
    == [elsewhere]
}
