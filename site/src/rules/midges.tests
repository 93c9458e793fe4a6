import ../helpers/caves { Larva, fishing_colony_of }
import ./glowworm { Hunger }
import ./rock { Rock, Stone }

const perch = Spot { lane: 21, row: 5 }
const neighbor = Spot { lane: 22, row: 5 }

// The pool behind this slab is under the two perches.
fn pool() -> Currents {
  Currents(Rock(stones: [Stone { shape: :slab, x: 2710, row: 5 }]))
}

fn midge_at(x: F64, y: F64) -> Midge {
  Midge { position: Position { x, y, z: 1100.0 }, closest: y }
}

fn caught_of_300(hunger: Hunger) -> Int {
  currents = pool()
  alone = fishing_colony_of([Larva { perch, hunger }])
  var rng = random.new(1), caught = 0
  for _ in 0..300 {
    var midge = Midge.hatch(currents, alone, edit rng), larva = copy alone
    while not midge.is_gone() and larva.worms[0].meals == 0 {
      midge.fly(currents.air, 1.0, edit rng)
      var swarm: List<Midge> = [midge]
      caught += feed(edit larva, edit swarm).size
    }
  }

  caught
}

test "a midge on the line between two snares feeds one larva, once" {
  var pair =
    fishing_colony_of([Larva { perch, hunger: 100 }, Larva { perch: neighbor, hunger: 100 }])
  var swarm: List<Midge> = [midge_at(2200.0, 500.0), midge_at(2200.0, 1200.0)]
  expect feed(edit pair, edit swarm) == [midge_at(2200.0, 500.0)]
  expect feed(edit pair, edit swarm) == []
  expect swarm == [midge_at(2200.0, 1200.0)]
  expect pair.worms.map(worm => Int(worm.meals)) == [0, 1]
}

test "long threads catch more" {
  (short, middling, long) = (caught_of_300(0), caught_of_300(50), caught_of_300(100))
  expect 0 < short and 3 * short < middling and 3 * middling < 2 * long
}

test "most midges go for the brighter of two lights" {
  pair = fishing_colony_of([Larva { perch, hunger: 20 }, Larva { perch: neighbor, hunger: 90 }])
  currents = pool()
  var rng = random.new(2)
  lures = List.filled_by(200, _ => Midge.hatch(currents, pair, edit rng).lure)
  expect lures.count(lure => lure == neighbor) > 160
}

test "with no lights, a midge rises and drifts down the draft" {
  currents = pool()
  var rng = random.new(3)
  var midge = Midge.hatch(currents, Colony(), edit rng)
  start = copy midge.position
  while not midge.is_gone() { midge.fly(currents.air, 1.5, edit rng) }
  expect midge.lure is none and midge.position.x > start.x and midge.position.y < 1200.0
}
