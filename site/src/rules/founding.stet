// Makes a new cave from a seed.
import random { Rng }
import ./cave { Cave }
import ./colony { Colony }
import ./currents { Currents }
import ./dawn
import ./glowworm { Lineage }
import ./midges { Midge }
import ./rock { Formation, Rock, Stone }
import ./space { all_spots, cave_height }
import ./weather { Weather }

const wild_larvae = 64
const midges_at_first = 50

// Each formation has its usual place, and the number of nights that it takes to join. Their rows
// are apart from the stones', so nothing overlaps wherever the seed puts it.
data Plan { lane: Int, row: space.Row, nights: Int, drip: Int }

const plans = [
  Plan { lane: 17, row: 5, nights: 2, drip: 70 },
  Plan { lane: 33, row: 9, nights: 9, drip: 50 },
  Plan { lane: 4, row: 2, nights: 16, drip: 35 },
  Plan { lane: 9, row: 9, nights: 25, drip: 32 },
  Plan { lane: 39, row: 4, nights: 36, drip: 28 },
  Plan { lane: 23, row: 11, nights: 50, drip: 22 },
  Plan { lane: 44, row: 7, nights: 70, drip: 18 },
]

const stones = [
  Stone { shape: :slab, x: 2900, row: 6 },
  Stone { shape: :slab, x: 1150, row: 1 },
  Stone { shape: :slab, x: 4200, row: 10 },
  Stone { shape: :boulder, x: 1550, row: 10 },
  Stone { shape: :boulder, x: 3300, row: 1 },
  Stone { shape: :cairn, x: 2700, row: 10 },
  Stone { shape: :cairn, x: 900, row: 6 },
]

pub fn found(seed: u32) -> Cave {
  var rng = random.new(seed)
  layout = Rock(
    formations: plans.map(plan => {
      grown = cave_height - plan.nights * plan.drip
      Formation { lane: plan.lane + rng.below(3) - 1, row: plan.row, grown, drip: plan.drip }
    }),
    stones: stones.map(stone => Stone { ..stone, x: stone.x + rng.below(201) - 100 }),
  )

  jar = List.filled_by(dawn.jar_size, i => Lineage { family: wild_larvae + i })
  wild = wild_colony(layout, edit rng)
  swarm = first_midges(Currents(layout), wild, edit rng)
  Cave(seed, layout, wild, jar, swarm: swarm)
}

// Some midges are already on their way up when the keeper arrives.
fn first_midges(flows: Currents, wild: Colony, edit rng: Rng) -> List<Midge> {
  var swarm = List<Midge>()
  for _ in 0..midges_at_first {
    swarm.push(Midge.hatch(flows, wild, edit rng))
    for edit midge in swarm { midge.fly(flows.air, Weather.gentle.draft, edit rng) }
  }

  swarm
}

// The larvae that were here first have mostly found the midges, and have their threads out.
fn wild_colony(layout: Rock, edit rng: Rng) -> Colony {
  claim result.is_off(layout)

  flows = Currents(layout)
  perches = all_spots.filter(perch => not layout.covers(perch))
  appeal = perches.map(perch => flows.midges_near(perch))
  var wild = Colony()
  while wild.worms.size < wild_larvae {
    perch = perches[rng.weighted(appeal) else panic("some midges hatch everywhere")]
    _ = wild.settle(Lineage { family: wild.worms.size }, perch, hunger: 35 + rng.below(50))
  }

  for _ in 0..250 { wild.work_threads() }
  wild
}
