import ../helpers/caves { Larva, fishing_colony_of }

const first = Spot { lane: 1, row: 1 }
const second = Spot { lane: 2, row: 1 }
const free = Spot { lane: 3, row: 1 }

fn two_larvae() -> Colony {
  fishing_colony_of([
    Larva { perch: first, hunger: 100, family: 7 },
    Larva { perch: second, hunger: 40, family: 8 },
  ])
}

expect two_larvae().glow_percent() == 73
expect Colony().glow_percent() == 0

test "a perch takes one larva" {
  var colony = two_larvae()
  expect not colony.settle(Lineage { family: 9 }, first)
  expect colony.at(first)?.lineage == Lineage { family: 7 }
  expect colony.at(free) is none
}

test "a midge feeds the one larva that it touches" {
  var colony = two_larvae()
  expect not colony.offer_midge(second, 800)
  expect not colony.offer_midge(free, 100)
  expect colony.offer_midge(first, 800)
  expect colony.worms.map(worm => Int(worm.hunger)) == [76, 40]
}

test "a larva crawls only after three hungry nights, and only to a free perch" {
  var colony = two_larvae()
  for _ in 0..2 { colony.end_night() }
  expect not colony.crawl(0, free)
  colony.end_night()
  expect not colony.crawl(1, free)
  expect not colony.crawl(0, second)
  expect colony.crawl(0, free)
  expect not colony.crawl(0, first)
}

test "an heir is a new larva of the same family, on the same perch" {
  var colony = two_larvae()
  colony.hatch_heir(0)
  expect colony.worms[0] == Glowworm(2, Lineage { family: 7, generation: 2 }, first, 55)
}
