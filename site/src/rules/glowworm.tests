const perch = Spot { lane: 5, row: 5 }

fn spin(edit worm: Glowworm, ticks: Int) {
  for _ in 0..ticks { worm.work_threads() }
}

fn settled(hunger: Hunger) -> Glowworm {
  var worm = Glowworm(0, Lineage { family: 0 }, perch, hunger)
  spin(edit worm, 400)
  worm
}

test "a hungry larva shines brighter and fishes deeper than a full one" {
  expect (settled(100).glow(), settled(100).threads) == (1000, 1000)
  expect (settled(50).glow(), settled(50).threads) == (550, 600)
  expect (settled(0).glow(), settled(0).threads) == (100, 200)
}

test "after a meal it dims, and hauls its threads in" {
  var worm = settled(50)
  worm.eat()
  spin(edit worm, 100)
  expect (worm.glow(), worm.threads, worm.meals) == (334, 408, 1)
}

test "it catches just what its threads reach" {
  expect settled(50).catches(perch, 600)
  expect not settled(50).catches(perch, 601)
  expect not settled(50).catches(Spot { lane: 6, row: 5 }, 10)
}

test "a tangle halves its threads, and it's wary for nights afterward" {
  var worm = settled(100)
  worm.tangle()
  spin(edit worm, 89)
  expect worm.threads == 500 and not worm.catches(perch, 10)
  spin(edit worm, 400)
  expect worm.threads == 750 and worm.catches(perch, 10)
  worm.end_night()
  spin(edit worm, 400)
  expect worm.threads == 780
}

test "it's restless after three hungry nights in a row, and a fed night starts the count again" {
  var worm = settled(70)
  for _ in 0..2 { worm.end_night() }
  worm.eat()
  worm.end_night()
  for _ in 0..24 { worm.get_hungrier() }
  for _ in 0..2 { worm.end_night() }
  expect not worm.is_restless()
  worm.end_night()
  expect worm.is_restless()
}

test "it fades after ten hungry nights, even if it has moved" {
  var worm = settled(100)
  for _ in 0..9 { worm.end_night() }
  if worm.is_restless() { worm.crawl_to(Spot { lane: 6, row: 5 }) }
  expect worm.perch.lane == 6 and not worm.has_faded()
  worm.end_night()
  expect worm.has_faded() and not worm.is_restless()
}

test "nine meals make a pupa, which doesn't fish and flies after two nights" {
  var worm = settled(100)
  for _ in 0..8 { worm.eat() }
  worm.end_night()
  expect worm.is_larva()
  worm.eat()
  for _ in 0..2 { worm.end_night() }
  expect not worm.catches(perch, 10) and not worm.is_ready_to_fly()
  worm.end_night()
  expect worm.is_ready_to_fly()
}
