import ../helpers/caves { Larva, colony_of }
import ./rock { Stone }

const home = Spot { lane: 12, row: 5 }

// One larva, a little to the left of a pool.
data Scene { larvae: Colony, jar: List<Lineage> = [] }

fn Scene.new(hunger: glowworm.Hunger, meals: Int = 0) -> Scene {
  var larvae = colony_of([Larva { perch: home, hunger: 0, family: 4 }])
  larvae.work_threads()
  for _ in 0..meals { expect larvae.offer_midge(home, 0) }
  for _ in 0..hunger { larvae.get_hungrier() }
  Scene { larvae }
}

fn Scene.pass(edit self, nights: Size) -> List<List<Happening>> {
  layout = Rock(stones: [Stone { shape: :slab, x: 2710, row: 5 }])
  var rng = random.new(1), dawns = List<List<Happening>>()
  for _ in 0..nights {
    dawns.push(end_night(edit @larvae, edit @jar, layout, Currents(layout), edit rng))
  }

  dawns
}

test "a larva that never eats crawls toward the pool every third night, and fades on the tenth" {
  [second, third, fourth] = [16, 20, 22].map(lane => Spot { lane, row: 5 }) else panic("three")
  var scene = Scene(100)
  expect scene.pass(3) == [[], [], [:crawled(home, second)]]
  expect scene.pass(3) == [[], [], [:crawled(second, third)]]
  expect scene.pass(4) == [[], [], [:crawled(third, fourth)], [:faded(fourth)]]
  expect scene.larvae.worms.is_empty()
}

test "a larva that isn't quite hungry stays where it is" {
  var scene = Scene(69)
  expect scene.pass(12).all(dawn => dawn.is_empty())
}

test "a gnat leaves an heir on its perch and a larva in the jar" {
  var scene = Scene(50, meals: 9)
  expect scene.pass(3) == [[:pupated(home)], [], [:flew(home)]]
  expect scene.larvae.worms.map(worm => worm.lineage) == [Lineage { family: 4, generation: 2 }]
  expect scene.jar == [Lineage { family: 4, generation: 2 }]
}

test "a gnat that throve spreads to a perch nearby, and a full jar takes no more" {
  var scene = Scene(0, meals: 9)
  scene.jar = List.filled(12, Lineage { family: 0 })
  _ = scene.pass(3)
  expect scene.larvae.worms.size == 2 and scene.jar.size == 12
  expect scene.larvae.worms[1].perch.distance_to(home) <= 650.0
}
