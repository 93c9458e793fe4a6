import ./helpers/caves { crowned }
import ./picture/perspective { Point }
import ./rules/colony { Colony }
import ./rules/glowworm { Lineage }
import ./rules/rock { Rock, Stone }

const stalactite = Formation { lane: 10, row: 3, grown: 1870, drip: 60 }

test "a larva's caption follows its life" {
  var worm = Glowworm(0, Lineage { family: 2, generation: 4 }, Spot { lane: 0, row: 0 }, 100)
  worm.eat()
  for _ in 0..400 { worm.work_threads() }
  expect for_glowworm(worm) == Caption {
    title: "Altair family, generation 4",
    detail: "Hungry, at 78% glow. Its threads hang 80 cm. It has eaten 1 midge, and needs 9 to pupate.",
  }

  if worm.is_fishing() { worm.tangle() }
  expect for_glowworm(worm).detail.contains("tangled, and hauled in to 40 cm.")
  worm.end_night()
  for _ in 0..400 { worm.work_threads() }
  expect for_glowworm(worm).detail.contains("Since a tangle, it keeps its threads to 63 cm.")
  expect for_glowworm(worm).detail.ends_with("It has had 1 hungry night here.")
  for _ in 0..9 { worm.eat() }
  expect for_glowworm(worm).detail.contains("10 midges, and needs to end a night fed to pupate.")
}

test "a stalactite's caption counts the nights until it joins" {
  expect for_formation(stalactite).title == "A stalactite, 13 cm from its stalagmite"
  expect for_formation(stalactite).detail.contains("join in 3 nights")
  expect for_formation(Formation { ..stalactite, grown: 2000 }).title == "A column"
}

test "a bare perch's caption tells of its shelter and its midges" {
  stones: List<Stone> = [
    Stone { shape: :cairn, x: 1500, row: 5 },
    Stone { shape: :slab, x: 2100, row: 5 },
  ]
  kept = Cave(1, Rock(stones: stones), Colony(), [])
  expect for_perch(kept, Spot { lane: 17, row: 5 }).title
    == "A sheltered perch with clouds of midges"
  expect for_perch(kept, Spot { lane: 17, row: 11 }).title == "A windswept perch with few midges"
  expect for_perch(kept, Spot { lane: 45, row: 5 }).title == "An open perch with few midges"
}

// The 576 spots raise 40.3 midges with no pool, and this slab's is outside the cave.
test "a stone's caption counts the midges of the whole stream" {
  kept = Cave(1, Rock(stones: [Stone { shape: :slab, x: 0, row: 5 }]), Colony(), [])
  expect for_stone(kept, 0).detail.ends_with("raises about 40 midges a night.")
}

test "the map's caption counts every constellation, but only names one with a label" (
  labels: List<Point?>,
) {
  found = List.filled_by(labels.size, i => ChartedConstellation {
    name: "No. {i}",
    lines: [],
    label_at: labels[i],
  })

  caption = for_star_map(found, [])
  expect caption.title.starts_with("{labels.size} constellation")
  sought = found.filter(constellation => caption.detail.contains("Look for {constellation.name}."))
  expect sought.size == Int(labels.any(label => label is not none))
  expect sought.all(constellation => constellation.label_at is not none)
}

test "the map's caption counts the keeper's figures too, and points out the oldest" {
  automatic = ChartedConstellation {
    name: "The Eel",
    lines: [],
    label_at: Point { x: 0.0, y: 0.0 },
  }

  caption = for_star_map([automatic], ["The Crown", "The Weir"])
  expect caption.title == "3 constellations" and caption.detail.starts_with("Look for The Crown.")
}

test "a star's caption names its figure, whether it's lit or a gap" {
  var kept = crowned()
  star = Spot { lane: 40, row: 1 }
  expect for_perch(kept, star).detail
    == "A gap in The Crown. Settle a larva of the Merak family here."
  kept.settle(star)
  expect for_perch(kept, star).title == "Merak family, generation 1"
  expect for_perch(kept, star).detail.starts_with("A star of The Crown. Peckish, at 59% glow.")
  expect not for_perch(kept, Spot { lane: 41, row: 1 }).detail.contains("The Crown")
}
