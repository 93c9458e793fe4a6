// These keep caves in which the keeper has drawn figures.
import crc
import json
import random
import ../helpers/caves { Larva, colony_of, crown, crowned, perches, row_of }
import ../names
import ./cave { Cave }
import ./founding
import ./glowworm { Lineage }
import ./rock { Rock }
import ./space { Spot }

fn pass_nights(edit kept: Cave, nights: Int) {
  until = kept.night() + nights
  while kept.night() < until { _ = kept.advance() }
}

// The first figure's lit stars, run and best run.
fn standing(kept: Cave) -> (Int, Int, Int) {
  figure = kept.atlas.figures[0]
  (figure.stars().size - figure.gaps(kept.colony).size, figure.run, figure.best_run)
}

fn lights_and_jar(kept: Cave) -> (Int, Int) { (kept.colony.worms.size, kept.jar.size) }

test "a figure that's settled by hand runs until its larvae crawl off, and erasing it moves nobody" {
  var kept = crowned()
  expect standing(kept) == (0, 0, 0) and lights_and_jar(kept) == (64, 12)
  for star in crown() { kept.settle(star) }
  pass_nights(edit kept, 2)
  expect standing(kept) == (5, 2, 2)
  pass_nights(edit kept, 1)
  expect standing(kept) == (1, 0, 2) and lights_and_jar(kept) == (69, 7)
  expect kept.atlas.figures[0].name == "The Crown" and kept.atlas.figures[0].picks == crown()

  before = kept.snapshot()
  kept.erase_figure(0)
  expect kept.atlas.figures.is_empty() and kept.snapshot() == before
}

// The checksums were taken from the last version of the program that had no figures.
test "with no figure tended, a cave lives exactly as it did before there were figures" {
  set_time_limit(120s)
  (seed, checksum) = each((1, 2566583121), (2, 3213062295))
  var plain = founding.found(u32(seed)), drawn_on = founding.found(u32(seed))
  drawn_on.add_figure("Bare", row_of(12, 11))
  drawn_on.add_figure("Lit", plain.colony.worms[..5].map(worm => worm.perch))
  while plain.night() <= 20 {
    expect drawn_on.advance() == plain.advance() and drawn_on.snapshot() == plain.snapshot()
  }

  expect crc.crc32(0, json.encode(drawn_on.colony)) == checksum
}

fn families_on(kept: Cave, stars: [Spot]) -> List<Size> {
  stars.filter_map(star => kept.colony.at(star)?.lineage.family)
}

fn crown_families(kept: Cave) -> Text { families_on(kept, crown()).map(names.of_family).join(" ") }

test "a tended figure's gaps are settled at dawn, after its run has been counted" {
  var kept = crowned()
  kept.set_tended(0, true)
  for _ in 0..239 { _ = kept.advance() }
  expect lights_and_jar(kept) == (64, 12)
  _ = kept.advance()
  expect crown_families(kept) == "Merak Enif Ankaa Sabik Aludra"
  expect standing(kept) == (5, 0, 0) and lights_and_jar(kept) == (69, 7)
  pass_nights(edit kept, 2)
  expect standing(kept) == (5, 2, 2)
  pass_nights(edit kept, 1)
  expect crown_families(kept) == "Merak Enif Ankaa Sabik Markab"
  expect standing(kept) == (5, 0, 2) and lights_and_jar(kept) == (70, 6)
}

test "the oldest tended figure is served first, in the order of its picks, and the stray comes last" {
  untended = perches([(1, 0), (2, 0), (3, 0)])
  older = perches([(30, 8), (20, 8), (10, 8), (30, 8)])
  newer = perches([(1, 4), (9, 4), (5, 4)])
  larvae = colony_of([untended[0], untended[1], older[1], newer[0]].map(perch => Larva { perch }))
  var kept = Cave(1, Rock(), larvae, [1, 2, 3].map(family => Lineage { family }), ticks: 239)
  for (name, picks) in [("C", untended), ("B", older), ("A", newer)] {
    kept.add_figure(name, picks)
  }

  for index in [1, 2] { kept.set_tended(index, true) }
  _ = kept.advance()
  expect families_on(kept, [older[0], older[2], newer[1]]) == [1, 2, 3]
  expect kept.atlas.figures.flat_map(it => it.gaps(kept.colony)) == [untended[2], newer[2]]
  expect kept.jar == [Lineage { family: 101 }]
}

test "a moved figure leaves its glowworms and its run behind, unless it's put back where it was" {
  var kept = crowned()
  for star in crown() { kept.settle(star) }
  pass_nights(edit kept, 2)
  (cave_before, atlas_before) = (kept.snapshot(), copy kept.atlas)
  expect not kept.move_figure(0, Spot { lane: 38, row: 0 })
  expect kept.atlas == atlas_before and standing(kept) == (5, 2, 2)
  expect kept.move_figure(0, Spot { lane: 34, row: 0 })
  expect standing(kept) == (3, 0, 2)
  expect kept.atlas.figures[0].gaps(kept.colony) == perches([(34, 0), (36, 1)])
  expect kept.snapshot() == cave_before and lights_and_jar(kept) == (69, 7)
}

test "a moved figure keeps its turn at the jar, and is tended in its new place" {
  var kept = crowned()
  kept.add_figure("The Triangle", perches([(10, 4), (12, 3), (14, 4), (10, 4)]))
  for index in [0, 1] { kept.set_tended(index, true) }
  expect kept.move_figure(0, Spot { lane: 19, row: 7 })
  pass_nights(edit kept, 1)
  gaps = perches([(21, 8), (23, 7), (25, 8), (10, 4), (14, 4)])
  expect families_on(kept, gaps).map(names.of_family).join(" ") == "Merak Enif Ankaa Sabik Aludra"
  expect crown_families(kept) == ""
}

// A plain model of a figure, for a keeper who has only a notebook.
data Note { stars: List<Spot>, is_tended: Bool, run: Int = 0, best: Int = 0 }

// Counts and tends by hand, in a cave with no figures that has just had its dawn.
fn do_the_rounds(edit kept: Cave, edit notes: List<Note>) {
  for edit note in notes {
    note.run = if note.stars.all(star => kept.colony.is_taken(star)) { note.run + 1 } else { 0 }
    if note.run > note.best { note.best = note.run }
  }

  stray = Lineage { family: 99 + kept.night() }
  if kept.jar == [stray] { return }
  for note in notes {
    for star in note.stars {
      if note.is_tended and kept.refusal_to_settle(star) is none { kept.settle(star) }
    }
  }

  if kept.jar.is_empty() {
    kept = Cave(kept.seed, kept.rock, kept.colony, [stray], swarm: kept.midges, ticks: kept.ticks)
  }
}

test "for 25 nights, eight figures are counted and tended just as they could be by hand" {
  set_time_limit(120s)
  seed = each(1, 2, 3)
  var kept = founding.found(u32(seed)), by_hand = founding.found(u32(seed))
  var rng = random.new(seed), notes = List<Note>()
  var free = space.all_spots.filter(perch => not kept.rock.covers(perch))
  rng.shuffle(edit free)
  for i in 0..8 {
    notes.push(Note { stars: free[12 * i..12 * i + 3 + rng.below(10)], is_tended: i % 3 != 0 })
    kept.add_figure("{i}", notes[i].stars + notes[i].stars.reversed())
    kept.set_tended(i, notes[i].is_tended)
  }

  while kept.night() <= 25 {
    pass_nights(edit kept, 1)
    pass_nights(edit by_hand, 1)
    do_the_rounds(edit by_hand, edit notes)
    expect kept.snapshot() == by_hand.snapshot()
    expect notes == kept.atlas.figures.map(it => {
      Note { stars: it.stars(), is_tended: it.is_tended, run: it.run, best: it.best_run }
    })

    switched = rng.below(8)
    notes[switched].is_tended = not notes[switched].is_tended
    kept.set_tended(switched, notes[switched].is_tended)
  }

  expect notes.any(note => note.best > 0)
}
