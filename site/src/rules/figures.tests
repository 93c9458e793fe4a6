// These keep caves in which the keeper has drawn figures.
import crc
import json
import ./atlas { crown, row_of }
import ./cave { Cave }
import ./founding

fn pass_nights(edit kept: Cave, nights: Int) {
  until = kept.night() + nights
  while kept.night() < until { _ = kept.advance() }
}

pub fn crowned() -> Cave {
  var kept = founding.found(1)
  kept.add_figure("The Crown", crown())
  kept
}

// The first figure's lit stars, run and best run.
fn standing(kept: Cave) -> (Int, Int, Int) {
  figure = kept.atlas.figures[0]
  (figure.stars().size - figure.gaps(kept.colony).size, figure.run, figure.best_run)
}

fn lights_and_jar(kept: Cave) -> (Int, Int) { (kept.colony.worms.size, kept.jar.size) }

test "a figure that's settled by hand runs until its larvae crawl off, and erasing it moves nobody" {
  var kept = crowned()
  expect standing(kept) == (0, 0, 0) and lights_and_jar(kept) == (64, 12)
  for star in crown() { kept.settle(star) }
  pass_nights(edit kept, 2)
  expect standing(kept) == (5, 2, 2)
  pass_nights(edit kept, 1)
  expect standing(kept) == (1, 0, 2) and lights_and_jar(kept) == (69, 7)
  expect kept.atlas.figures[0].name == "The Crown" and kept.atlas.figures[0].picks == crown()

  before = kept.snapshot()
  kept.erase_figure(0)
  expect kept.atlas.figures.is_empty() and kept.snapshot() == before
}

// The checksums were taken from the last version of the program that had no figures.
test "with no figure tended, a cave lives exactly as it did before there were figures" {
  set_time_limit(120s)
  (seed, checksum) = each((1, 2566583121), (2, 3213062295))
  var plain = founding.found(u32(seed)), drawn_on = founding.found(u32(seed))
  drawn_on.add_figure("Bare", row_of(12, 11))
  drawn_on.add_figure("Lit", plain.colony.worms[..5].map(worm => worm.perch))
  while plain.night() <= 20 {
    expect drawn_on.advance() == plain.advance() and drawn_on.snapshot() == plain.snapshot()
  }

  expect crc.crc32(0, json.encode(drawn_on.colony)) == checksum
}
