import ./founding
import ./midges { Position }
import ./space { Spot }

const here = Spot { lane: 0, row: 0 }

fn keep(edit kept: Cave, nights: Int) -> Journal {
  var book = Journal {}
  for _ in 0..nights * weather.ticks_per_night {
    happenings = kept.advance()
    _ = book.record(kept, happenings)
  }

  book
}

test "each kind of happening is counted under its own name, and is news only once" {
  kept = founding.found(1)
  var book = Journal {}
  expect book.record(kept, [:tangled(here), :tangled(here), :faded(here)]) == [:tangle]
  expect book.record(kept, List.filled(3, Happening.crawled(here, here))) == [:crawl]
  expect book.record(kept, List.filled(4, Happening.flew(here))) == [:gnat]
  expect book.record(kept, List.filled(6, Happening.caught(Position {})) + [:flew(here)]) == []
  _ = book.record(kept, [:dawned])
  expect book.nights[0].tally == Tally { caught: 6, tangles: 2, moves: 3, gnats: 5, faded: 1 }
  expect book.tonight == Tally {}
  for _ in 0..200 { _ = book.record(kept, [:dawned]) }
  expect book.nights.size == 200 and book.nights[0].tally == Tally {}
}

test "every sighting can be made, and two of them only by moving stones" {
  set_time_limit(5m)
  var untouched = founding.found(1), tended = founding.found(1)
  for index, x in [2900, 4500, 3950, 2250, 3420] { expect tended.move_stone(index, x, 6) }
  (idle, diligent) = (keep(edit untouched, 100), keep(edit tended, 100))
  expect Sighting.all.filter(it => idle.night_of(it) is none) == [:rich_water, :galaxy]
  expect Sighting.all.filter(it => diligent.night_of(it) is none) == []
  expect idle.night_of(:column) == 2 and idle.night_of(:colonnade) == 70
}
