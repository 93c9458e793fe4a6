import ../helpers/caves { keep, perches }
import ./founding
import ./midges { Position }
import ./space { Spot }

const here = Spot { lane: 0, row: 0 }

test "each kind of happening is counted under its own name, and is news only once" {
  kept = founding.found(1)
  var book = Journal {}
  expect book.record(kept, [:tangled(here), :tangled(here), :faded(here)]) == [:tangle]
  expect book.record(kept, List.filled(3, Happening.crawled(here, here))) == [:crawl]
  expect book.record(kept, List.filled(4, Happening.flew(here))) == [:gnat]
  expect book.record(kept, List.filled(6, Happening.caught(Position {})) + [:flew(here)]) == []
  _ = book.record(kept, [:dawned])
  expect book.nights[0].tally == Tally { caught: 6, tangles: 2, moves: 3, gnats: 5, faded: 1 }
  expect book.tonight == Tally {}
  for _ in 0..200 { _ = book.record(kept, [:dawned]) }
  expect book.nights.size == 200 and book.nights[0].tally == Tally {}
}

test "every sighting can be made, and three of them only with the keeper's help" {
  set_time_limit(5m)
  var untouched = founding.found(1), helped = founding.found(1)
  for index, x in [2900, 4500, 3950, 2250, 3420] { expect helped.move_stone(index, x, 6) }
  helped.add_figure("The Weir", perches([(24, 6), (26, 6), (28, 6), (30, 6), (32, 6)]))
  (idle, diligent) = (keep(edit untouched, 100), keep(edit helped, 100))
  expect Sighting.all.filter(it => idle.night_of(it) is none)
    == [:rich_water, :galaxy, :fixed_stars]
  expect Sighting.all.filter(it => diligent.night_of(it) is none) == []
  expect idle.night_of(:column) == 2 and idle.night_of(:colonnade) == 70
}

test "a figure that the stones keep whole is a fixed constellation after 30 nights, if it has five stars" {
  set_time_limit(120s)
  var kept = founding.found(1)
  for index, row in [7, 8, 6] { expect kept.move_stone(index, 3000, row) }
  stars = perches([(19, 7), (21, 8), (23, 7), (25, 8), (27, 7)])
  count = each(4, 5)
  kept.add_figure("The Weir", stars[..count] + [stars[0]])
  bare = stars.filter(star => not kept.colony.is_taken(star))
  expect bare.size == 3
  for star in bare { kept.settle(star) }

  book = keep(edit kept, 31)
  expect kept.atlas.figures[0].run == 31
  expect stars.all(star => kept.colony.at(star) is some(heir) and heir.lineage.generation > 1)
  expect book.night_of(:fixed_stars) == if count == 5 { some(30) } else { none }
}

test "however old the cave is when its journal is lost, a keeper can still make every sighting" {
  set_time_limit(5m)
  var kept = founding.found(1)
  _ = keep(edit kept, each(10, 69, 70))

  // A colony is only content while it has more food than it has grown to need.
  for index, row in [0, 1, 3, 8, 10] { expect kept.move_stone(index, 0, row) }
  lean = keep(edit kept, 25)
  for index, x in [2900, 4500, 3950, 2250, 3420] { expect kept.move_stone(index, x, 6) }
  kept.add_figure("The Weir", perches([(24, 6), (26, 6), (28, 6), (30, 6), (32, 6)]))
  kept.set_tended(0, true)
  fresh = keep(edit kept, 70, book: lean)
  expect Sighting.all.filter(it => fresh.night_of(it) is none) == []
}

test "a fresh journal sees a column that's already standing at the next dawn, and no sooner" {
  var kept = founding.found(1)
  _ = keep(edit kept, 3)
  var book = Journal {}
  expect book.record(kept, []) == [] and book.record(kept, [:dawned]).has(:column)
}
