import ../helpers/caves { crown, perches, row_of }
import ./rock { Formation }

fn one_stalactite() -> Rock {
  Rock(formations: [Formation { lane: 18, row: 5, grown: 0, drip: 10 }])
}

fn with_crown() -> Atlas {
  var drawn = Atlas()
  drawn.add("  The Crown ", crown(), one_stalactite())
  drawn
}

fn names_in(drawn: Atlas) -> Text { drawn.figures.map(figure => figure.name).join("|") }

test "picking a star again closes a loop or starts a branch, and no line is drawn twice" {
  [a, b, c, d, _] = crown() else panic("there are five")
  expect stars_of([c, a, b, c]) == [c, a, b] and lines_of([c, a, b, c]) == [(c, a), (a, b), (b, c)]
  expect lines_of([a, b, c, b, d]) == [(a, b), (b, c), (b, d)]
  expect lines_of([a, a, b, a, b]) == [(a, b)]
  expect lines_of([]).is_empty() and lines_of([a]).is_empty()
}

test "a figure has 3 to 12 stars, however often each is picked" {
  var drawn = Atlas()
  expect drawn.add("Two", row_of(2, 0) + row_of(2, 0), Rock()) fails Objection.too_few_stars
  expect drawn.add("Thirteen", row_of(13, 0), Rock()) fails Objection.too_many_stars
  drawn.add("Three", row_of(3, 0), Rock())
  drawn.add("Twelve", row_of(12, 1) + row_of(12, 1), Rock())
  expect names_in(drawn) == "Three|Twelve"
}

test "no star is on rock or in another figure" {
  var drawn = with_crown()
  expect drawn.add(
    "A",
    perches([(1, 1), (2, 1), (19, 5)]),
    one_stalactite(),
  ) fails Objection.star_is_rock
  expect drawn.add("A", perches([(1, 1), (40, 1), (2, 1)]), Rock()) fails Objection.star_is_in(
    "The Crown"
  )
  expect drawn == with_crown()
}

test "a name has 1 to 24 characters once it's trimmed, counted as a person would" {
  var drawn = with_crown()
  for blank in ["", "   ", "\u{a0}\t\u{3000}"] {
    expect drawn.rename(0, blank) fails Objection.name_is_blank
  }

  for letter in ["x", "ē", "e\u{304}", "🇳🇿"] {
    expect drawn.rename(0, letter.repeat(25)) fails Objection.name_is_too_long
    for length in [1, 24] {
      drawn.rename(0, " {letter.repeat(length)}\u{a0}")
      expect names_in(drawn) == letter.repeat(length)
    }
  }
}

test "a name differs from the others in more than case, but a figure can change its own name's case" {
  var drawn = with_crown()
  expect drawn.add(" the crown", row_of(3, 0), Rock()) fails Objection.name_is_taken
  drawn.add("Te Wētā <b>", row_of(3, 0), Rock())
  expect drawn.rename(0, "TE WE\u{304}TĀ <B>") fails Objection.name_is_taken
  drawn.rename(0, "THE CROWN")
  expect names_in(drawn) == "THE CROWN|Te Wētā <b>"
}

test "there's no ninth figure until one is erased, which frees its name and its stars" {
  var drawn = Atlas()
  for row in 0..8 { drawn.add("{row}", row_of(3, row), Rock()) }
  expect drawn.add("8", row_of(3, 8), Rock()) fails Objection.too_many_figures
  drawn.erase(2)
  drawn.add("2", row_of(3, 2), Rock())
  expect names_in(drawn) == "0|1|3|4|5|6|7|2"
}

test "a move is refused if any star would be off the ceiling, on rock or in another figure" {
  var drawn = with_crown()
  drawn.add("The Oar", perches([(2, 3), (1, 2), (0, 1)]), Rock())
  before = copy drawn
  for (index, lane, row) in [(0, 40, 0), (0, 38, 11), (1, 1, 3), (1, 2, 1)] {
    expect drawn.move(index, Spot { lane, row }, Rock()) fails Objection.star_is_off_ceiling
  }

  expect drawn.move(0, Spot { lane: 9, row: 5 }, one_stalactite()) fails Objection.star_is_rock
  expect drawn.move(1, Spot { lane: 44, row: 2 }, Rock()) fails Objection.star_is_in("The Crown")
  expect drawn == before
  expect drawn.move(0, Spot { lane: 39, row: 0 }, Rock())
  expect drawn.figures[0].picks.last() == Spot { lane: 47, row: 0 }
}

test "wherever a figure with a loop and a branch is moved, it has the same lines and order" {
  places = [(12, 4), (10, 3), (14, 6), (12, 4), (10, 3), (11, 1)]
  var moves = 0
  for perch in space.all_spots {
    var drawn = Atlas()
    drawn.add("The Kite", perches(places), Rock())
    _ = drawn.move(0, perch, Rock()) catch _ { continue }
    stars = drawn.figures[0].stars()
    expect stars.map(star => (star.lane - perch.lane, star.row - perch.row))
      == [(0, 0), (-2, -1), (2, 2), (-1, -3)]
    expect lines_of(drawn.figures[0].picks)
      == [(0, 1), (1, 2), (2, 0), (1, 3)].map(((from, to)) => (stars[from], stars[to]))
    moves += 1
  }

  // It's five lanes wide and six rows deep.
  expect moves == 44 * 7
}
