import random
import ../helpers/caves { crown, perches }
import ../rules/atlas
import ../rules/founding

fn automatic_beside(name: atlas.Name, picks: List<Spot>) -> List<ChartedConstellation> {
  lit = founding.found(1).colony.worms.map(worm => worm.perch)
  figures = charted_figures.lay_out([atlas.Figure { name, picks }], lit)
  found = lay_out(lit, figures)
  for at in found.filter_map(it => it.label_at) {
    expect not figures[0].label.overlaps(least_label(at))
  }

  found
}

test "a constellation gives up its name to a figure, whatever the case" {
  before = automatic_beside("The Crown", crown())
  after = automatic_beside(atlas.Name(each("The Candle", "the CANDLE")), crown())
  expect before.any(it => it.name == "The Candle") and not after.any(it => it.name == "The Candle")
  expect after.map(it => it.lines) == before.map(it => it.lines)
  expect Set.of(after.map(it => it.name)).size == after.size
}

fn reaches(constellations: [ChartedConstellation], stars: [Spot]) -> Bool {
  ends = stars.map(on_chart)
  constellations.any(
    constellation => constellation.lines.any(((from, to)) => ends.has(from) or ends.has(to))
  )
}

test "no automatic line ends on one of the keeper's stars" {
  stars = perches([(19, 7), (21, 8), (23, 7), (25, 8), (27, 7)])
  expect reaches(automatic_beside("The Crown", crown()), stars)
  expect not reaches(automatic_beside("The Weir", stars), stars)
}

// Walks along each of the keeper's lines, from star to star. In the fonts that the map asks for, a
// letter is under 8 units wide on average, and under 20 tall. A star's ring adds 7.
fn names_across(figures: [ChartedFigure], automatic: [ChartedConstellation]) -> List<Text> {
  walk = figures.flat_map(it => it.lines).flat_map(((from, to)) => {
    List.filled_by(201, i => on_chart(from) + (on_chart(to) - on_chart(from)) * (F64(i) / 200.0))
  })

  across = automatic.filter(constellation => {
    at = constellation.label_at else return false
    reach = 4.0 * F64(constellation.name.char_count()) + 7.0
    walk.any(step => (step.x - at.x).abs() < reach and (step.y - at.y).abs() < 14.0)
  })

  across.map(constellation => constellation.name)
}

test "on night 61, no automatic name lies across any of eight figures, and all eight are named" {
  set_time_limit(3m)
  var kept = founding.found(1)
  for first in perches([(2, 0), (2, 3), (2, 7), (2, 10), (14, 0), (14, 3), (14, 7), (14, 10)]) {
    picks = crown().filter_map(star => star.shifted(first.lane - 38, first.row))
    kept.add_figure("The Winding Way of {first.lane} {first.row}", picks)
  }

  kept.set_tended(0, true)
  while kept.night() < 61 { _ = kept.advance() }
  lit = kept.colony.worms.map(worm => worm.perch)
  figures = charted_figures.lay_out(kept.atlas.figures, lit)
  automatic = lay_out(lit, figures)
  expect names_across(figures, automatic) == []
  expect figures.size == 8 and automatic.any(it => it.label_at is not none)
}

test "automatic names keep off lines of any length and slope, and still find room" {
  set_time_limit(3m)
  var rng = random.new(1), spots = copy space.all_spots
  for _ in 0..20 {
    rng.shuffle(edit spots)
    figures =
      charted_figures.lay_out([atlas.Figure { name: "Mine", picks: spots[..6] }], spots[3..130])
    automatic = lay_out(spots[3..130], figures)
    expect names_across(figures, automatic) == [] and automatic.all(it => it.label_at is not none)
  }
}

test "a long automatic name keeps off a line too, and is left out where only a short one fits" {
  line = perches([(24, 0), (24, 11), (25, 11)])
  figures = charted_figures.lay_out([atlas.Figure { name: "Mine", picks: line }], [])
  for lane in 18..24 {
    stars = [on_chart(Spot { lane, row: 5 })]
    name = "The Lesser Kingfisher"
    constellation = ChartedConstellation {
      name,
      lines: [],
      label_at: room_beside(name, stars, stars, figures),
    }

    expect names_across(figures, [constellation]) == []
      and (constellation.label_at is none) == (lane == 23)
    expect room_beside("The Eel", stars, stars, figures) is not none
  }
}
