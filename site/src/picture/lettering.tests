import ../rules/atlas { perches }
import ../rules/founding

fn automatic_beside(name: atlas.Name, picks: List<Spot>) -> List<Figure> {
  lit = founding.found(1).colony.worms.map(worm => worm.perch)
  own = own_figures.lay_out([atlas.Figure { name, picks }], lit)
  found = lay_out(lit, own)
  for at in found.filter_map(figure => figure.label_at) {
    expect not own[0].label.overlaps(Label { middle: at, half_width })
  }

  found
}

test "an automatic figure gives up its name to the keeper's, whatever the case" {
  before = automatic_beside("The Crown", atlas.crown())
  after = automatic_beside(atlas.Name(each("The Candle", "the CANDLE")), atlas.crown())
  expect before.any(it => it.name == "The Candle") and not after.any(it => it.name == "The Candle")
  expect after.map(it => it.lines) == before.map(it => it.lines)
  expect Set.of(after.map(it => it.name)).size == after.size
}

fn reaches(figures: [Figure], stars: [Spot]) -> Bool {
  ends = stars.map(on_chart)
  figures.any(figure => figure.lines.any(((from, to)) => ends.has(from) or ends.has(to)))
}

test "no automatic line ends on one of the keeper's stars" {
  stars = perches([(19, 7), (21, 8), (23, 7), (25, 8), (27, 7)])
  expect reaches(automatic_beside("The Crown", atlas.crown()), stars)
  expect not reaches(automatic_beside("The Weir", stars), stars)
}
