// Lays the automatic constellations out on the star map, and finds room for their names.
import ../names
import ../rules/constellations
import ../rules/space { Spot }
import ./charted_figures { Label, ChartedFigure }
import ./perspective { Point, chart_holds, on_chart }

// Half the size of the room that a name needs.
const half_width = 54.0
const half_height = 17.0

// A long name needs more room than that, to be sure of missing the keeper's figures.
pub fn label_for(name: Str, at: Point) -> Label {
  Label { middle: at, half_width: max(half_width, 4.5 * F64(name.char_count() + 2)) }
}

// `label_at` is none if it's too hemmed in to be named.
pub data ChartedConstellation { name: Text, lines: List<(Point, Point)>, label_at: Point? }

// They use neither the stars nor the names of the keeper's figures.
pub fn lay_out(lit: [Spot], figures: [ChartedFigure]) -> List<ChartedConstellation> {
  found = constellations.among(lit.filter(light => not figures.any(it => it.stars.has(light))))
  var obstacles = (lit + figures.flat_map(it => it.gaps)).map(on_chart)
  var charted = List<ChartedConstellation>()
  for i, name in names.of_constellations(found, figures.map(it => it.name)) {
    label_at = room_beside(name, found[i].stars.map(on_chart), obstacles, figures)
    if label_at is some(at) {
      obstacles.append(around(at, half_width - 2.0, half_height / 2.0))
    }

    lines = found[i].lines.map(((from, to)) => (on_chart(from), on_chart(to)))
    charted.push(ChartedConstellation { name, lines, label_at })
  }

  charted
}

// The free place next to one of the stars that's closest to their middle.
fn room_beside(name: Str, stars: [Point], obstacles: [Point], figures: [ChartedFigure]) -> Point? {
  middle = Point { x: stars.sum(star => star.x), y: stars.sum(star => star.y) } / F64(stars.size)
  stars
    .flat_map(star => around(star, half_width + 6.0, half_height + 5.0))
    .filter(at => around(at, half_width, 0.0).all(chart_holds) and is_free(at, obstacles))
    .filter(at => figures.all(it => it.is_clear_of(label_for(name, at))))
    .min_by(at => at.distance_to(middle))
}

fn is_free(at: Point, obstacles: [Point]) -> Bool {
  obstacles.all(
    other => (other.x - at.x).abs() > half_width or (other.y - at.y).abs() > half_height
  )
}

// A point, and the eight that are a step from it.
fn around(at: Point, across: F64, down: F64) -> List<Point> {
  List.filled_by(9, i => at + Point { x: across * F64(i % 3 - 1), y: down * F64(i / 3 - 1) })
}

test "names keep clear of the stars and of each other" {
  lit = space.all_spots.filter(spot => spot.lane % 12 < 3 and spot.row % 4 < 2)
  labels = lay_out(lit, []).filter_map(it => it.label_at)
  expect labels.size == 12
  for i, label in labels {
    expect lit.all(star => on_chart(star).distance_to(label) > 17.0)
    expect labels[..i].all(
      other => (other.x - label.x).abs() > 100.0 or (other.y - label.y).abs() > 20.0
    )
  }
}
