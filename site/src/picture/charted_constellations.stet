// Lays the automatic constellations out on the star map, and finds room for their names.
import ../names
import ../rules/constellations
import ../rules/space { Spot }
import ./charted_figures { ChartedFigure }
import ./labels { Label }
import ./perspective { Point, on_chart }

// A name has at least this much room, however short it is.
const least_half_width = 54.0

// A name may come closer to a light than to the ring of a figure's star.
const light_radius = 2.0

// How far a name's middle keeps from a light that's above or below it.
const clearance = labels.half_height + light_radius

// A name is placed among the lights as if it were short.
fn least_label(at: Point) -> Label { Label { middle: at, half_width: least_half_width } }

// A long name needs more room than that, to be sure of missing the keeper's figures.
pub fn label_for(name: Str, at: Point) -> Label {
  Label { middle: at, half_width: max(least_half_width, 4.5 * F64(name.char_count() + 2)) }
}

// `label_at` is none if it's too hemmed in to be named.
pub data ChartedConstellation { name: Text, lines: List<(Point, Point)>, label_at: Point? }

// They use neither the stars nor the names of the keeper's figures.
pub fn lay_out(lit: [Spot], figures: [ChartedFigure]) -> List<ChartedConstellation> {
  found = constellations.among(lit.filter(light => not figures.any(it => it.stars.has(light))))
  var obstacles = (lit + figures.flat_map(it => it.gaps)).map(on_chart)
  var charted = List<ChartedConstellation>()
  for i, name in names.of_constellations(found, figures.map(it => it.name)) {
    label_at = room_beside(name, found[i].stars.map(on_chart), obstacles, figures)
    if label_at is some(at) {
      obstacles.append(around(at, least_half_width - 2.0, clearance / 2.0))
    }

    lines = found[i].lines.map(((from, to)) => (on_chart(from), on_chart(to)))
    charted.push(ChartedConstellation { name, lines, label_at })
  }

  charted
}

// The free place next to one of the stars that's closest to their middle.
fn room_beside(name: Str, stars: [Point], obstacles: [Point], figures: [ChartedFigure]) -> Point? {
  middle = Point { x: stars.sum(star => star.x), y: stars.sum(star => star.y) } / F64(stars.size)
  stars
    .flat_map(star => around(star, least_half_width + 6.0, clearance + 5.0))
    .filter(at => is_free(least_label(at), obstacles))
    .filter(at => figures.all(it => it.is_clear_of(label_for(name, at))))
    .min_by(at => at.distance_to(middle))
}

fn is_free(label: Label, obstacles: [Point]) -> Bool {
  label.is_on_chart(reach: 0.0) and not obstacles.any(other => label.covers(other, light_radius))
}

// A point, and the eight that are a step from it.
fn around(at: Point, across: F64, down: F64) -> List<Point> {
  List.filled_by(9, i => at + Point { x: across * F64(i % 3 - 1), y: down * F64(i / 3 - 1) })
}

test "names keep clear of the stars and of each other" {
  lit = space.all_spots.filter(spot => spot.lane % 12 < 3 and spot.row % 4 < 2)
  places = lay_out(lit, []).filter_map(it => it.label_at)
  expect places.size == 12
  for i, label in places {
    expect lit.all(star => on_chart(star).distance_to(label) > 17.0)
    expect places[..i].all(
      other => (other.x - label.x).abs() > 100.0 or (other.y - label.y).abs() > 20.0
    )
  }
}
