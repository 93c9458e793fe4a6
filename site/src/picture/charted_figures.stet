// The keeper's figures on the star map. Unlike a constellation, each always has its name.
import browser
import unicode
import ../rules/atlas { Figure, lines_of }
import ../rules/space { Spot }
import ./brush { Brush }
import ./labels { Label }
import ./perspective { Point, on_chart }

const rose = "255 165 195"
const name_size = 21
const star_radius = 6.5
const widest_name = 420.0

// The middle of a name goes on one of these, which are a grid over the whole picture.
const places: List<Point> =
  List.filled_by(80 * 100, i => Point { x: 20.0 * F64(i % 80), y: 8.0 * F64(i / 80) })

// A name will go this much farther from its figure to keep clear of one of each.
const detour_for_a_light = 50.0
const detour_for_a_line = 12.0
const detour_for_a_star = 2000.0

// A name that's farther than this from every star of its figure is tied to the nearest.
const longest_untied = 22.0

pub data ChartedFigure {
  name: Text,
  stars: List<Spot>,
  gaps: List<Spot>,
  lines: List<(Spot, Spot)>,
  label: Label,
}

data Obstacle { at: Point, detour: F64 }

pub fn lay_out(figures: [Figure], lit: [Spot]) -> List<ChartedFigure> {
  obstacles = figures.flat_map(obstacles_of)
    + lit.map(light => Obstacle { at: on_chart(light), detour: detour_for_a_light })
  var placed = List<ChartedFigure>()
  for figure in figures {
    stars = figure.stars()
    label = best_label(figure.name, stars.map(on_chart), obstacles, placed.map(it => it.label))
    gaps = stars.filter(star => not lit.has(star))
    placed.push(ChartedFigure {
      name: figure.name,
      stars,
      gaps,
      lines: lines_of(figure.picks),
      label,
    })
  }

  placed
}

fn obstacles_of(figure: Figure) -> List<Obstacle> {
  var obstacles =
    figure.stars().map(star => Obstacle { at: on_chart(star), detour: detour_for_a_star })
  for (from, to) in lines_of(figure.picks) {
    for share in [0.1, 0.3, 0.5, 0.7, 0.9] {
      at = on_chart(from) + (on_chart(to) - on_chart(from)) * share
      obstacles.push(Obstacle { at, detour: detour_for_a_line })
    }
  }

  obstacles
}

// It's only a guess, since the font is the device's. A name that turns out wider is narrowed to
// fit.
fn width_of(name: Str) -> F64 {
  capitals = name.bytes.count(letter => letter is 'A'..='Z')
  F64(name_size) * (0.55 * F64(unicode.display_width(name) + 1) + 0.2 * F64(capitals))
}

fn best_label(name: Str, stars: [Point], obstacles: [Obstacle], taken: [Label]) -> Label {
  text_width = min(width_of(name), widest_name)
  middle = Point { x: stars.sum(star => star.x), y: stars.sum(star => star.y) } / F64(stars.size)
  choices = places.map(place => {
    label = Label.around(place, text_width)
    (label, label.distance_to(nearest_star(label, stars)) + 0.3 * place.distance_to(middle))
  })

  var best: Label? = none, least_cost = F64.infinity()
  for (label, distance) in choices.sorted_by(choice => choice.1.to_int_clamped()) {
    if distance >= least_cost { break }
    if not label.is_on_chart() or taken.any(other => other.overlaps(label)) { continue }
    cost =
      distance + obstacles.sum(it => if label.covers(it.at, star_radius) { it.detour } else { 0.0 })
    if cost < least_cost { (best, least_cost) = (some(label), cost) }
  }

  best else panic("seven names rule out at most 420 of the 585 units down the middle of the chart")
}

fn nearest_star(label: Label, stars: [Point]) -> Point {
  stars.min_by(star => label.distance_to(star)) else panic("a figure has stars")
}

// Whether another name there would be off its name, its stars and its lines, and off the way from
// its name to its nearest star, where a dotted line may go.
pub fn ChartedFigure.is_clear_of(self, other: Label) -> Bool {
  stars = @stars.map(on_chart)
  nearest = nearest_star(@label, stars)
  not @label.overlaps(other)
    and not stars.any(star => other.covers(star, star_radius))
    and not @lines.any(((from, to)) => other.is_crossed_by(on_chart(from), on_chart(to)))
    and not other.is_crossed_by(@label.nearest_to(nearest), nearest)
}

pub fn ring_gap(brush: Brush, at: Point, size: F64) {
  brush.ring(at, star_radius * size, "rgb({rose})", stretch: 1.0)
}

// Whether a point is on that ring or inside it, allowing for its line and a pixel's rounding.
pub fn ring_holds(middle: Point, size: F64, at: Point) -> Bool {
  at.distance_to(middle) <= star_radius * size + 2.0
}

// Its lines stop short of its stars, which leaves a gap's ring hollow and adds nothing to a light.
pub fn ChartedFigure.draw(self, brush: Brush) {
  for (one, other) in @lines {
    (from, to) = (on_chart(one), on_chart(other))
    inset = (to - from) * (star_radius / from.distance_to(to))
    brush.trace([from + inset, to - inset])
    brush.stroke("rgb({rose} / 0.85)", 2.2)
  }

  for gap in @gaps { ring_gap(brush, on_chart(gap), 1.0) }
}

// This goes over the lights, with a dark edge, so that it can be read in any crowd.
pub fn ChartedFigure.write_name(self, brush: Brush) {
  (at, room) = (@label.middle, @label.text_width())
  brush.set_lettering(name_size)
  written = Label { middle: at, half_width: min(brush.pen.measure_text(@name).width, room) / 2.0 }
  star = nearest_star(written, @stars.map(on_chart))
  if written.distance_to(star) > longest_untied {
    brush.pen.set_line_dash([2.0, 4.0])
    brush.trace([written.nearest_to(star), star])
    brush.stroke("rgb({rose})", 1.5)
    brush.pen.set_line_dash(List<F64>())
  }

  brush.pen.save()
  brush.pen.line_join = :round
  brush.pen.line_width = 7
  brush.pen.stroke_style = "#081126"
  brush.pen.stroke_text(@name, at.x, at.y, max_width: room)
  brush.pen.fill_style = "rgb(255 205 222)"
  brush.pen.fill_text(@name, at.x, at.y, max_width: room)
  brush.pen.restore()
}
