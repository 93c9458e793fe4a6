// Marks that help the keeper, and aren't part of the cave.
import browser
import ../rules/atlas { Figure }
import ../rules/currents { Currents }
import ../rules/space { Spot, lane_width, row_depth }
import ./brush { Brush }
import ./noise { ease, scatter, wobble }
import ./perspective {
  Point, chart_point, on_ceiling, on_chart, on_water, project, scale_at, seat_x, seat_z,
}
import ./stream

const streak_count = 18
const midges_per_speck = 8.0

pub fn ring_perch(brush: Brush, at: Point, radius: F64) {
  brush.ring(at, radius, "#e6fbffd0", stretch: 1.0)
}

// Rings a perch, and drops a plumb line to the water that's under it.
pub fn mark_perch(brush: Brush, perch: Spot) {
  (above, below) = (on_ceiling(perch), on_water(seat_x(perch), seat_z(perch)))
  radius = 17.0 * scale_at(perch.z())
  ring_perch(brush, above, radius)
  brush.ring(below, radius, "#e6fbff80", stretch: 0.3)
  brush.trace([above, below])
  brush.stroke("#e6fbff20", 1.0)
}

// An unfinished figure is dashed. The star that its next line will start from is filled in.
pub fn show_drawing(brush: Brush, picks: [Spot]) {
  dash_figure(brush, picks, on_chart)
  if picks.last() is some(last) { brush.dot(on_chart(last), 9.0, "#ffd9e680") }
}

// Where a figure would go, if its first star were put down on the perch.
pub data Outline { figure: Figure, perch: Spot }

// A star that would be off the ceiling is shown there, so the keeper can see what doesn't fit.
pub fn Outline.draw(self, brush: Brush) {
  (by_lanes, by_rows) = @figure.step_to(@perch)
  dash_figure(brush, @figure.picks, star => {
    if star.shifted(by_lanes, by_rows) is some(perch) { return on_chart(perch) }
    chart_point(star.x() + F64(by_lanes * lane_width), star.z() + F64(by_rows * row_depth))
  })
}

fn dash_figure(brush: Brush, picks: [Spot], drawn_at: fn(Spot) -> Point) {
  brush.pen.set_line_dash([7.0, 5.0])
  brush.pen.line_dash_offset = 0
  for (from, to) in atlas.lines_of(picks) {
    brush.trace([drawn_at(from), drawn_at(to)])
    brush.stroke("#ffd9e6", 2.2)
  }

  brush.pen.set_line_dash(List<F64>())
  for star in atlas.stars_of(picks) { brush.ring(drawn_at(star), 9.0, "#ffd9e6", stretch: 1.0) }
}

fn shelter_at(flows: Currents, spot: Spot) -> F64 { ease((0.92 - flows.air.at(spot)) / 0.6) }

// Shows the draft as streaks on the ceiling, its shelter in green, and the midges' pools in amber.
pub fn show_currents(brush: Brush, flows: Currents, seconds: F64) {
  for spot in space.all_spots {
    (x, z) = (spot.x(), spot.z())
    shelter = shelter_at(flows, spot)
    if shelter > 0.0 {
      brush.halo(
        project(x, 0.0, z),
        90.0 * scale_at(z),
        0.22 * shelter,
        tint: :green,
        stretch: 0.85,
      )
    }

    hatching = flows.hatching(spot)
    if hatching > 0.3 {
      brush.halo(on_water(x, z), 90.0 * scale_at(z), 0.1 * hatching, tint: :amber, stretch: 0.45)
    }
  }

  for i in 0..streak_count {
    brush.pen.set_line_dash([90.0 + 80.0 * scatter(i, 1), 46.0])
    brush.pen.line_dash_offset = -seconds * 90.0 - 200.0 * scatter(i, 2)
    stream.trace_streamline(brush, flows.air, (F64(i) + 0.5) / F64(streak_count), 0.0, 0.17)
    brush.pen.line_width = 1.3
    brush.pen.stroke()
  }

  brush.pen.set_line_dash(List<F64>())
}

// What a larva would find on a perch. Its shelter is from 0 to 1.
pub data Prospect { perch: Spot, shelter: F64, midges: F64 }

// This is too slow to work out for every frame.
pub fn survey(flows: Currents) -> List<Prospect> {
  space.all_spots.map(perch => {
    Prospect { perch, shelter: shelter_at(flows, perch), midges: flows.midges_near(perch) }
  })
}

// Shows shelter on the star map as a green wash, and midges as amber specks, which it doesn't hide.
pub fn chart_currents(brush: Brush, prospects: [Prospect], strength: F64) {
  for it in prospects {
    if it.shelter > 0.0 {
      brush.halo(
        chart_point(it.perch.x(), it.perch.z()),
        90.0,
        0.2 * it.shelter * strength,
        tint: :green,
      )
    }
  }

  brush.pen.fill_style = "rgb(255 190 110 / {0.75 * strength})"
  for it in prospects {
    for speck in 0..(it.midges / midges_per_speck).floor().to_int_clamped() {
      at = speck_at(it.perch, speck)
      brush.pen.fill_rect(at.x - 1.2, at.y - 1.2, 2.4, 2.4)
    }
  }
}

pub fn speck_at(perch: Spot, speck: Int) -> Point {
  (along, across) = (wobble(perch.index(), 2 * speck + 3), wobble(perch.index(), 2 * speck + 4))
  chart_point(perch.x() + 50.0 * along, perch.z() + 100.0 * across)
}
