// The ceiling as it looks from straight below, drawn as a page from an atlas of the stars.
import browser
import ../rules/cave { Cave }
import ../rules/glowworm { Glowworm }
import ../rules/space { cave_depth, cave_width, lane_width }
import ./brush { Brush }
import ./guides { Prospect }
import ./charted_constellations { ChartedConstellation }
import ./lights
import ./noise { ease, mix }
import ./charted_figures { ChartedFigure }
import ./perspective { Point, chart_point, on_ceiling, on_chart, scale_at, width }

const gold = "217 190 140"

// As `upturn` goes from 0 to 1, the cave fades and its lights drift to their places on the chart.
pub fn draw(
  brush: Brush,
  kept: Cave,
  constellations: [ChartedConstellation],
  figures: [ChartedFigure],
  upturn: F64,
  glow_of: fn(Glowworm) -> F64,
  prospects: [Prospect] = [],
) {
  brush.pen.fill_style = "rgb(3 6 13 / {ease(2.5 * upturn)})"
  brush.fill_all()
  ink = ease(3.0 * upturn - 2.0)
  brush.pen.global_alpha = ink
  draw_frame(brush)
  guides.chart_currents(brush, prospects, ink)
  brush.pen.global_alpha = ink
  draw_formations(brush, kept)
  draw_constellations(brush, constellations)
  for figure in figures { figure.draw(brush) }
  draw_title(brush, kept)
  brush.pen.global_alpha = 1
  brush.shine(() => {
    for worm in kept.colony.worms {
      at = on_ceiling(worm.perch) + (on_chart(worm.perch) - on_ceiling(worm.perch)) * ease(upturn)
      size = mix(scale_at(worm.perch.z()), 1.0, upturn)
      lights.draw_light(brush, at, size, glow_of(worm))
    }
  })

  brush.pen.global_alpha = ink
  for figure in figures { figure.write_name(brush) }
  brush.pen.global_alpha = 1
}

// A curve along the whole cave at this z, and `margin` beyond each end.
fn parallel(z: F64, margin: F64) -> List<Point> {
  List.filled_by(49, i => chart_point(mix(-margin, F64(cave_width) + margin, F64(i) / 48.0), z))
}

fn trace_border(brush: Brush, margin: F64) {
  brush.trace(parallel(-margin, margin) + parallel(F64(cave_depth) + margin, margin).reversed())
  brush.pen.close_path()
}

fn draw_frame(brush: Brush) {
  trace_border(brush, 40.0)
  brush.pen.fill_style = brush.downward(60.0, 740.0, ["#0b1834", "#060d1e"])
  brush.pen.fill()
  brush.stroke("rgb({gold} / 0.45)", 1.0)
  trace_border(brush, 75.0)
  brush.stroke("rgb({gold} / 0.7)", 1.4)
  for x in 0..=cave_width by lane_width {
    for (from, to) in [(-75, -40), (cave_depth + 40, cave_depth + 75)] {
      brush.trace([chart_point(F64(x), F64(from)), chart_point(F64(x), F64(to))])
      brush.stroke("rgb({gold} / 0.45)", 1.0)
    }
  }

  for x in 600..cave_width by 600 {
    brush.trace([chart_point(F64(x), -40.0), chart_point(F64(x), F64(cave_depth) + 40.0)])
    brush.stroke("rgb({gold} / 0.1)", 1.0)
  }

  for z in 600..cave_depth by 600 {
    brush.trace(parallel(F64(z), 40.0))
    brush.stroke("rgb({gold} / 0.1)", 1.0)
  }
}

// A formation is a ring, which fills in as it grows toward a column.
fn draw_formations(brush: Brush, kept: Cave) {
  for formation in kept.rock.formations {
    at = chart_point(formation.spot().x(), formation.spot().z())
    brush.ring(at, 13.0, "rgb({gold} / 0.3)", stretch: 1.0)
    brush.dot(
      at,
      if formation.is_column() { 13.0 } else { F64(formation.grown) / 250.0 },
      "rgb({gold} / 0.16)",
    )
  }
}

fn draw_constellations(brush: Brush, constellations: [ChartedConstellation]) {
  for constellation in constellations {
    for (from, to) in constellation.lines {
      brush.trace([from, to])
      brush.stroke("rgb(150 215 255 / 0.42)", 1.1)
    }

    if constellation.label_at is some(at) {
      write(
        brush,
        constellation.name,
        at,
        17,
        0.9,
        room: charted_constellations.label_for(constellation.name, at).text_width(),
      )
    }
  }
}

fn draw_title(brush: Brush, kept: Cave) {
  write(brush, "The Glowworm Ceiling", Point { x: width / 2.0, y: 718.0 }, 32, 0.95)
  write(brush, subtitle(kept), Point { x: width / 2.0, y: 754.0 }, 18, 0.7)
}

fn subtitle(kept: Cave) -> Text {
  "{kept.colony.worms.size.with_noun("light", "lights")}, as seen on night {kept.night()}"
}

// The font is the device's, so text that turns out wider than its room is narrowed to fit.
fn write(brush: Brush, text: Str, at: Point, size: Int, alpha: F64, room: F64 = width) {
  brush.set_lettering(size)
  brush.pen.fill_style = "rgb({gold} / {alpha})"
  brush.pen.fill_text(text, at.x, at.y, max_width: room)
}
