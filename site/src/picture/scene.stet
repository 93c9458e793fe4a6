// Puts the picture together, from the back of the cave to the front.
import browser
import ../rules/cave { Cave }
import ../rules/space { Row, Spot, rows }
import ../rules/weather
import ./brush { Brush }
import ./chart
import ./flourishes { Flourish }
import ./formations
import ./guides { Outline, Prospect }
import ./charted_constellations { ChartedConstellation }
import ./lights
import ./noise { mix }
import ./charted_figures { ChartedFigure }
import ./perspective { Point, height, on_ceiling, on_chart, scale_at, width }
import ./stones
import ./stream
import ./threads
import ./vault { Vault }

// A saved map has this many pixels for each of the picture's units, as the sharpest screen does.
const print_resolution = 1.5

// What moves in the picture, apart from the cave's own ticks.
pub data Motion {
  seconds: F64 = 0.0,
  // How far the clock has got, from 0 to 1, toward the next tick.
  between_ticks: F64 = 0.0,
  flourishes: List<Flourish> = [],
}

// How the cave is being looked at. `upturn` is 0 for the cave itself, and 1 for the star map.
pub data Gaze {
  upturn: F64,
  constellations: List<ChartedConstellation>,
  figures: List<ChartedFigure>,
  picks: List<Spot>,
  outline: Outline?,
  marked: Spot?,
  shows_currents: Bool,
  // The currents as the star map shows them, if it does.
  prospects: List<Prospect>,
}

pub type Painter { brush: Brush, vault: Vault }

pub fn Painter.on(canvas: HTMLCanvasElement) -> Painter? {
  brush = try Brush.on(canvas)
  Painter { vault: try Vault.painted(brush), brush }
}

fn Painter.resolution(self) -> F64 { F64(@brush.pen.canvas.width) / width }

pub fn Painter.draw(self, cave: Cave, motion: Motion, gaze: Gaze) {
  @brush.pen.set_transform(@resolution(), 0, 0, @resolution(), 0, 0)
  if gaze.upturn < 0.5 {
    @draw_cave(cave, motion, gaze.shows_currents)
    if gaze.marked is some(perch) { guides.mark_perch(@brush, perch) }
    fade_edges(@brush)
  }

  if gaze.upturn > 0.0 {
    chart.draw(
      @brush,
      cave,
      gaze.constellations,
      gaze.figures,
      gaze.upturn,
      worm => lights.brightness(worm, motion.seconds),
      prospects: gaze.prospects,
    )
    guides.show_drawing(@brush, gaze.picks)
    if gaze.outline is some(outline) { outline.draw(@brush) }
    if gaze.marked is some(perch) { guides.ring_perch(@brush, on_chart(perch), 14.0) }
  }
}

// The finished star map on a canvas of its own, since the page's may be turning or have a mark on
// it. It's the keeper's record, so it depends on the cave alone, and not on the clock or the
// window.
pub fn Painter.print_map(self, cave: Cave) -> HTMLCanvasElement? {
  sheet = try @brush.new_layer(print_resolution)

  // Otherwise the browser shapes the letters to suit the screen.
  sheet.pen.text_rendering = :geometric_precision
  lit = cave.colony.worms.map(worm => worm.perch)
  figures = charted_figures.lay_out(cave.atlas.figures, lit)
  constellations = charted_constellations.lay_out(lit, figures)
  chart.draw(sheet, cave, constellations, figures, 1.0, lights.true_glow)
  sheet.pen.canvas
}

fn Painter.draw_cave(self, cave: Cave, motion: Motion, shows_currents: Bool) {
  @vault.draw(@brush, cave.colony.worms)
  @brush.shine(() => {
    stream.draw(@brush, cave.currents, cave.colony.worms, motion.seconds)
    if shows_currents { guides.show_currents(@brush, cave.currents, motion.seconds) }
  })

  draft = mix(cave.draft(), weather.draft_at(cave.seed, cave.ticks + 1), motion.between_ticks)
  for row in reverse 0..rows {
    draw_rock(@brush, cave, row, motion.seconds)
    @brush.shine(() => draw_glowworms(@brush, cave, row, draft, motion.seconds))
  }

  // No rock hides a gap, since it's where the keeper will want to click.
  for gap in cave.atlas.figures.flat_map(figure => figure.gaps(cave.colony)) {
    charted_figures.ring_gap(@brush, on_ceiling(gap), scale_at(gap.z()))
  }

  @brush.shine(() => {
    for midge in cave.midges { stream.draw_midge(@brush, midge, motion.between_ticks) }
    for flourish in motion.flourishes { flourish.draw(@brush) }
  })
}

// The picture fades into the page's background, so the cave seems to go on into the dark.
fn fade_edges(brush: Brush) {
  dusk: List<Text> = ["#03060d", "#03060d50", "#03060d00"]
  for (edge, inward) in [(0.0, 70.0), (width, -70.0)] {
    brush.pen.fill_style =
      brush.gradient(Point { x: edge, y: 0.0 }, Point { x: edge + inward, y: 0.0 }, dusk)
    brush.pen.fill_rect(edge, 0, inward, height)
  }

  for (edge, inward) in [(0.0, 36.0), (height, -36.0)] {
    brush.pen.fill_style = brush.downward(edge, edge + inward, dusk)
    brush.pen.fill_rect(0, edge, width, inward)
  }
}

fn draw_rock(brush: Brush, cave: Cave, row: Row, seconds: F64) {
  (z, worms) = (space.middle_of(row), cave.colony.worms[..])
  for formation in cave.rock.formations {
    if formation.row != row { continue }
    formations.draw(brush, formation, lights.light_at(formation.spot().x(), z, worms), seconds)
  }

  for index, stone in cave.rock.stones {
    if stone.row != row { continue }
    stones.draw(brush, stone, index, lights.light_at(F64(stone.x), z, worms), seconds)
  }
}

fn draw_glowworms(brush: Brush, cave: Cave, row: Row, draft: F64, seconds: F64) {
  for worm in cave.colony.worms {
    if worm.perch.row != row { continue }
    glow = lights.brightness(worm, seconds)
    threads.draw(brush, worm, cave.sweep(worm, cave.swing(worm, draft)), glow, seconds)
    lights.draw_body(brush, worm)
    lights.draw_light(brush, on_ceiling(worm.perch), scale_at(worm.perch.z()), glow)
  }
}
