// Puts the picture together, from the back of the cave to the front.
import browser
import ../rules/cave { Cave }
import ../rules/space { Row, rows }
import ../rules/weather
import ./brush { Brush }
import ./formations
import ./lights
import ./noise { mix }
import ./perspective { on_ceiling, scale_at }
import ./stones
import ./threads
import ./vault { Vault }

pub type Painter { brush: Brush, vault: Vault }

pub fn Painter.on(canvas: HTMLCanvasElement) -> Painter? {
  brush = try Brush.on(canvas)
  Painter { vault: try Vault.painted(brush), brush }
}

// `between_ticks` is how far the clock has got, from 0 to 1, toward the cave's next tick.
pub fn Painter.draw(self, cave: Cave, seconds: F64, between_ticks: F64) {
  resolution = F64(@brush.pen.canvas.width) / perspective.width
  @brush.pen.set_transform(resolution, 0, 0, resolution, 0, 0)
  @brush.pen.line_cap = :round
  @vault.draw(@brush, cave.colony.worms)
  draft = mix(cave.draft(), weather.draft_at(cave.seed, cave.ticks + 1), between_ticks)
  for row in reverse 0..rows {
    draw_rock(@brush, cave, row)
    @brush.shine(() => draw_glowworms(@brush, cave, row, draft, seconds))
  }
}

fn draw_rock(brush: Brush, cave: Cave, row: Row) {
  z = space.middle_of(row)
  for formation in cave.rock.formations {
    if formation.row != row { continue }
    formations.draw(brush, formation, lights.light_at(formation.spot().x(), z, cave.colony.worms))
  }

  for index, stone in cave.rock.stones {
    if stone.row != row { continue }
    stones.draw(brush, stone, index, lights.light_at(F64(stone.x), z, cave.colony.worms))
  }
}

fn draw_glowworms(brush: Brush, cave: Cave, row: Row, draft: F64, seconds: F64) {
  for worm in cave.colony.worms {
    if worm.perch.row != row { continue }
    glow = lights.brightness(worm, seconds)
    threads.draw(brush, worm, cave.sweep(worm, cave.swing(worm, draft)), glow, seconds)
    lights.draw_body(brush, worm)
    lights.draw_light(brush, on_ceiling(worm.perch), scale_at(worm.perch.z()), glow)
  }
}
