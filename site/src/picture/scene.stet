// Puts the picture together, from the back of the cave to the front.
import browser
import ../rules/cave { Cave }
import ../rules/space { Row, rows }
import ./brush { Brush }
import ./lights
import ./perspective { on_ceiling, scale_at }
import ./vault { Vault }

pub type Painter { brush: Brush, vault: Vault }

pub fn Painter.on(canvas: HTMLCanvasElement) -> Painter? {
  brush = try Brush.on(canvas)
  Painter { vault: try Vault.painted(brush), brush }
}

pub fn Painter.draw(self, cave: Cave, seconds: F64) {
  resolution = F64(@brush.pen.canvas.width) / perspective.width
  @brush.pen.set_transform(resolution, 0, 0, resolution, 0, 0)
  @brush.pen.line_cap = :round
  @vault.draw(@brush, cave.colony.worms)
  for row in reverse 0..rows { draw_row(@brush, cave, row, seconds) }
}

fn draw_row(brush: Brush, cave: Cave, row: Row, seconds: F64) {
  near = scale_at(space.middle_of(row))
  brush.shine(() => {
    for worm in cave.colony.worms {
      if worm.perch.row != row { continue }
      lights.draw_light(brush, on_ceiling(worm.perch), near, lights.brightness(worm, seconds))
    }
  })
}
