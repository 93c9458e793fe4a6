// The walls and the ceiling. They're painted once, as if by daylight, and each frame shows only as
// much of that as the glowworms light up.
import browser
import ../rules/glowworm { Glowworm }
import ../rules/space { cave_depth, cave_width }
import ./brush { Brush }
import ./lights
import ./noise { mix, ragged, scatter }
import ./perspective { Point, height, on_ceiling, on_water, project, recession, scale_at, width }

const ledge_spacing = 260

pub type Vault { rock: Brush, light: Brush }

pub fn Vault.painted(brush: Brush) -> Vault? {
  rock = try brush.new_layer(1.0)
  paint_back_wall(rock)
  paint_stream_bed(rock)
  for z in reverse -ledge_spacing..cave_depth + 3 * ledge_spacing by ledge_spacing {
    paint_ledge(rock, z)
  }

  Vault { rock, light: try brush.new_layer(0.07) }
}

pub fn Vault.draw(self, brush: Brush, worms: [Glowworm]) {
  @gather_light(worms)
  brush.lay(@rock)
  brush.pen.global_composite_operation = :multiply
  brush.lay(@light)
  brush.pen.global_composite_operation = :source_over
}

fn Vault.gather_light(self, worms: [Glowworm]) {
  // A little moonlight comes in from the mouth, on the left.
  moonlight: List<Text> = ["#333f66", "#1f2a48", "#1a2540", "#18223c", "#10162a"]
  @light.pen.fill_style =
    @light.gradient(Point { x: 0.0, y: 0.0 }, Point { x: width, y: 0.0 }, moonlight)
  @light.fill_all()
  @light.shine(() => {
    for worm in worms {
      (at, near) = (on_ceiling(worm.perch), scale_at(worm.perch.z()))
      glow = F64(worm.glow()) / 1000.0
      @light.halo(at, 230.0 * near, 0.24 * glow, stretch: 0.7)
    }

    // The wall and the water are too far off to show each light, so a few wide halos do for all.
    for x in 300..cave_width by 600 {
      level = lights.light_at(F64(x), 1200.0, worms)
      @light.halo(project(F64(x), 1400.0, 1200.0), 400.0, 0.5 * level)
    }
  })
}

// The back wall is hung with curtains of flowstone.
fn paint_back_wall(brush: Brush) {
  brush.pen.begin_path()
  brush.pen.rect(0, 0, width, height)
  brush.pen.fill_style = brush.downward(330.0, 610.0, ["#0c0f14", "#3c4450", "#59626c"])
  brush.pen.fill()
  brush.roughen(1.1, 7.0, 1.0, Point { x: 0.0, y: 0.0 })
  brush.roughen(3.7, 4.3, 0.7, Point { x: 90.0, y: 0.0 })
}

fn paint_stream_bed(brush: Brush) {
  shore = on_water(0.0, F64(cave_depth)).y
  for bank in 0..2 {
    rise = 46.0 - 26.0 * F64(bank)
    crest = List.filled_by(201, i => Point {
      x: F64(i) * 8.0,
      y: shore - rise * (1.0 + ragged(F64(i) / 13.0, bank)),
    })

    brush.trace(crest + [Point { x: width, y: shore }, Point { x: 0.0, y: shore }])
    brush.pen.fill_style = brush.downward(shore - 1.6 * rise, shore, ["#8a939b", "#20252c"])
    brush.pen.fill()
    brush.roughen(1.2, 0.7, 1.0, Point { x: rise, y: rise })
  }

  brush.pen.fill_style = brush.downward(shore, height, ["#1a2c3c", "#3d6c8c", "#3a6488", "#26405e"])
  brush.pen.fill_rect(0, shore, width, height)
}

// The ceiling steps down in ledges toward the back, and each one shades those behind it.
fn paint_ledge(brush: Brush, z: Int) {
  near = scale_at(F64(z))
  lip = List.filled_by(480, i => {
    x = F64(i) * 16.0 - 1440.0
    lumps = 20.0 * ragged(x / 420.0, z)
    teeth = 26.0 * scatter(i, z).powi(9) * max(ragged(x / 500.0, z + 1) + 0.3, 0.0)
    project(x, 0.0, F64(z)) + Point { x: 0.0, y: (lumps + teeth) * near }
  })

  brush.trace(lip + [Point { x: 2.0 * width, y: -99.0 }, Point { x: -width, y: -99.0 }])
  brush.pen.save()
  brush.pen.shadow_color = "rgb(0 0 0 / 0.62)"
  brush.pen.shadow_blur = 20.0 * near
  brush.pen.shadow_offset_y = 9.0 * near
  brush.pen.fill_style = "hsl(215 12% {mix(52.0, 38.0, recession(F64(z)))}%)"
  brush.pen.fill()
  brush.pen.restore()
  brush.roughen(2.1 * near, 1.1 * near, 1.0, Point { x: 999.0 * scatter(z, 7), y: 0.0 })
}
