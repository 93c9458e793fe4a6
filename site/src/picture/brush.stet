// The canvas's pen, with the few strokes that the whole picture is made of.
import browser
import math { tau }
import ./grain
import ./perspective { Point }

pub type Pen = CanvasRenderingContext2D

pub table Tint | rgb: Str {
  glow         | "70 225 255"
  amber        | "255 190 110"
  green        | "90 255 150"
}

// It's many times quicker to stamp a picture of a halo than to fill a gradient for each light.
pub data Brush { pen: Pen, halos: List<HTMLCanvasElement>, grain: HTMLCanvasElement }

pub fn Brush.on(canvas: HTMLCanvasElement) -> Brush? {
  tile = try scratch_pen(grain.size, grain.size)
  grain.paint(tile)
  var halos = List<HTMLCanvasElement>()
  for tint in Tint.all { halos.push(try paint_halo(tint)) }
  Brush { pen: try canvas.get_context("2d"), halos, grain: tile.canvas }
}

// A brush for a layer of the picture, which has `resolution` pixels for each of the picture's
// units.
pub fn Brush.new_layer(self, resolution: F64) -> Brush? {
  pen = try scratch_pen(
    (perspective.width * resolution).to_int_clamped(),
    (perspective.height * resolution).to_int_clamped(),
  )

  pen.scale(resolution, resolution)
  Brush { ..self, pen }
}

fn scratch_pen(width: Int, height: Int) -> Pen? {
  canvas = document.create_element("canvas")
  canvas.width = width
  canvas.height = height
  canvas.get_context("2d")
}

fn paint_halo(tint: Tint) -> HTMLCanvasElement? {
  pen = try scratch_pen(128, 128)
  fade = pen.create_radial_gradient(64, 64, 0, 64, 64, 64)
  for step in 0..=10 {
    out = F64(step) / 10.0
    fade.add_color_stop(out, "rgb({tint.rgb} / {(1.0 - out).powi(3)})")
  }

  pen.fill_style = fade
  pen.fill_rect(0, 0, 128, 128)
  pen.canvas
}

// `stretch` is its height divided by its width.
pub fn Brush.halo(
  self,
  at: Point,
  radius: F64,
  strength: F64,
  tint: Tint = :glow,
  stretch: F64 = 1.0,
) {
  tall = radius * stretch
  @pen.global_alpha = strength.clamp(0.0, 1.0)
  @pen.draw_image(@halos[Int(tint)], at.x - radius, at.y - tall, 2.0 * radius, 2.0 * tall)
  @pen.global_alpha = 1
}

pub fn Brush.dot(self, at: Point, radius: F64, color: Str) {
  @pen.fill_style = color
  @pen.begin_path()
  @pen.arc(at.x, at.y, radius, 0, tau)
  @pen.fill()
}

// Starts a new path through the points.
pub fn Brush.trace(self, points: [Point]) {
  @pen.begin_path()
  for point in points { @pen.line_to(point.x, point.y) }
}

pub fn Brush.stroke(self, color: Str, width: F64) {
  @pen.stroke_style = color
  @pen.line_width = width
  @pen.stroke()
}

// The next text is in italics of this size, and centered on its point.
pub fn Brush.set_lettering(self, size: Int) {
  @pen.font =
    "italic {size}px 'Iowan Old Style', 'Palatino Linotype', Palatino, 'Liberation Serif', serif"
  @pen.text_baseline = :middle
  @pen.text_align = :center
}

// A gradient whose colors are evenly spaced.
pub fn Brush.gradient(self, from: Point, to: Point, colors: [Text]) -> CanvasGradient {
  gradient = @pen.create_linear_gradient(from.x, from.y, to.x, to.y)
  for i, color in colors {
    gradient.add_color_stop(F64(i) / F64(colors.size - 1), color)
  }

  gradient
}

pub fn Brush.downward(self, top: F64, bottom: F64, colors: [Text]) -> CanvasGradient {
  @gradient(Point { x: 0.0, y: top }, Point { x: 0.0, y: bottom }, colors)
}

// Gives the current path the pitted surface of limestone, enlarged this much each way.
pub fn Brush.roughen(self, across: F64, down: F64, strength: F64, origin: Point) {
  pattern = @pen.create_pattern(@grain, "repeat") else return
  @pen.save()
  @pen.translate(origin.x, origin.y)
  @pen.scale(across, down)
  @pen.global_composite_operation = :overlay
  @pen.global_alpha = strength
  @pen.fill_style = pattern
  @pen.fill()
  @pen.restore()
}

// Whatever `paint` draws is added to the picture, as light is.
pub fn Brush.shine(self, paint: fn()) {
  @pen.global_composite_operation = :lighter
  paint()
  @pen.global_composite_operation = :source_over
}

pub fn Brush.fill_all(self) { @pen.fill_rect(0, 0, perspective.width, perspective.height) }

pub fn Brush.lay(self, layer: Brush) {
  @pen.draw_image(layer.pen.canvas, 0, 0, perspective.width, perspective.height)
}

// Darkens the water below a shape that stands in it.
pub fn Brush.reflect(self, edge: [Point], waterline: F64) {
  @trace(edge.map(point => Point { ..point, y: waterline + 0.45 * (waterline - point.y) }))
  @pen.fill_style = @downward(waterline, waterline + 110.0, ["#02050c90", "#02050c00"])
  @pen.fill()
}

// A ring that lies flat on the water or the ceiling.
pub fn Brush.ring(self, at: Point, radius: F64, color: Str, stretch: F64 = 0.2) {
  @pen.begin_path()
  @pen.ellipse(at.x, at.y, radius, radius * stretch, 0, 0, tau)
  @stroke(color, 1.3)
}

// Rings spread on the water from the foot of whatever stands in it.
pub fn Brush.lap(self, foot: Point, radius: F64, seconds: F64) {
  for head_start in [0.0, 0.5] {
    spread = (seconds / 5.0 + head_start + foot.y).floor_mod(1.0)
    @ring(
      foot,
      radius * (0.85 + 0.7 * spread),
      "rgb(130 210 255 / {0.7 * spread * (1.0 - spread).powi(2)})",
    )
  }
}
