// The canvas, which is painted again whenever anything in it changes.
import browser
import ./game
import ./picture/scene { Painter }

var painter: Painter? = none
var pixels_across = sharp_width()

// Enough pixels for the screen, but not so many that drawing is slow.
fn sharp_width() -> Int {
  (F64(Window.size().0) * window.device_pixel_ratio).to_int_clamped(1600, 2400)
}

task follow_window {
  loop {
    await Window.wait_for(["resize"])
    @pixels_across = sharp_width()
  }
}

task paint {
  restart on game.cave, game.motion, @pixels_across

  await next_draw()
  if @painter is none { @painter = Painter.on(document.element("canvas#cave")) }
  @painter?.draw(game.cave, game.motion)
}

pub view Stage() {
  <div class="stage">
    <div class="picture">
      <canvas
        id="cave"
        width={@pixels_across}
        height={@pixels_across / 2}
        role="img"
        aria-label="The cave"
      ></canvas>
    </div>
  </div>
}
