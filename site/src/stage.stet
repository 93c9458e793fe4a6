// The canvas, and the loop that keeps it moving.
import browser
import ./game
import ./picture/scene { Painter }

// A hidden tab gets no frames, so a longer gap than this is taken to be a pause.
const longest_frame_ms = 250.0

var pixels_across = sharp_width()

// Enough pixels for the screen, but not so many that drawing is slow.
fn sharp_width() -> Int {
  (F64(Window.size().0) * window.device_pixel_ratio).to_int_clamped(1600, 2400)
}

task follow_window {
  loop {
    await Window.wait_for(["resize"])
    @pixels_across = sharp_width()
  }
}

fn animate(canvas: HTMLCanvasElement) {
  painter = Painter.on(canvas)
  var last_frame = await Window.next_frame()
  loop {
    painter?.draw(game.cave, game.motion)
    now = await Window.next_frame()
    game.pass_time(min(now - last_frame, longest_frame_ms) / 1000.0)
    last_frame = now
  }
}

pub view Stage() {
  <div class="stage">
    <canvas
      width={@pixels_across}
      height={@pixels_across / 2}
      role="img"
      aria-label="The cave"
      on.mount={await animate(element)}
    ></canvas>
  </div>
}
