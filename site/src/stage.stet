// The canvas, which is painted again whenever anything in it changes.
import browser
import widgets/tabs
import widgets/toasts
import ./arrows
import ./clicks
import ./dragging
import ./errand
import ./game
import ./hand
import ./map_bar { MapBar }
import ./outlook
import ./picture/scene { Gaze, Painter }
import ./stone_handles { StoneHandles }

var painter: Painter? = none
var pixels_across = sharp_width()
var way_to_look = if Window.matches_media("(any-pointer: coarse)") { "Swipe" } else { "Scroll" }

live gaze = Gaze {
  upturn: outlook.upturn,
  constellations: outlook.constellations,
  figures: outlook.figures,
  picks: errand.picks,
  outline: errand.outline,
  marked: hand.perch,
  shows_currents: outlook.shows_currents,
  prospects: outlook.prospects,
}

// Enough pixels for the screen, but not so many that drawing is slow.
fn sharp_width() -> Int {
  (F64(Window.size().0) * window.device_pixel_ratio).to_int_clamped(1600, 2400)
}

task follow_window {
  loop {
    await Window.wait_for(["resize"])
    @pixels_across = sharp_width()
  }
}

task paint {
  restart on game.cave, game.motion, @gaze, @pixels_across

  await next_draw()
  if @painter is none { @painter = Painter.on(document.element("canvas#cave")) }
  @painter?.draw(game.cave, game.motion, @gaze)
}

fn save_picture() {
  name = "glowworm-ceiling-night-{game.cave.night()}.png"
  map = @painter?.print_map(game.cave)
  if map is some(canvas) and await canvas.blob("image/png") is some(picture) {
    Files.download(File([picture], name, type: "image/png"))
  } else {
    toasts.show("This browser couldn't make a picture of the map.", kind: :error)
  }
}

pub view Stage() {
  <div class="frame">
    <Scroller/>
    if outlook.sight == :star_map {
      <MapBar on.save={await save_picture()}>
        <MapLegend/>
      </MapBar>
    }
  </div>
}

view Scroller() {
  <tabs.Panel id="sights" class="stage">
    <div
      class="picture"
      on.pointermove={dragging.carry(event)}
      on.pointerup={dragging.let_go(event)}
      on.pointercancel={dragging.let_go(event)}
    >
      <Canvas/>
      if outlook.sight == :cave { <StoneHandles/> }
      if outlook.shows_currents {
        <Legend/>
      } else if outlook.sight == :cave {
        <p class="legend">
          if game.is_paused { <span>"Paused"</span> }
          <span class="swipe">"{@way_to_look} to look along the cave →"</span>
        </p>
      }
    </div>
  </tabs.Panel>
}

view Canvas() {
  // Not every browser's click says whether it came from a finger.
  var is_finger = false
  live use_of_enter = errand.current.use_of_enter()

  <div
    role="presentation"
    class.aiming={hand.perch is not none}
    on.mount={clicks.follow_presses()}
    on.pointermove={if not event.touch { clicks.hover(event) }}
    on.pointerleave={if not event.touch { hand.look_away() }}
    on.pointerup={@is_finger = event.touch}
    on.click={if @is_finger { clicks.tap(event) } else { clicks.click(event) }}
  >
    <canvas
      id="cave"
      width={@pixels_across}
      height={@pixels_across / 2}
      tabindex="0"
      role="application"
      aria-label="The ceiling. The arrow keys choose a perch, and Enter {@use_of_enter} there."
      aria-describedby="caption"
      on.blur={hand.look_away()}
      on.keydown={arrows.press_on_ceiling(event)}
    ></canvas>
  </div>
}

view Legend() {
  <ul class="legend">
    <li class="draft">"Draft"</li>
    <li class="shelter">"Shelter"</li>
    <li class="pool">"Midge pools"</li>
  </ul>
}

view MapLegend() {
  if outlook.wants_currents {
    <ul class="legend"><li class="shelter">"Shelter"</li><li class="pool">"Midges"</li></ul>
  }
  <p class="legend swipe">"{@way_to_look} to look along the map →"</p>
}
