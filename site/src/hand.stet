// What the keeper is pointing at or holding, with the pointer or the keys.
import browser
import page
import ./captions
import ./drawing
import ./game
import ./moving
import ./outlook
import ./picture/perspective { Point }
import ./picture/sightlines
import ./rules/space { Spot, cave_width, lane_width, rows }

const middle_perch = Spot { lane: space.lanes / 2, row: rows / 3 }

// A mouse or a pen that goes more pixels than this from where it was pressed isn't clicking.
const longest_slip = 8.0

pub type Aim = nothing | perch(Spot) | stone(Size)

// A stone that's being dragged. `foot` is where it stood in the picture, and `grip` is where the
// pointer was on the screen, when it was picked up.
data Drag { index: Size, pointer: Int, foot: Point, grip: Point }

// The latest press of a mouse or a pen. A browser gives no click for a finger's swipe.
data Press { pointer: Int, start: Point, has_strayed: Bool = false }

pub var aim = Aim.nothing
var drag: Drag? = none
var press: Press? = none

pub live perch: Spot? = if @aim is :perch(spot) { spot } else { none }

// The perch that Enter would use. With none pointed at, a figure that's being moved is where the
// arrows left it.
pub live target: Spot? = if @perch is none { moving.stepped_to } else { @perch }

pub live caption = match @aim {
  _ if drawing.picks is some(picks) => captions.for_drawing(game.cave, picks, @perch)
  _ if moving.figure is some(figure) => captions.for_moving(game.cave, figure.name, @perch)
  :nothing if outlook.sight == :star_map =>
    captions.for_star_map(outlook.figures, game.figures.map(it => it.name))
  :nothing => captions.invitation
  :perch(spot) => captions.for_perch(game.cave, spot)
  :stone(index) => captions.for_stone(game.cave, index)
}

fn drawn_at(spot: Spot) -> Point {
  match outlook.sight {
    :cave => perspective.on_ceiling(spot)
    :star_map => perspective.on_chart(spot)
  }
}

fn foot_of_stone(index: Size) -> Point {
  stone = game.cave.rock.stones[index]
  perspective.on_water(F64(stone.x), space.middle_of(stone.row))
}

// Returns whether a formation can be seen at this pixel of the window, and if so, aims there.
fn aim_at_rock(pixel: Point) -> Bool {
  if outlook.sight != :cave { return false }
  picture = page.rect(".picture") else panic("the cave is always on the page")
  at = (pixel - Point { x: picture.x, y: picture.y }) * (perspective.width / picture.width)
  @aim = :perch(sightlines.perch_on_rock(game.cave, at) else return false)
  true
}

pub fn point_at_ceiling(event: PointerEvent) {
  if aim_at_rock(on_screen(event)) { return }
  at = Point { x: event.x, y: event.y } * (perspective.width / max(event.width, 1.0))
  marked = game.lit_perches + game.figures.flat_map(it => it.stars()) + (drawing.picks else [])
  found = perspective.perch_near(at, marked, spot => drawn_at(spot))
  @aim = if found is some(spot) { :perch(spot) } else { :nothing }
}

pub fn look_away() {
  if @drag is none { @aim = :nothing }
}

pub fn empty() {
  @drag = none
  @aim = :nothing
}

// This listens to the whole window, since a drag may leave the ceiling and come back.
pub fn follow_presses() {
  window.on_pointerdown(event => begin_press(event), capture: true)
  window.on_pointermove(event => follow_press(event), capture: true)
  window.on_pointerup(event => follow_press(event), capture: true)
}

fn begin_press(event: browser.PointerEvent) {
  if event.pointer_type != "touch" {
    @press = Press { pointer: event.pointer_id, start: place_of(event) }
  }
}

fn follow_press(event: browser.PointerEvent) {
  if edit @press is some(held) and held.pointer == event.pointer_id {
    // A slow page gets several moves as one event. Not every browser can say what they were.
    moves = event.get_coalesced_events() catch _ { [] }
    for move in moves + [event] {
      if place_of(move).distance_to(held.start) > longest_slip { held.has_strayed = true }
    }
  }
}

fn place_of(event: browser.PointerEvent) -> Point { Point { x: event.client_x, y: event.client_y } }

// A finger can't hover, so it takes one tap to read about a perch, and another to settle it.
pub fn click_ceiling(event: PointerEvent, is_finger: Bool) {
  before = copy @aim
  point_at_ceiling(event)
  if not is_finger and @press.take() is some(held) {
    if held.has_strayed { return }

    // A click that begins on rock counts there, even if it slips off.
    _ = aim_at_rock(held.start)
  }

  // Otherwise a double click that puts a figure down would go on to settle a larva there.
  if not is_finger and event.click_count > 1 { return }
  if drawing.is_under_way or not is_finger or @aim == before { use_perch(@perch else return) }
}

fn use_perch(spot: Spot) {
  if drawing.is_under_way {
    drawing.pick(spot)
  } else if moving.is_under_way {
    moving.put_down(spot)
  } else {
    game.settle(spot)
  }
}

pub fn press_on_ceiling(event: KeyEvent) {
  if event.key == "Enter" { use_perch(@target else return) }
  (right, up) = arrow_of(event) else return
  start = if moving.is_under_way { moving.stepped_to } else { @perch }

  // The back of the ceiling is lower in the picture.
  chosen = if start is some(from) { from.shifted(right, -up) else from } else { middle_perch }
  if moving.is_under_way { moving.step_to(chosen) }
  @aim = :perch(chosen)
  bring_into_view(drawn_at(chosen))
}

pub fn point_at_stone(index: Size) {
  if @drag is none { @aim = :stone(index) }
}

// A stone's handle is a box, so a formation can show in it, in front of the stone or beside it.
// Returns whether the pointer is on one.
pub fn point_through_handle(event: PointerEvent) -> Bool {
  @drag is none and aim_at_rock(on_screen(event))
}

pub fn pick_up(index: Size, event: PointerEvent) {
  if event.button != 0 or (@drag is some(held) and held.pointer != event.id) { return }
  @drag = Drag { index, pointer: event.id, foot: foot_of_stone(index), grip: on_screen(event) }
  @aim = :stone(index)
}

// The event has to be the whole picture's, since its width gives the scale.
pub fn carry(event: PointerEvent) {
  held = @drag else return
  if held.pointer != event.id { return }
  put_down(
    held.index,
    held.foot + (on_screen(event) - held.grip) * (perspective.width / event.width),
  )
}

pub fn let_go(event: PointerEvent) {
  if @drag?.pointer == event.id { @drag = none }
}

pub fn put_back() {
  if @drag.take() is some(held) { put_down(held.index, held.foot) }
}

fn on_screen(event: PointerEvent) -> Point { Point { x: event.client_x, y: event.client_y } }

fn put_down(index: Size, foot: Point) {
  (x, row) = perspective.stream_near(foot)
  game.move_stone(index, x, row)
}

pub fn press_on_stone(index: Size, event: KeyEvent) {
  (right, up) = arrow_of(event) else return
  stone = game.cave.rock.stones[index]
  x = (stone.x + right * lane_width).clamp(0, cave_width)
  game.move_stone(index, x, (stone.row + up).clamp(0, rows - 1))
  point_at_stone(index)
  bring_into_view(foot_of_stone(index))
}

// A narrow window shows only part of the picture. This scrolls until the point is in its middle
// half.
fn bring_into_view(at: Point) {
  (some(stage), some(picture)) =
    (page.rect(".stage"), page.rect(".picture")) else panic("the cave is always on the page")
  x = at.x * picture.width / perspective.width
  scrolled = (stage.x - picture.x).clamp(x - 0.75 * stage.width, x - 0.25 * stage.width)
  Window.scroll("sights-panel", scrolled.round().to_int_clamped(), 0)
}

// The step that an arrow key asks for, to the right and up.
fn arrow_of(event: KeyEvent) -> (Int, Int)? {
  // These are the browser's own shortcuts, such as Back.
  if event.alt or event.ctrl or event.meta { return none }
  step = match event.key {
    "ArrowLeft" => (-1, 0)
    "ArrowRight" => (1, 0)
    "ArrowUp" => (0, 1)
    "ArrowDown" => (0, -1)
    else => return none
  }

  event.prevent_default()
  step
}
