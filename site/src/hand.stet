// What the keeper is pointing at or holding, with the pointer or the keys.
import ./captions
import ./drawing
import ./game
import ./moving
import ./outlook
import ./picture/perspective { Point }
import ./rules/space { Spot, cave_width, lane_width, rows }
import ./viewport

const middle_perch = Spot { lane: space.lanes / 2, row: rows / 3 }

pub type Aim = nothing | perch(Spot) | stone(Size)

// A stone that's being dragged. `foot` is where it stood when `grip` picked it up.
data Drag { index: Size, foot: Point, grip: PointerEvent }

pub var aim = Aim.nothing
var drag: Drag? = none

pub live is_holding_stone = @drag is not none

pub live perch: Spot? = if @aim is :perch(spot) { spot } else { none }

// The perch that Enter would use. With none pointed at, a figure that's being moved is where the
// arrows left it.
pub live target: Spot? = if @perch is none { moving.stepped_to } else { @perch }

pub live caption = match @aim {
  _ if drawing.picks is some(picks) => captions.for_drawing(game.cave, picks, @perch)
  _ if moving.figure is some(figure) => captions.for_moving(game.cave, figure.name, @perch)
  :nothing if outlook.sight == :star_map =>
    captions.for_star_map(outlook.figures, game.figures.map(it => it.name))
  :nothing => captions.invitation
  :perch(spot) => captions.for_perch(game.cave, spot)
  :stone(index) => captions.for_stone(game.cave, index)
}

fn foot_of_stone(index: Size) -> Point {
  stone = game.cave.rock.stones[index]
  perspective.on_water(F64(stone.x), space.middle_of(stone.row))
}

pub fn aim_at(perch: Spot?) {
  @aim = if perch is some(spot) { :perch(spot) } else { :nothing }
}

pub fn look_away() {
  if @drag is none { @aim = :nothing }
}

pub fn empty() {
  @drag = none
  @aim = :nothing
}

pub fn use_perch(spot: Spot) {
  if drawing.is_under_way {
    drawing.pick(spot)
  } else if moving.is_under_way {
    moving.put_down(spot)
  } else {
    game.settle(spot)
  }
}

pub fn press_on_ceiling(event: KeyEvent) {
  if event.key == "Enter" { use_perch(@target else return) }
  (right, up) = arrow_of(event) else return
  start = if moving.is_under_way { moving.stepped_to } else { @perch }

  // The back of the ceiling is lower in the picture.
  chosen = if start is some(from) { from.shifted(right, -up) else from } else { middle_perch }
  if moving.is_under_way { moving.step_to(chosen) }
  @aim = :perch(chosen)
  viewport.bring_into_view(outlook.drawn_at(chosen))
}

pub fn point_at_stone(index: Size) {
  if @drag is none { @aim = :stone(index) }
}

pub fn pick_up(index: Size, event: PointerEvent) {
  if event.button != 0 or (@drag is some(held) and held.grip.id != event.id) { return }
  @drag = Drag { index, foot: foot_of_stone(index), grip: event }
  @aim = :stone(index)
}

pub fn carry(event: PointerEvent) {
  held = @drag else return
  if held.grip.id != event.id { return }
  put_down(held.index, held.foot + viewport.travel(held.grip, event))
}

pub fn let_go(event: PointerEvent) {
  if @drag?.grip.id == event.id { @drag = none }
}

pub fn put_back() {
  if @drag.take() is some(held) { put_down(held.index, held.foot) }
}

fn put_down(index: Size, foot: Point) {
  (x, row) = perspective.stream_near(foot)
  game.move_stone(index, x, row)
}

pub fn press_on_stone(index: Size, event: KeyEvent) {
  (right, up) = arrow_of(event) else return
  stone = game.cave.rock.stones[index]
  x = (stone.x + right * lane_width).clamp(0, cave_width)
  game.move_stone(index, x, (stone.row + up).clamp(0, rows - 1))
  point_at_stone(index)
  viewport.bring_into_view(foot_of_stone(index))
}

// The step that an arrow key asks for, to the right and up.
fn arrow_of(event: KeyEvent) -> (Int, Int)? {
  // These are the browser's own shortcuts, such as Back.
  if event.alt or event.ctrl or event.meta { return none }
  step = match event.key {
    "ArrowLeft" => (-1, 0)
    "ArrowRight" => (1, 0)
    "ArrowUp" => (0, 1)
    "ArrowDown" => (0, -1)
    else => return none
  }

  event.prevent_default()
  step
}
