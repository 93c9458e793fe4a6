// The stone that the keeper is dragging. It moves as it's carried, so letting go leaves it there.
import ./game
import ./hand
import ./picture/perspective { Point }
import ./viewport

// `foot` is where the stone stood in the picture when `grip` picked it up.
data Drag { index: Size, foot: Point, grip: PointerEvent }

var drag: Drag? = none

pub live is_under_way = @drag is not none

pub fn pick_up(index: Size, event: PointerEvent) {
  if event.button != 0 or (@drag is some(held) and held.grip.id != event.id) { return }
  @drag = Drag { index, foot: perspective.foot_of(game.cave.rock.stones[index]), grip: event }
  hand.hold_stone(index)
}

pub fn carry(event: PointerEvent) {
  held = @drag else return
  if held.grip.id != event.id { return }
  stand_near(held.index, held.foot + viewport.travel(held.grip, event))
}

pub fn let_go(event: PointerEvent) {
  if @drag?.grip.id == event.id { end() }
}

pub fn put_back() {
  if @drag.take() is some(held) { stand_near(held.index, held.foot) }
}

pub fn end() { @drag = none }

fn stand_near(index: Size, foot: Point) {
  (x, row) = perspective.stream_near(foot)
  game.move_stone(index, x, row)
}
