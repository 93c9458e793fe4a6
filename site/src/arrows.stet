// What the arrow keys and Enter do while the ceiling or a stone has the focus.
import ./errand
import ./game
import ./hand
import ./outlook
import ./picture/perspective
import ./rules/space { Spot, cave_width, lane_width, rows }
import ./viewport

const middle_perch = Spot { lane: space.lanes / 2, row: rows / 3 }

pub fn press_on_ceiling(event: KeyEvent) {
  if event.key == "Enter" { errand.use_perch(errand.target else return) }
  (right, up) = arrow_of(event) else return
  start = errand.arrows_start

  // The back of the ceiling is lower in the picture.
  chosen = if start is some(from) { from.shifted(right, -up) else from } else { middle_perch }
  errand.step_to(chosen)
  viewport.bring_into_view(outlook.drawn_at(chosen))
}

pub fn press_on_stone(index: Size, event: KeyEvent) {
  (right, up) = arrow_of(event) else return
  stone = game.cave.rock.stones[index]
  x = (stone.x + right * lane_width).clamp(0, cave_width)
  game.move_stone(index, x, (stone.row + up).clamp(0, rows - 1))
  hand.aim_at_stone(index)
  viewport.bring_into_view(perspective.foot_of(game.cave.rock.stones[index]))
}

// The step that an arrow key asks for, to the right and up.
fn arrow_of(event: KeyEvent) -> (Int, Int)? {
  // These are the browser's own shortcuts, such as Back.
  if event.alt or event.ctrl or event.meta { return none }
  step = match event.key {
    "ArrowLeft" => (-1, 0)
    "ArrowRight" => (1, 0)
    "ArrowUp" => (0, 1)
    "ArrowDown" => (0, -1)
    else => return none
  }

  event.prevent_default()
  step
}
