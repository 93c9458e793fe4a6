// An unseen button over each stone, so that a pointer, a finger or the keys can all move it.
import ./arrows
import ./dragging
import ./game
import ./hand
import ./picture/perspective { height, project, width }
import ./pointing
import ./rules/rock { Stone }
import ./rules/space { Spot, middle_of, rows }
import ./viewport

pub view StoneHandles() {
  for index, stone in game.cave.rock.stones key index { <Handle index={index} stone={stone}/> }
}

view Handle(index: Size, stone: Stone) {
  live block = stone.block()
  live top_left = project(F64(@block.left), F64(@block.top), middle_of(stone.row))
  live bottom_right = project(F64(@block.right), F64(@block.bottom), middle_of(stone.row))

  <button
    aria-label="Stone {index + 1}, a {stone.shape.name}"
    aria-describedby="caption"
    style.left="{100.0 * @top_left.x / width}%"
    style.top="{100.0 * @top_left.y / height}%"
    style.width="{100.0 * (@bottom_right.x - @top_left.x) / width}%"
    style.height="{100.0 * (@bottom_right.y - @top_left.y) / height}%"
    style.z-index="{rows - stone.row}"
    class.on-rock={hand.perch is not none}
    on.pointermove={hover(index, event)}
    on.pointerdown={press(index, event)}
    on.mousedown={keep_focus_off(event)}
    on.pointerleave={hand.look_away()}
    on.focus={hand.aim_at_stone(index)}
    on.blur={hand.look_away()}
    on.keydown={arrows.press_on_stone(index, event)}
  ></button>
}

// A handle is a box, so a formation can show in it, in front of the stone or beside it. That
// answers in the stone's place, unless a stone is being dragged.
fn perch_on_rock(event: PointerEvent) -> Spot? {
  if dragging.is_under_way { none } else { pointing.perch_on_rock(viewport.point_under(event)) }
}

fn hover(index: Size, event: PointerEvent) {
  if perch_on_rock(event) is some(perch) { hand.aim_at(perch) } else { hand.aim_at_stone(index) }
}

fn press(index: Size, event: PointerEvent) {
  if perch_on_rock(event) is some(perch) {
    hand.aim_at(perch)
  } else {
    dragging.pick_up(index, event)
  }
}

// After a press on rock, the stone mustn't take the focus, and with it the caption. A finger has
// left the handle by now, so the rock has to be aimed at again.
fn keep_focus_off(event: PointerEvent) {
  hand.aim_at(perch_on_rock(event) else return)
  event.prevent_default()
}
