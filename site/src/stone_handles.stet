// An unseen button over each stone, so that a pointer, a finger or the keys can all move it.
import ./game
import ./hand
import ./picture/perspective { height, project, width }
import ./rules/rock { Stone }
import ./rules/space { middle_of, rows }

pub view StoneHandles() {
  for index, stone in game.cave.rock.stones key index { <Handle index={index} stone={stone}/> }
}

view Handle(index: Size, stone: Stone) {
  live block = stone.block()
  live top_left = project(F64(@block.left), F64(@block.top), middle_of(stone.row))
  live bottom_right = project(F64(@block.right), F64(@block.bottom), middle_of(stone.row))

  <button
    aria-label="Stone {index + 1}, a {stone.shape.name}"
    aria-describedby="caption"
    style.left="{100.0 * @top_left.x / width}%"
    style.top="{100.0 * @top_left.y / height}%"
    style.width="{100.0 * (@bottom_right.x - @top_left.x) / width}%"
    style.height="{100.0 * (@bottom_right.y - @top_left.y) / height}%"
    style.z-index="{rows - stone.row}"
    class.on-rock={hand.perch is not none}
    on.pointerdown={if not hand.point_through_handle(event) { hand.pick_up(index, event) }}
    on.pointermove={if not hand.point_through_handle(event) { hand.point_at_stone(index) }}
    // Otherwise the stone would take the focus, and with it the caption.
    on.mousedown={if hand.point_through_handle(event) { event.prevent_default() }}
    on.pointerleave={hand.look_away()}
    on.focus={hand.point_at_stone(index)}
    on.blur={hand.look_away()}
    on.keydown={hand.press_on_stone(index, event)}
  ></button>
}
