// What the keeper is pointing at, with the pointer or the keys.
import ./captions
import ./game
import ./picture/perspective { Point }
import ./rules/space { Spot }

const middle_perch = Spot { lane: space.lanes / 2, row: space.rows / 3 }

pub type Aim = nothing | perch(Spot)

pub var aim = Aim.nothing

pub live perch: Spot? = if @aim is :perch(spot) { spot } else { none }

pub live caption = match @aim {
  :nothing => captions.invitation
  :perch(spot) => captions.for_perch(game.cave, spot)
}

pub fn point_at_ceiling(event: PointerEvent) {
  at = Point { x: event.x, y: event.y } * (perspective.width / max(event.width, 1.0))
  lit = game.cave.colony.worms.map(worm => worm.perch)
  @aim = if perspective.perch_near(at, lit) is some(perch) { :perch(perch) } else { :nothing }
}

pub fn look_away() { @aim = :nothing }

pub fn settle() {
  if @aim is :perch(perch) { game.settle(perch) }
}

pub fn press_on_ceiling(event: KeyEvent) {
  if event.key == "Enter" { settle() }
  (right, up) = arrow_of(event) else return

  // The back of the ceiling is lower in the picture.
  @aim =
    :perch(if @aim is :perch(perch) { perch.shifted(right, -up) else perch } else { middle_perch })
}

// The step that an arrow key asks for, to the right and up.
fn arrow_of(event: KeyEvent) -> (Int, Int)? {
  step = match event.key {
    "ArrowLeft" => (-1, 0)
    "ArrowRight" => (1, 0)
    "ArrowUp" => (0, 1)
    "ArrowDown" => (0, -1)
    else => return none
  }

  event.prevent_default()
  step
}
