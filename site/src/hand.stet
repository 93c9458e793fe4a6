// What the keeper is aiming at, which the caption describes. clicks.stet, arrows.stet,
// dragging.stet and stone_handles.stet turn the pointer's and the keys' events into that.
import ./captions
import ./dragging
import ./drawing
import ./game
import ./moving
import ./outlook
import ./rules/space { Spot }

pub type Aim = nothing | perch(Spot) | stone(Size)

pub var aim = Aim.nothing

pub live perch: Spot? = if @aim is :perch(spot) { spot } else { none }

// The perch that Enter would use. With none pointed at, a figure that's being moved is where the
// arrows left it.
pub live target: Spot? = if @perch is none { moving.stepped_to } else { @perch }

pub live caption = match @aim {
  _ if drawing.picks is some(picks) => captions.for_drawing(game.cave, picks, @perch)
  _ if moving.figure is some(figure) => captions.for_moving(game.cave, figure.name, @perch)
  :nothing if outlook.sight == :star_map =>
    captions.for_star_map(outlook.figures, game.figures.map(it => it.name))
  :nothing => captions.invitation
  :perch(spot) => captions.for_perch(game.cave, spot)
  :stone(index) => captions.for_stone(game.cave, index)
}

pub fn aim_at(perch: Spot?) {
  @aim = if perch is some(spot) { :perch(spot) } else { :nothing }
}

pub fn hold_stone(index: Size) { @aim = :stone(index) }

// A stone that's being dragged doesn't lose the aim to another, or when the pointer outruns it.
pub fn aim_at_stone(index: Size) {
  if not dragging.is_under_way { @aim = :stone(index) }
}

pub fn look_away() {
  if not dragging.is_under_way { @aim = :nothing }
}

pub fn empty() {
  dragging.end()
  @aim = :nothing
}

pub fn use_perch(spot: Spot) {
  if drawing.is_under_way {
    drawing.pick(spot)
  } else if moving.is_under_way {
    moving.put_down(spot)
  } else {
    game.settle(spot)
  }
}
