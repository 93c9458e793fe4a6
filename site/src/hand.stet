// What the keeper is aiming at, which the caption describes. clicks.stet, arrows.stet,
// dragging.stet and stone_handles.stet turn the pointer's and the keys' events into that.
import ./captions
import ./dragging
import ./game
import ./outlook
import ./rules/space { Spot }

pub type Aim = nothing | perch(Spot) | stone(Size)

pub var aim = Aim.nothing

pub live perch: Spot? = if @aim is :perch(spot) { spot } else { none }

// A drawing or a move has a caption of its own, in errand.stet.
pub live caption = match @aim {
  :nothing if outlook.sight == :star_map =>
    captions.for_star_map(outlook.constellations, game.figures.map(it => it.name))
  :nothing => captions.invitation
  :perch(spot) => captions.for_perch(game.cave, spot)
  :stone(index) => captions.for_stone(game.cave, index)
}

pub fn aim_at(perch: Spot?) {
  @aim = if perch is some(spot) { :perch(spot) } else { :nothing }
}

pub fn hold_stone(index: Size) { @aim = :stone(index) }

// A stone that's being dragged doesn't lose the aim to another, or when the pointer outruns it.
pub fn aim_at_stone(index: Size) {
  if not dragging.is_under_way { @aim = :stone(index) }
}

pub fn look_away() {
  if not dragging.is_under_way { @aim = :nothing }
}

pub fn empty() {
  dragging.end()
  @aim = :nothing
}
