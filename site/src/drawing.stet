// The figure that the keeper is drawing, which isn't part of the cave until it's finished.
import widgets/toasts
import ./captions
import ./game
import ./hand
import ./rules/atlas { Objection }
import ./rules/space { Spot }

// This is none unless a figure is being drawn.
pub var picks: List<Spot>? = none

// Why the keeper's last step was refused, if it was.
pub var objection: Objection? = none

pub live is_under_way = @picks is not none

pub fn begin() {
  if game.cave.atlas.is_full() { return toasts.show(captions.reason_for(:too_many_figures)) }
  @picks = List<Spot>()
  hand.empty()
  Window.focus("cave")
}

pub fn pick(perch: Spot) {
  longer = (@picks else return) + [perch]
  @objection = game.cave.atlas.objection_to(longer, game.cave.rock)

  // A double click shouldn't leave two picks to take back.
  if @objection is none and @picks?.last() != perch { @picks = longer }
}

pub fn take_back() {
  if edit @picks is some(picks) { _ = picks.pop() }
  @objection = none
}

pub fn finish(name: Str) {
  game.add_figure(name, @picks else return) catch refused {
    @objection = refused
    return
  }

  drop()
}

pub fn drop() {
  if @picks is none { return }
  @picks = none
  @objection = none

  // Otherwise a finger's last pick would count as its first tap on that perch.
  hand.empty()
}
