// What a click or Enter on the ceiling is for. There's one errand at a time, so a figure can't be
// drawn while another is being moved, and a refusal goes when its errand does.
import widgets/toasts
import ./captions { Caption }
import ./game
import ./hand
import ./outlook
import ./picture/guides { Outline }
import ./rules/atlas { Figure, Objection }
import ./rules/space { Spot }

// A drawing isn't part of the cave until it's finished. `objection` is why the keeper's last step
// was refused, if it was.
pub data Drawing { picks: List<Spot> = [], objection: Objection? = none }

// A figure stays in its old place until it's put down. `stepped_to` is where the arrows have taken
// its first star, whatever the pointer has done meanwhile.
pub data Move { name: Text, stepped_to: Spot, objection: Objection? = none }

pub type Errand = settling | drawing(Drawing) | moving(Move)

pub var current = Errand.settling

pub live picks: List<Spot> = if @current is :drawing(drawing) { drawing.picks } else { [] }
live stepped_to: Spot? = if @current is :moving(move) { move.stepped_to } else { none }

// The perch that Enter would use. With none aimed at, a move is where the arrows left it.
pub live target: Spot? = if hand.perch is none { @stepped_to } else { hand.perch }

// The perch that the next arrow steps from.
pub live arrows_start: Spot? = if @stepped_to is none { hand.perch } else { @stepped_to }

pub live outline: Outline? = match (@current, @target) {
  (:moving(move), some(perch)) => figure_called(move.name).map(figure => Outline { figure, perch })
  else => none
}

pub live caption: Caption = match @current {
  :settling => hand.caption
  :drawing(drawing) => captions.for_drawing(game.cave, drawing.picks, hand.perch)
  :moving(move) => captions.for_moving(game.cave, move.name, hand.perch)
}

pub table Errand.use_of_enter(self) -> Str {
  :settling   => "settles a larva"
  :drawing(_) => "picks a star"
  :moving(_)  => "puts the figure down"
}

// A pick can be taken back, so a finger needn't read about the perch first.
pub fn Errand.takes_first_tap(self) -> Bool { self is :drawing(_) }

pub fn use_perch(perch: Spot) {
  match @current {
    :settling => game.settle(perch)
    :drawing(drawing) => pick(drawing, perch)
    :moving(move) => put_down(move, perch)
  }
}

// Goes back to settling.
pub fn drop() {
  if @current is :settling { return }
  @current = :settling

  // Otherwise the next tap or Enter would settle a larva where the keeper was picking or choosing.
  hand.empty()
}

pub fn begin_drawing() {
  if game.cave.atlas.is_full() { return toasts.show(captions.reason_for(:too_many_figures)) }
  @current = :drawing(Drawing {})
  hand.empty()
  Window.focus("cave")
}

fn pick(take drawing: Drawing, perch: Spot) {
  drawing.objection = game.cave.atlas.objection_to(drawing.picks + [perch], game.cave.rock)

  // A double click shouldn't leave two picks to take back.
  if drawing.objection is none and drawing.picks.last() != perch { drawing.picks.push(perch) }
  @current = :drawing(drawing)
}

pub fn take_back() {
  if edit @current is :drawing(drawing) {
    _ = drawing.picks.pop()
    drawing.objection = none
  }
}

pub fn finish_drawing(name: Str) {
  :drawing(drawing) = @current else return
  game.add_figure(name, drawing.picks) catch objection {
    @current = :drawing(Drawing { ..drawing, objection })
    return
  }

  drop()
}

fn figure_called(name: Str) -> Figure? { game.figures.first_where(it => it.name == name) }

pub fn begin_move(name: Text) {
  figure = figure_called(name) else return
  @current = :moving(Move { name, stepped_to: figure.picks[0] })
  outlook.read(none)
  Window.focus("cave")
}

// An arrow has chosen this perch.
pub fn step_to(perch: Spot) {
  if edit @current is :moving(move) { move.stepped_to = perch }
  hand.aim_at(perch)
}

fn put_down(move: Move, perch: Spot) {
  game.move_figure(move.name, perch) catch objection {
    @current = :moving(Move { ..move, objection })
    return
  }

  drop()
}

pub fn drop_move() {
  if @current is :moving(_) { drop() }
}
