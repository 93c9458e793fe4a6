// The figure that the keeper is moving, which stays in its old place until it's put down.
import ./game
import ./hand
import ./outlook
import ./picture/guides { Outline }
import ./rules/atlas { Figure, Objection }
import ./rules/space { Spot }

// This is none unless a figure is being moved.
var name: Text? = none

// Where the arrow keys have taken its first star, whatever the pointer has done meanwhile.
pub var stepped_to: Spot? = none

// Why it couldn't be put down, if the keeper has tried.
pub var objection: Objection? = none

pub live figure: Figure? = game.figures.first_where(it => it.name == @name)
pub live is_under_way = @name is not none

pub live outline: Outline? = match (@figure, hand.target) {
  (some(figure), some(perch)) => Outline { figure, perch }
  else => none
}

pub fn begin(chosen: Text) {
  @name = chosen
  @stepped_to = @figure?.picks[0]
  outlook.read(none)
  Window.focus("cave")
}

pub fn step_to(perch: Spot) { @stepped_to = perch }

pub fn put_down(perch: Spot) {
  game.move_figure(@name else return, perch) catch refused {
    @objection = refused
    return
  }

  drop()
}

pub fn drop() {
  if @name is none { return }
  @name = none
  @stepped_to = none
  @objection = none

  // Otherwise the next tap or Enter would settle a larva where the keeper was choosing.
  hand.empty()
}
