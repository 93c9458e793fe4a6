// Which perch the keeper means by a point of the picture. These only answer, and change nothing.
import ./errand
import ./game
import ./outlook
import ./picture/perspective { Point }
import ./picture/sightlines
import ./rules/space { Spot }

// This is none unless a formation can be seen there. The star map has none in the way.
pub fn perch_on_rock(at: Point) -> Spot? {
  if outlook.sight == :cave { sightlines.perch_on_rock(game.cave, at) } else { none }
}

pub fn perch_at(at: Point) -> Spot? { perch_on_rock(at) else perch_near(at) }

fn perch_near(at: Point) -> Spot? {
  marked = game.lit_perches + game.figures.flat_map(it => it.stars()) + errand.picks
  perspective.perch_near(at, marked, spot => outlook.drawn_at(spot))
}
