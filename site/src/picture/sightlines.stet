// What can be seen at a point of the cave's picture. This follows the order that scene.stet paints
// in: from the back, each row's formations, stones and lights, and then every gap's ring.
import ../rules/cave { Cave }
import ../rules/rock { Formation, Rock }
import ../rules/space { Spot }
import ./formations
import ./charted_figures
import ./perspective { Point, on_ceiling, scale_at }
import ./stones

// The nearest formation that's there, unless a stone hides it.
fn formation_at(rock: Rock, at: Point) -> Formation? {
  nearest = try rock.formations.filter(it => formations.covers(it, at)).min_by(it => it.row)
  for index, stone in rock.stones {
    if stone.row <= nearest.row and stones.covers(stone, index, at) { return none }
  }

  nearest
}

// The perch that someone means by pointing at a formation, or none if they aren't. That's its root,
// where nothing can be settled, unless a light or a gap's ring shows there.
pub fn perch_on_rock(cave: Cave, at: Point) -> Spot? {
  formation = try formation_at(cave.rock, at)
  lights = cave.colony.worms.map(worm => worm.perch).filter(perch => perch.row <= formation.row)
  rings = cave.atlas.figures
    .flat_map(figure => figure.gaps(cave.colony))
    .filter(gap => charted_figures.ring_holds(on_ceiling(gap), scale_at(gap.z()), at))
  perspective.marked_near(at, lights + rings, on_ceiling) else formation.spot()
}
