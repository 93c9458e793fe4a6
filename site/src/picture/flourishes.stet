// Brief marks that draw the eye to something that has just happened.
import browser
import math { pi }
import ../rules/events { Happening }
import ../rules/space { Spot, cave_height }
import ./brush { Brush }
import ./noise { ease }
import ./perspective { Point, on_ceiling, project }

// `progress` goes from 0 to 1, and then it's over.
pub data Flourish { happening: Happening, progress: F64 = 0.0 }

table seconds_for(happening: Happening) -> F64 {
  :caught(_) or :tangled(_) or :dawned => 1.1
  :joined(_)                           => 6.0
  else                                 => 3.0
}

pub fn age(edit flourishes: List<Flourish>, elapsed: F64) {
  for edit flourish in flourishes {
    flourish.progress += elapsed / seconds_for(flourish.happening)
  }

  flourishes.retain(flourish => flourish.progress < 1.0)
}

pub fn Flourish.draw(self, brush: Brush) {
  left = 1.0 - @progress
  match @happening {
    // The larva hauls its catch up to the ceiling.
    :caught(at) => {
      midge = project(at.x, at.y * ease(left), at.z)
      brush.halo(midge, 8.0 + 16.0 * left.powi(3), 0.4 + 0.6 * left, tint: :amber)
    }
    :tangled(perch) => brush.halo(on_ceiling(perch), 44.0, 0.5 * left, tint: :amber)
    :crawled(from, to) => {
      brush.trace([on_ceiling(from), on_ceiling(to)])
      brush.stroke("rgb(130 230 255 / {0.3 * left})", 1.5)
    }
    :faded(perch) =>
      brush.halo(on_ceiling(perch) + Point { x: 0.0, y: 90.0 * @progress.powi(2) }, 14.0, left)
    :settled(perch) | :tended(perch) | :pupated(perch) =>
      brush.halo(on_ceiling(perch), 40.0, 0.5 * left)
    :flew(perch) => draw_gnat(brush, perch, perch, @progress)
    :spread(from, to) => draw_gnat(brush, from, to, @progress)
    :joined(spot) => {
      waist = project(spot.x(), 0.6 * F64(cave_height), spot.z())
      brush.halo(waist, 50.0 + 90.0 * @progress, left, stretch: 1.0 + 2.0 * @progress)
    }
    :dawned => {}
  }
}

fn draw_gnat(brush: Brush, from: Spot, to: Spot, progress: F64) {
  swoop = Point { x: 26.0 * (progress * 9.0).sin(), y: 60.0 } * (progress * pi).sin()
  at = on_ceiling(from) + (on_ceiling(to) - on_ceiling(from)) * ease(progress) + swoop
  beat = 4.0 * (progress * 90.0).sin()
  brush.trace([at + Point { x: -6.0, y: beat }, at, at + Point { x: 6.0, y: beat }])
  brush.stroke("rgb(215 255 240 / 0.7)", 1.2)
  brush.halo(at, 14.0, 0.6)
}

test "a flourish lasts for its own time" {
  here = Spot { lane: 0, row: 0 }
  var showing: List<Flourish> = [
    Flourish { happening: :tangled(here) },
    Flourish { happening: :joined(here) },
  ]
  age(edit showing, 3.0)
  expect showing == [Flourish { happening: :joined(here), progress: 0.5 }]
}
