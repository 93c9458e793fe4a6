// Finds constellations among the lights, as people have always done among the stars. In the code, a
// constellation is always one of these, and a figure is always the keeper's.
import ./space { Spot }

const longest_line = 480.0
const fewest_stars = 4
const most_stars = 9

// Its stars are in the order that they were given.
pub data Constellation { stars: List<Spot>, lines: List<(Spot, Spot)> }

// Joins the closest lights first, unless that would close a loop or make a constellation too large.
pub fn among(lights: [Spot]) -> List<Constellation> {
  var group_of = List.filled_by(lights.size, i => Int(i)), joined = List<(Int, Int)>()
  for (one, other) in close_pairs(lights) {
    kept = min(group_of[one], group_of[other])
    merged = max(group_of[one], group_of[other])
    if kept == merged or group_of.count(it => it == kept or it == merged) > most_stars { continue }
    group_of = group_of.map(group => if group == merged { kept } else { group })
    joined.push((one, other))
  }

  var groups = List.filled(lights.size, Constellation { stars: [], lines: [] })
  for i, light in lights { groups[group_of[i]].stars.push(light) }
  for (one, other) in joined {
    groups[group_of[one]].lines.push((lights[one], lights[other]))
  }

  groups.filter(group => group.stars.size >= fewest_stars)
}

fn close_pairs(lights: [Spot]) -> List<(Int, Int)> {
  var pairs = List<(Int, Int)>()
  for later in 0..lights.size {
    for earlier in 0..later {
      if are_neighbors(lights[earlier], lights[later], lights) { pairs.push((earlier, later)) }
    }
  }

  pairs.sorted_by(((one, other)) => steps_between(lights[one], lights[other]))
}

// Lines can't cross, since there's none where a third light is closer to both ends.
fn are_neighbors(one: Spot, other: Spot, lights: [Spot]) -> Bool {
  apart = one.distance_to(other)
  apart <= longest_line
    and not lights.any(third => third.distance_to(one) < apart and third.distance_to(other) < apart)
}

// Lanes are narrower than rows, so going by distance would make every constellation a flat chain.
fn steps_between(one: Spot, other: Spot) -> Int {
  (one.lane - other.lane).abs() + (one.row - other.row).abs()
}
