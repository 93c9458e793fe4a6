fn in_a_row(lanes: [space.Lane]) -> List<Spot> { lanes.map(lane => Spot { lane, row: 0 }) }

expect among([]) == []
expect among(in_a_row([1, 2, 3, 8])) == []

test "four close lights make a constellation, with a line between each pair of neighbors" {
  [constellation] = among(in_a_row([7, 30, 1, 2, 4])) else panic("there's one constellation")
  expect constellation.stars == in_a_row([7, 1, 2, 4])
  expect constellation.lines.map(((a, b)) => (a.lane, b.lane)) == [(1, 2), (2, 4), (7, 4)]
}

test "a crowd is split into small constellations that share no star" {
  found = among(space.all_spots[..150])
  stars = found.flat_map(constellation => constellation.stars)
  expect Set.of(stars).size == stars.size and stars.size > 120
  expect found.all(it => it.stars.size <= 9 and it.lines.size == it.stars.size - 1)
}
