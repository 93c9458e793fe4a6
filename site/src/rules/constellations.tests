fn in_a_row(lanes: [space.Lane]) -> List<Spot> { lanes.map(lane => Spot { lane, row: 0 }) }

expect among([]) == []
expect among(in_a_row([1, 2, 3, 8])) == []

test "four close lights make a figure, with a line between each pair of neighbors" {
  [figure] = among(in_a_row([7, 30, 1, 2, 4])) else panic("there's one figure")
  expect figure.stars == in_a_row([7, 1, 2, 4])
  expect figure.lines.map(((a, b)) => (a.lane, b.lane)) == [(1, 2), (2, 4), (7, 4)]
}

test "a crowd is split into small figures that share no star" {
  figures = among(space.all_spots[..150])
  stars = figures.flat_map(figure => figure.stars)
  expect Set.of(stars).size == stars.size and stars.size > 120
  expect figures.all(
    figure => figure.stars.size <= 9 and figure.lines.size == figure.stars.size - 1
  )
}
