const perch = Spot { lane: 10, row: 3 }
const stone_below = Block { row: 3, left: 1050, right: 1350, top: 850, bottom: 2000 }
const stalactite_beside = Block { row: 3, left: 1200, right: 1500, top: 0, bottom: 300 }

expect Spot.at(1099.0, 600.0) == perch
expect Spot.at(-0.5, 600.0) is none
expect Spot.at(1000.0, 2400.0) is none
expect all_spots[perch.index()] == perch
expect perch.shifted(-11, 0) is none

test "threads stop at the top of the rock that's under them" {
  expect room_to_hang(perch, 1000, [stalactite_beside, stone_below]) == 850
  expect room_to_hang(perch, 400, [stone_below]) == 400
  expect room_to_hang(Spot { lane: 12, row: 3 }, 400, [stalactite_beside]) == 0
}

test "rock in another row is no obstacle" {
  expect room_to_hang(Spot { lane: 10, row: 4 }, 1000, [stone_below]) == 1000
}

test "threads swing as far as the rock beside them" {
  expect room_to_swing(perch.air_below(500), 250, [stalactite_beside]).right == 1200
  expect room_to_swing(perch.air_below(500), 250, [stone_below]).right == 1350
}
