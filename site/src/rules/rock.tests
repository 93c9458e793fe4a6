fn small_rock() -> Rock {
  Rock(formations: [Formation { lane: 10, row: 3, grown: 1900, drip: 60 }], stones: [
    Stone { shape: :slab, x: 3000, row: 3 },
    Stone { shape: :cairn, x: 4000, row: 5 },
  ])
}

test "a stalactite and its stalagmite join once, and then stop growing" {
  var rock = small_rock()
  expect rock.formations[0].stalactite().bottom == 1140
  expect rock.formations[0].stalagmite().top == 1240
  expect rock.grow() == []
  expect rock.grow() == [Spot { lane: 10, row: 3 }]
  expect rock.grow() == []
  expect rock.formations[0].stalactite().bottom == rock.formations[0].stalagmite().top
}

test "a stalactite's root covers three perches" {
  covered = space.all_spots.filter(spot => small_rock().covers(spot))
  expect covered.map(spot => (spot.lane, spot.row)) == [(9, 3), (10, 3), (11, 3)]
}

test "a stone can touch other rock, but can't go inside it" {
  var rock = small_rock()
  expect not rock.move_stone(1, 1399, 3)
  expect not rock.move_stone(1, 2541, 3)
  expect rock == small_rock()
  expect rock.move_stone(1, 1400, 3)
  expect rock.move_stone(1, 2540, 3)
  expect rock.move_stone(1, 2530, 3)
  expect rock.stones[1] == Stone { shape: :cairn, x: 2530, row: 3 }
}
