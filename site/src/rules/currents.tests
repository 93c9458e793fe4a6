const left_of_it = Spot { lane: 21, row: 5 }
const right_of_it = Spot { lane: 27, row: 5 }
const beside_it = Spot { lane: 24, row: 10 }

fn around_stone(shape: rock.Shape) -> Currents {
  Currents(Rock(stones: [Stone { shape, x: 2450, row: 5 }]))
}

fn around_formation(grown: rock.Height) -> Currents {
  Currents(Rock(formations: [Formation { lane: 24, row: 5, grown, drip: 1 }]))
}

test "an empty cave has even currents and few midges" {
  currents = Currents(Rock())
  expect all_spots.all(spot => currents.air.at(spot) == 1.0 and currents.water.at(spot) == 1.0)
  expect currents.midges_a_night().is_near(576.0 * 0.07, 0.001)
  expect currents.air.streamline(7, 0.25) == 600.0
}

test "a cairn shelters what's to its right, and quickens the draft beside it" {
  air = around_stone(:cairn).air
  expect air.at(right_of_it) < 0.4
  expect air.at(left_of_it) > 0.75
  expect air.at(beside_it) > 1.2
}

test "a slab makes a pool of midges to its left, and leaves the draft alone" {
  currents = around_stone(:slab)
  expect currents.hatching(left_of_it) > 2.0
  expect currents.hatching(right_of_it) < 0.3
  expect currents.midges_near(left_of_it) > 5.0 * currents.midges_near(Spot { lane: 42, row: 5 })
  expect currents.air.at(right_of_it) == 1.0
}

test "a formation shelters more as it grows, and far more once it joins" {
  drafts = [400, 1999, 2000].map(grown => around_formation(grown).air.at(right_of_it))
  expect drafts[0] > drafts[1] > 2.0 * drafts[2]
}

test "streamlines part around a stone" {
  water = around_stone(:slab).water
  expect water.streamline(24, 0.35) < water.streamline(40, 0.35)
  expect water.streamline(24, 0.55) > water.streamline(40, 0.55)
}

test "the same air and water get through every lane" (any_rock: Rock, lane: Lane) {
  currents = Currents(any_rock)
  across = all_spots.filter(spot => spot.lane == lane)
  expect across.sum(spot => currents.air.at(spot)).is_near(12.0, 0.000001)
  expect across.sum(spot => currents.water.at(spot)).is_near(12.0, 0.000001)
}
