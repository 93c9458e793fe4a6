import test_tabs { BrowserTab, wait }
import ./helpers/caves { Larva, colony_of, crown, crowned, fishing_colony_of, perches }
import ./helpers/keeper {
  click_at, click_perch, open_map, open_paused, open_saved, point_at, store, text_of,
}
import ./helpers/paint { color_at, ink_and_edge, is_ringed, is_rose, saved_map, wait_for_downloads }
import ./helpers/png { Picture }
import ./helpers/saved_texts { text_of_save }
import ./picture/charted_constellations
import ./picture/charted_figures
import ./picture/guides
import ./picture/perspective { Point, on_ceiling, on_chart, on_water, project, seat_x, seat_z }
import ./rules/cave { Cave }
import ./rules/colony { Colony }
import ./rules/glowworm { Lineage }
import ./rules/rock { Formation, Rock, Stone }
import ./rules/space { Spot }

with test_tabs

const starving = Spot { lane: 14, row: 1 }
const full = Spot { lane: 32, row: 1 }
const column = Formation { lane: 22, row: 9, grown: 2000, drip: 10 }
const unjoined = Formation { lane: 27, row: 9, grown: 1500, drip: 10 }

fn open_still_life(formations: List<Formation> = [column, unjoined]) -> BrowserTab {
  pair = fishing_colony_of([
    Larva { perch: starving, hunger: 100 },
    Larva { perch: full, hunger: 0, family: 1 },
  ])

  kept = Cave(1, Rock(formations: formations), pair, [Lineage { family: 2 }])
  open_saved(text_of_save(kept))
}

// Looks along a level line under a perch for pixels that stand out from the dark behind them.
fn shows_threads(tab: BrowserTab, perch: Spot, depth: F64, from: Int = 0) -> Bool {
  start = project(seat_x(perch), depth, seat_z(perch))
  var greens = List<Int>()
  for step in from..48 {
    greens.push(color_at(tab, start + Point { x: F64(step), y: 0.0 }).g)
  }

  (greens.max() else 0) - (greens.min() else 0) > 16
}

test "the hungry glowworm is drawn brighter, and with its threads a meter long" {
  set_time_limit(120s)
  tab = open_still_life()
  beside = Point { x: 0.0, y: -7.0 }
  expect color_at(tab, on_ceiling(starving) + beside).g
    > 2 * color_at(tab, on_ceiling(full) + beside).g
  expect shows_threads(tab, starving, 960.0) and not shows_threads(tab, starving, 1040.0)
  expect not shows_threads(tab, full, 960.0)
}

// These go from the best fed to the hungriest, which is neither their order along the ceiling nor
// the order that they're settled in.
const ladder = [
  Larva { perch: Spot { lane: 28, row: 3 }, hunger: 0 },
  Larva { perch: Spot { lane: 10, row: 3 }, hunger: 30 },
  Larva { perch: Spot { lane: 38, row: 3 }, hunger: 60 },
  Larva { perch: Spot { lane: 19, row: 3 }, hunger: 100 },
]

// A cave with nothing in it but these larvae.
fn bare_cave(larvae: [Larva]) -> Cave { Cave(1, Rock(), colony_of(larvae), []) }

// Reads each light's inner and outer halo. Its very middle is white for any hungry larva.
fn expect_each_brighter(tab: BrowserTab, lights: [Point]) {
  for above in [5.0, 16.0] {
    var greens = List<Int>()
    for light in lights {
      greens.push(color_at(tab, light - Point { x: 0.0, y: above }).g)
    }

    expect greens[0] < greens[1] < greens[2] < greens[3]
  }
}

test "the hungrier a glowworm is, the brighter it's drawn, in the cave and on the star map" {
  set_time_limit(120s)
  tab = open_saved(text_of_save(bare_cave(ladder.sorted_by(rung => rung.perch.lane))))
  expect_each_brighter(tab, ladder.map(rung => on_ceiling(rung.perch)))
  tab.click("Star map")
  expect_each_brighter(tab, ladder.map(rung => on_chart(rung.perch)))
}

test "a column is drawn whole, a younger formation has a gap, and neither takes a larva" {
  tab = open_still_life()
  [whole, gap] = [column, unjoined].map(it => project(it.spot().x() - 15.0, 1150.0, it.spot().z()))
    else panic("there are two")
  expect color_at(tab, whole).b > color_at(tab, gap).b + 15
  click_perch(tab, column.spot())
  expect text_of(tab, "#caption h2") == "A column"
  click_perch(tab, unjoined.spot())
  expect text_of(tab, "#caption h2") == "A stalactite, 50 cm from its stalagmite"
  expect (text_of(tab, "#lights"), text_of(tab, "#jar b")) == ("2", "1")
}

test "the currents show shelter to the right of a cairn, and a pool to the left of a slab" {
  tab = open_paused()
  (lee, pool) = (project(1150.0, 0.0, 1300.0), on_water(680.0, 260.0))
  (lee_before, pool_before) = (color_at(tab, lee), color_at(tab, pool))
  tab.click("Currents")
  expect color_at(tab, lee).g > lee_before.g + 25
  expect color_at(tab, pool).r > pool_before.r + 15
  tab.click("Currents")
  expect color_at(tab, lee) == lee_before and not tab.is_visible("Shelter")
  tab.hover("Stone 2, a slab")
  expect tab.is_visible("Shelter")
}

test "four larvae that are settled on the star map make a constellation, and shine in the cave" {
  set_time_limit(120s)
  tab = open_paused()
  stars = [38, 41, 44, 47].map(lane => Spot { lane, row: 0 })
  between = (on_chart(stars[2]) + on_chart(stars[3])) * 0.5
  expect color_at(tab, on_ceiling(stars[0])).g < 60
  tab.click("Star map")
  expect text_of(tab, "#caption h2") == "6 constellations" and color_at(tab, between).r < 25
  for perch in stars { click_at(tab, on_chart(perch)) }

  tab.click("Save this map")
  expect text_of(tab, "#caption h2") == "7 constellations" and color_at(tab, between).r > 30
  wait_for_downloads(tab, 1)
  expect tab.downloads()[0].name == "glowworm-ceiling-night-1.png"
  expect tab.downloads()[0].body[1..4] == "PNG"
  tab.click("Cave")
  expect stars.all(perch => color_at(tab, on_ceiling(perch)).g > 200)
}

test "threads are drawn leaning in the draft, unless there's rock just to their right" {
  set_time_limit(120s)
  expect shows_threads(open_still_life(), starving, 960.0, from: 15)
  hemmed_in = open_still_life(formations: [Formation { lane: 16, row: 1, grown: 400, drip: 10 }])
  expect shows_threads(hemmed_in, starving, 960.0, from: -15)
  expect not shows_threads(hemmed_in, starving, 960.0, from: 15)
}

// Unlike the other tests' tabs, this one takes its time to turn from the cave to the star map.
fn open_turning_to_map() -> BrowserTab {
  tab = open_paused()
  tab.set_reduced_motion(false)
  tab.click("Star map")
  tab
}

test "a map that's saved while the view is still turning is the finished map" {
  set_time_limit(120s)
  tab = open_turning_to_map()
  wait(800ms)
  early = saved_map(tab)
  wait(2s)
  expect early == saved_map(tab)
}

test "a saved map shows the cave as it is, whatever the view and the pointer are doing" {
  set_time_limit(120s)
  tab = open_turning_to_map()
  wait(each(0ms, 1200ms, 2s))
  tab.focus("Save this map")
  point_at(tab, on_chart(Spot { lane: 47, row: 0 }))
  pointed_at = saved_map(tab)
  tab.hover("Pause")
  wait(2s)
  at_rest = saved_map(tab)
  expect pointed_at == at_rest

  click_at(tab, on_chart(Spot { lane: 47, row: 0 }))
  expect saved_map(tab) != at_rest
}

test "the keeper isn't told to look for a constellation that's too hemmed in to be named" {
  set_time_limit(120s)
  middle = Spot { lane: 24, row: 5 }
  crowd = space.all_spots.sorted_by(spot => spot.distance_to(middle).to_int_clamped())[..100]
  hemmed_in = charted_constellations.lay_out(crowd, [])[0]
  expect hemmed_in.label_at is none

  tab = open_map(bare_cave(crowd.map(perch => Larva { perch })))
  expect text_of(tab, "#caption p").starts_with("Look for ")
  expect not text_of(tab, "#caption p").contains(hemmed_in.name)
}

// The average green, from 0 to 255, in a square that's about a lane across.
fn brightness_on(map: Picture, perch: Spot) -> F64 {
  scale = F64(map.width) / 1600.0
  corner = (on_chart(perch) - Point { x: 12.0, y: 12.0 }) * scale
  [left, top, side] = [corner.x, corner.y, 24.0 * scale].map(it => it.round().to_int_clamped())
    else panic("there are three")
  greens = List.filled_by(side * side, i => map.green_at(left + i % side, top + i / side))
  F64(greens.sum()) / F64(greens.size)
}

test "a saved map is bright where there's a larva, and dark where there's none" {
  set_time_limit(120s)
  map = png.decode(saved_map(open_map(bare_cave([Larva { perch: starving, hunger: 100 }]))))
  expect brightness_on(map, starving) > 100.0 and 20.0 < brightness_on(map, full) < 26.0
}

test "a paused cave saves the same map after a reload" {
  set_time_limit(120s)
  tab = open_paused()
  tab.click("1×")
  wait(2s)
  tab.click("Pause")
  tab.click("Star map")
  first = saved_map(tab)
  tab.reload()
  tab.click("Star map")
  expect saved_map(tab) == first
}

test "a cave's saved map is the same in any window, and whatever that tab showed before" {
  set_time_limit(120s)
  tab = open_map(bare_cave(ladder))
  first = saved_map(tab)
  for (width, height, pixel_ratio) in [(390, 800, 3.0), (1920, 1080, 1.0), (1440, 900, 2.0)] {
    tab.resize(width, height, pixel_ratio: pixel_ratio)
    expect saved_map(tab) == first
  }

  tab.click("1×")
  wait(1s)
  store(tab, text_of_save(bare_cave(ladder)) + " ")
  expect saved_map(tab) == first
}

fn saved_brightness(tab: BrowserTab, larvae: [Larva]) -> List<F64> {
  store(tab, text_of_save(bare_cave(larvae)))
  map = png.decode(saved_map(tab))
  larvae.map(larva => brightness_on(map, larva.perch))
}

test "on any two perches of a saved map, a lone larva with hunger 100 outshines one with 85" {
  set_time_limit(10m)
  tab = open_map(bare_cave([]))
  var hungry = List<F64>(), hungrier = List<F64>()
  for group in 0..15 {
    apart = space.all_spots.filter(spot => spot.lane % 5 * 3 + spot.row % 3 == group)
    hungry.append(saved_brightness(tab, apart.map(perch => Larva { perch, hunger: 85 })))
    hungrier.append(saved_brightness(tab, apart.map(perch => Larva { perch, hunger: 100 })))
  }

  expect hungry.size == 576 and (hungry.max() else 0.0) < (hungrier.min() else 0.0)
}

test "a gap has a hollow ring in both views until it's lit, and the map joins the stars in rose" {
  set_time_limit(120s)
  var kept = crowned()
  stars = crown()
  kept.settle(stars[2])
  tab = open_saved(text_of_save(kept))
  for star in stars {
    expect is_ringed(tab, on_ceiling(star), size: perspective.scale_at(star.z()))
      == (star != stars[2])
  }

  tab.click("Star map")
  for i, star in stars {
    expect is_ringed(tab, on_chart(star)) == (star != stars[2])
    expect is_rose(tab, (on_chart(star) * 3.0 + on_chart(stars[(i + 1) % 5])) / 4.0) == (i < 4)
  }
}

test "on a ceiling that's full of lights, the saved map has a figure's name in light ink on dark" {
  set_time_limit(120s)
  var kept = bare_cave(space.all_spots.map(perch => Larva { perch, hunger: 100 }))
  kept.add_figure("The Crown", crown())
  tab = open_saved(text_of_save(kept))
  tab.click("Star map")
  label = charted_figures.lay_out(kept.atlas.figures, space.all_spots)[0].label
  (ink, edge) = ink_and_edge(png.decode(saved_map(tab)), label)
  expect ink > 100 and edge > 1000
}

// Looks for an automatic name's gold, along its middle on the screen and all over it when it's
// saved.
fn shows_name_at(tab: BrowserTab, at: Point) -> (Bool, Bool) {
  is_on_screen = List.filled_by(40, i => at + Point { x: F64(i - 20), y: 0.0 }).any(point => {
    color = color_at(tab, point)
    color.r > 90 and color.r > color.g > color.b
  })

  map = png.decode(saved_map(tab))
  (x, y) = ((1.5 * at.x).to_int_clamped(), (1.5 * at.y).to_int_clamped())
  greens = List.filled_by(120 * 20, i => map.green_at(x - 60 + i % 120, y - 10 + i / 120))
  (is_on_screen, greens.count(green => 165 <= green <= 180) > 30)
}

fn label_of_candle(kept: Cave) -> Point {
  lit = kept.colony.worms.map(worm => worm.perch)
  automatic = charted_constellations.lay_out(lit, charted_figures.lay_out(kept.atlas.figures, lit))
  automatic.first_where(it => it.name == "The Candle")?.label_at else panic("it has room")
}

test "an automatic name gives way to a line across it, on the screen and on the saved map" {
  set_time_limit(120s)
  var kept = crowned()
  at = label_of_candle(kept)
  tab = open_map(kept)
  expect shows_name_at(tab, at) == (true, true)
  kept.add_figure("The Rule", perches([(1, 0), (12, 3), (13, 3)]))
  store(tab, text_of_save(kept))
  expect shows_name_at(tab, at) == (false, false)
  expect shows_name_at(tab, label_of_candle(kept)) == (true, true)
}

fn shows_midges(tab: BrowserTab, perch: Spot) -> Bool {
  color = color_at(tab, guides.speck_at(perch, 0))
  color.r > 90 and color.r > color.b
}

test "the currents show shelter and midges on the star map too, but not on its saved picture" {
  set_time_limit(120s)
  stones = [Stone { shape: :cairn, x: 900, row: 6 }, Stone { shape: :slab, x: 3500, row: 3 }]
  tab = open_saved(text_of_save(Cave(1, Rock(stones: stones), Colony(), [])))
  tab.click("Star map")
  [lee, pool, open] = perches([(11, 6), (30, 3), (44, 9)]) else panic("there are three")
  (plain, lee_before, open_before) =
    (saved_map(tab), color_at(tab, on_chart(lee)), color_at(tab, on_chart(open)))
  tab.click("Currents")
  expect tab.is_visible("Shelter") and tab.is_visible("Midges")
  expect color_at(tab, on_chart(lee)).g > lee_before.g + 25
    and color_at(tab, on_chart(open)) == open_before
  expect shows_midges(tab, pool) and not shows_midges(tab, open)
  expect saved_map(tab) == plain
  tab.click("Currents")
  expect color_at(tab, on_chart(lee)) == lee_before and not shows_midges(tab, pool)
  expect not tab.is_visible("Shelter")
}
