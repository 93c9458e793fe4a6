// What answers the pointer where there's rock.
import test_tabs { BrowserTab, TestColor, css }
import ./helpers/caves { Larva, colony_of, perches }
import ./helpers/keeper {
  click_on_map, drag_through, is_settled, open_laptop, open_saved, pixel_of, point_at,
  point_at_pixel, store, stored_text, tap_at, text_of,
}
import ./helpers/paint { color_at, is_ringed }
import ./helpers/saved_texts { old_save, text_of_save }
import ./picture/perspective { Point, on_ceiling }
import ./rules/cave { Cave }
import ./rules/founding
import ./rules/glowworm { Lineage }
import ./rules/rock { Formation, Rock, Stone }
import ./rules/space { Spot }

with test_tabs

test "a stalactite and its stalagmite give their caption, and no click or tap there settles" {
  set_time_limit(120s)
  tab = open_laptop(text_of_save(founding.found(1)))
  for y in [300.0, 660.0] {
    for _ in 0..2 {
      tab.finger_down(css("main"), 207.0, y)
      tab.finger_up()
      expect text_of(tab, "#caption h2") == "A stalactite, 56 cm from its stalagmite"
    }

    point_at_pixel(tab, 207.0, 20.0)
    point_at_pixel(tab, 207.0, y)
    expect text_of(tab, "#caption h2") == "A stalactite, 56 cm from its stalagmite"
    drag_through(tab, [Point { x: 207.0, y }])
    expect text_of(tab, "#jar b") == "12"
  }
}

test "a perch that's hidden by rock can be settled by the keys, or on the star map" {
  set_time_limit(120s)
  tab = open_laptop(text_of_save(founding.found(1)))
  hidden = Spot { lane: 2, row: 5 }
  if each(false, true) {
    tab.press_in(css("#cave"), "left")
    for key in List.filled(22, "left") + ["down", "enter"] { tab.press(key) }
  } else {
    tab.click("Star map")
    click_on_map(tab, [hidden])
  }

  expect is_settled(tab, hidden)
}

test "in an old cave, a column answers halfway down, and a light still answers for itself" {
  set_time_limit(5m)
  tab = open_laptop(old_save())
  column = Spot { lane: 18, row: 5 }
  point_at(tab, perspective.project(column.x(), 1000.0, column.z()))
  expect text_of(tab, "#caption h2") == "A column"
  point_at(tab, on_ceiling(Spot { lane: 20, row: 2 }))
  expect text_of(tab, "#caption h2") == "Castor family, generation 8"
}

// The rest check what answers the pointer against what's painted under it. A thing can be seen at a
// point if the picture is different there without it.

// In the picture these overlap, with the cairn between the other two.
const far = Formation { lane: 16, row: 9, grown: 2000, drip: 10 }
const near = Formation { lane: 17, row: 5, grown: 1900, drip: 10 }
const cairn = Stone { shape: :cairn, x: 1850, row: 7 }

const near_title = "A stalactite, 10 cm from its stalagmite"

fn cave_of(formations: List<Formation>, stones: List<Stone> = [], lit: Spot? = none) -> Cave {
  rock = Rock(formations: formations, stones: stones)
  larvae =
    colony_of(if lit is some(perch) { [Larva { perch, hunger: 100, family: 2 }] } else { [] })
  Cave(1, rock, larvae, List.filled(12, Lineage { family: 0 }))
}

fn show(tab: BrowserTab, kept: Cave) { store(tab, text_of_save(kept)) }

fn colors_of(tab: BrowserTab, kept: Cave, points: [Point]) -> List<TestColor> {
  tab.hover("Pause")
  show(tab, kept)
  var colors = List<TestColor>()
  for point in points { colors.push(color_at(tab, point)) }
  colors
}

fn title_at(tab: BrowserTab, at: Point) -> Text {
  point_at(tab, at)
  text_of(tab, "#caption h2")
}

test "whichever rock or stone can be seen at a point answers there, and no other" {
  set_time_limit(5m)

  // These lines are above the water, whose ripples depend on the rock.
  (y, stone, expected) = each(
    (310.0, cairn, "column stalactite"),
    (440.0, cairn, "column cairn"),
    (570.0, cairn, "stalactite cairn"),
    (480.0, Stone { ..cairn, x: 1650 }, "cairn"),  // Right in front of the column
  )

  whole = cave_of([far, near], stones: [stone])
  tab = open_saved(text_of_save(whole))
  line = List.filled_by(40, i => Point { x: 580.0 + 2.5 * F64(i), y })
  painted = colors_of(tab, whole, line)
  var seen = List.filled_by(line.size, _ => List<Text>())
  for (title, without) in [
    ("A column", cave_of([near], stones: [stone])),
    (near_title, cave_of([far], stones: [stone])),
    ("A cairn", cave_of([far, near])),
  ] {
    for i, color in colors_of(tab, without, line) {
      if color != painted[i] { seen[i].push(title) }
    }
  }

  show(tab, whole)
  var answered = ""
  for i in 1..line.size - 1 {
    // A pixel on an edge is a blend.
    if seen[i - 1] != seen[i] or seen[i + 1] != seen[i] { continue }
    title = title_at(tab, line[i])
    if seen[i].is_empty() {
      expect title != "A column" and title != near_title
    } else {
      expect seen[i] == [title]
      answered.add(title)
    }
  }

  for thing in expected.split(' ') { expect answered.contains("A {thing}") }
}

test "rock in front of a stone, or beside it, takes a click, a tap or a drag and nothing changes" {
  set_time_limit(120s)
  tab = open_saved(text_of_save(cave_of([far, near], stones: [cairn])))
  before = stored_text(tab)
  (at, title) =
    each((Point { x: 630.0, y: 590.0 }, near_title), (Point { x: 614.0, y: 470.0 }, "A column"))
  (pixel, handle) = (pixel_of(tab, at), tab.bounding_box("Stone 1, a cairn"))
  expect 0.0 < pixel.x - handle.x < handle.width and 0.0 < pixel.y - handle.y < handle.height
  for _ in 0..2 {
    tap_at(tab, at)
    expect text_of(tab, "#caption h2") == title
  }

  drag_through(tab, [pixel, pixel + Point { x: 2.0, y: 0.0 }])
  expect text_of(tab, "#caption h2") == title
  drag_through(tab, [pixel, pixel + Point { x: 200.0, y: 0.0 }])
  expect stored_text(tab) == before
}

test "a light around a column answers just when it can be seen" {
  set_time_limit(5m)
  column = Formation { ..near, row: each(1, 5, 9), grown: 2000 }
  bare = cave_of([column])
  tab = open_saved(text_of_save(bare))
  var hidden = 0
  for perch in space.all_spots {
    if not (16 <= perch.lane <= 18 and 0 < (perch.row - column.row).abs() <= 2) { continue }
    at = on_ceiling(perch)
    unlit = colors_of(tab, bare, [at])[0]
    is_seen = colors_of(tab, cave_of([column], lit: perch), [at])[0].r > unlit.r + 20
    expect title_at(tab, at) == if is_seen { "Altair family, generation 1" } else { "A column" }
    hidden += Int(not is_seen)
  }

  expect hidden > 0
}

test "a light that shines in front of a stalactite's root answers over the rock" {
  set_time_limit(120s)
  (stalactite, perch) = (Formation { ..near, row: 10 }, Spot { lane: 17, row: 9 })
  at = on_ceiling(perch) + Point { x: 0.0, y: 8.0 }
  tab = open_saved(text_of_save(cave_of([stalactite])))
  expect title_at(tab, at) == near_title
  show(tab, cave_of([stalactite], lit: perch))
  expect title_at(tab, at + Point { x: 1.0, y: 0.0 }) == "Altair family, generation 1"
}

test "a gap's ring answers over rock, but the rock just outside it settles nothing" {
  set_time_limit(120s)
  var kept = cave_of([near])
  gap = Spot { lane: 17, row: 7 }
  kept.add_figure("The Oar", perches([(17, 7), (30, 7), (32, 7)]))
  tab = open_saved(text_of_save(kept))
  expect is_ringed(tab, on_ceiling(gap), size: perspective.scale_at(gap.z()))
  outside = on_ceiling(gap) + Point { x: 0.0, y: 9.0 }
  drag_through(tab, [pixel_of(tab, outside)])
  expect (text_of(tab, "#caption h2"), text_of(tab, "#jar b")) == (near_title, "12")

  on_ring = on_ceiling(gap) + Point { x: 0.0, y: 4.4 }
  drag_through(tab, [pixel_of(tab, on_ring)])
  expect text_of(tab, "#caption p").starts_with("A star of The Oar.")

  // Now that it's lit, it has no ring, and the stalactite hides it.
  expect title_at(tab, on_ceiling(gap)) == near_title
}

test "a click that slips onto rock, or off it, settles nothing" {
  set_time_limit(120s)
  tab = open_saved(text_of_save(cave_of([near])))
  (on, off) = (Point { x: 634.0, y: 300.0 }, Point { x: 643.0, y: 300.0 })
  expect title_at(tab, on) == near_title and title_at(tab, off).contains("perch")
  drag_through(tab, [pixel_of(tab, on), pixel_of(tab, off)])
  drag_through(tab, [pixel_of(tab, off), pixel_of(tab, on)])
  expect text_of(tab, "#jar b") == "12"
  drag_through(tab, [pixel_of(tab, off)])
  expect text_of(tab, "#jar b") == "11"
}
