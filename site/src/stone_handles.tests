import test_tabs { BrowserTab, css }
import ./helpers/caves { crowned }
import ./helpers/keeper { open_laptop, open_paused, text_of }
import ./helpers/saved_texts { text_of_save }

with test_tabs

const slab = "Stone 2, a slab"

fn left_of(tab: BrowserTab, stone: Str) -> F64 { tab.bounding_box(stone).x }

// Moves the pointer to this far from where a stone is held.
fn pull(tab: BrowserTab, stone: Str, x: F64, y: F64) {
  (held, picture) = (tab.bounding_box(stone), tab.bounding_box(css(".picture")))
  tab.point_at(css(".picture"), held.x - picture.x + 10.0 + x, held.y - picture.y + 10.0 + y)
}

fn grab(tab: BrowserTab, stone: Str) {
  pull(tab, stone, 0.0, 0.0)
  tab.pointer_down()
}

test "a stone follows the pointer until it's let go" {
  tab = open_paused()
  start = left_of(tab, slab)
  grab(tab, slab)
  pull(tab, slab, 150.0, 0.0)
  expect text_of(tab, "#caption h2") == "A slab"
  tab.pointer_up()
  pull(tab, slab, 40.0, 0.0)
  expect left_of(tab, slab).is_near(start + 150.0, 1.0)
}

test "a stone that's dragged up to the ceiling stays in the stream, and no larva is settled" {
  tab = open_paused()
  grab(tab, slab)
  pull(tab, slab, 0.0, -330.0)
  tab.pointer_up()
  (stone, picture) = (tab.bounding_box(slab), tab.bounding_box(css(".picture")))
  expect ((stone.y + stone.height - picture.y) / picture.height).is_near(611.0 / 800.0, 0.005)
  expect text_of(tab, "#jar b") == "12"
}

test "Escape puts a held stone back" {
  tab = open_paused()
  start = left_of(tab, slab)
  grab(tab, slab)
  pull(tab, slab, 150.0, 0.0)
  tab.press("escape")
  pull(tab, slab, 60.0, 0.0)
  expect left_of(tab, slab) == start
}

test "a second finger can't take over a stone, and a canceled touch lets go of it" {
  tab = open_paused(has_touch_screen: true)
  (start, boulder) = (left_of(tab, slab), "Stone 5, a boulder")
  boulder_start = left_of(tab, boulder)
  tab.finger_down(slab, 10.0, 10.0)
  tab.finger_down(boulder, 10.0, 10.0, finger: 2)
  tab.finger_move(boulder, 60.0, 10.0, finger: 2)
  tab.finger_move(slab, 90.0, 10.0)
  tab.cancel_touch()
  expect left_of(tab, slab).is_near(start + 80.0, 1.0) and left_of(tab, boulder) == boulder_start
  tab.finger_down(boulder, 10.0, 10.0)
  tab.finger_move(boulder, 60.0, 10.0)
  expect left_of(tab, boulder).is_near(boulder_start + 50.0, 1.0)
}

test "the arrow keys move a stone until it meets another" {
  set_time_limit(120s)
  tab = open_paused()
  tab.focus(slab)
  for _ in 0..25 { tab.press("right") }
  gap = left_of(tab, "Stone 5, a boulder") - left_of(tab, slab) - tab.bounding_box(slab).width
  expect -0.5 < gap < 25.0
}

test "the stones can't be reached from the star map" {
  tab = open_paused()
  expect tab.is_visible(slab)
  tab.click("Star map")
  expect not tab.is_visible(slab)
}

test "the up arrow moves a stone toward the back of the stream" {
  tab = open_paused()
  start = tab.bounding_box(slab)
  tab.press_in(slab, "up")
  expect tab.bounding_box(slab).y < start.y and tab.bounding_box(slab).width < start.width
}

test "the browser's Back key leaves a stone where it is" {
  tab = open_paused()
  start = left_of(tab, slab)
  tab.press_in(slab, "alt+left")
  expect left_of(tab, slab) == start
}

test "a stone that has the focus says what it's good for" {
  tab = open_laptop(text_of_save(crowned()))
  for (stone, title, use) in [
    (
      "Stone 4, a boulder",
      "A boulder",
      "It stills the water to its left, and eases the draft to its right.",
    ),
    (
      "Stone 7, a cairn",
      "A cairn",
      "It shelters the ceiling to its right, but quickens the draft on either side.",
    ),
  ] {
    tab.focus(stone)
    expect text_of(tab, "#caption h2") == title
    expect text_of(tab, "#caption p") == "{use} The stream now raises about 204 midges a night."
  }
}
