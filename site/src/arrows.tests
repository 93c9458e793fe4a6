import test_tabs { BrowserTab, css }
import ./helpers/keeper { open_paused, text_of }
import ./helpers/paint { color_at }
import ./picture/perspective { Point, on_ceiling, on_chart }

with test_tabs

test "the keys settle larvae until the jar is empty, and stop at the ceiling's edge" {
  set_time_limit(120s)
  tab = open_paused()
  tab.focus(css("#cave"))
  for _ in 0..7 { tab.press("up") }
  for _ in 0..16 {
    tab.press("enter")
    tab.press("right")
  }

  expect (text_of(tab, "#lights"), text_of(tab, "#jar b")) == ("76", "0")
  expect text_of(tab, "#caption p").starts_with("Your jar is empty.")
}

// In a window like this, the picture is about twice as wide as what shows of it.
fn open_narrow() -> BrowserTab {
  tab = open_paused()
  tab.resize(700, 1000)
  tab
}

fn is_in_view(tab: BrowserTab, at: Point) -> Bool {
  picture = tab.bounding_box(css("#cave"))
  0.0 < picture.x + at.x * picture.width / 1600.0 < 700.0
}

test "in a narrow window, the view follows the keys to a perch on the right" {
  set_time_limit(120s)
  tab = open_narrow()
  tab.focus(css("#cave"))
  for _ in 0..7 { tab.press("right") }
  expect is_in_view(tab, on_ceiling(Spot { lane: 30, row: 4 }))
}

test "in a narrow window, the chosen perch stays in view from one wall to the other" {
  set_time_limit(3m)
  tab = open_narrow()
  is_on_map = each(false, true)
  if is_on_map { tab.click("Star map") }
  tab.press_in(css("#cave"), "right")
  var chosen = middle_perch
  for (key, step) in [("right", 1), ("left", -1)] {
    while chosen.shifted(step, 0) is some(next) {
      tab.press(key)
      chosen = next
      expect is_in_view(tab, if is_on_map { on_chart(chosen) } else { on_ceiling(chosen) })
    }
  }
}

test "in a narrow window, a stone that the keys move stays in view" {
  set_time_limit(120s)
  tab = open_narrow()
  tab.focus("Stone 1, a slab")
  for key in ["right", "left"] {
    for _ in 0..30 {
      tab.press(key)
      stone = tab.bounding_box("Stone 1, a slab")
      expect 0.0 < stone.x + stone.width / 2.0 < 700.0
    }
  }
}

// `look` sees whatever the arrows move, and is different after a step in any direction.
fn expect_only_our_arrows_to_move<T: Equal + Owned>(tab: BrowserTab, look: fn() -> T) {
  start = look()
  for (arrow, back) in [("left", "right"), ("right", "left"), ("up", "down"), ("down", "up")] {
    for held in ["alt", "ctrl", "meta", "ctrl+shift"] {
      tab.press("{held}+{arrow}")
      expect look() == start
    }

    tab.press("shift+{arrow}")
    expect look() != start
    tab.press(back)
    expect look() == start
  }
}

test "an arrow moves a stone alone or with Shift, but not with Alt, Ctrl or Command" {
  set_time_limit(120s)
  tab = open_paused()
  tab.focus("Stone 2, a slab")
  expect_only_our_arrows_to_move(tab, () => tab.bounding_box("Stone 2, a slab"))
}

test "an arrow moves the chosen perch alone or with Shift, but not with Alt, Ctrl or Command" {
  set_time_limit(120s)
  tab = open_paused()
  is_on_map = each(false, true)
  if is_on_map { tab.click("Star map") }
  tab.press_in(css("#cave"), "right")
  on_ring = if is_on_map {
    on_chart(middle_perch) + Point { x: 14.0, y: 0.0 }
  } else {
    on_ceiling(middle_perch) + Point { x: 17.0 * perspective.scale_at(middle_perch.z()), y: 0.0 }
  }

  expect_only_our_arrows_to_move(tab, () => color_at(tab, on_ring))
}
