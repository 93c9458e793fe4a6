import test_tabs { BrowserTab, css }
import ./captions
import ./helpers/caves { corner, crowned }
import ./helpers/keeper {
  click_at, click_perch, drag_through, is_settled, leftward, open_paused, open_phone, open_saved,
  pixel_of, press_move, stored_text, swipe_to_far_end, tap_at, text_of,
}
import ./helpers/saved_texts { text_of_save }
import ./picture/perspective { Point, on_ceiling, on_chart }
import ./rules/founding

with test_tabs

test "a click settles one larva from the jar, and a second click there settles none" {
  tab = open_paused()
  click_perch(tab, corner)
  expect (text_of(tab, "#lights"), text_of(tab, "#jar b")) == ("65", "11")
  expect text_of(tab, "#caption h2") == "Merak family, generation 1"
  click_perch(tab, corner)
  expect (text_of(tab, "#lights"), text_of(tab, "#jar b")) == ("65", "11")
  expect tab.count(css(".jar circle")) == 11
}

test "a click on the back wall settles nothing" {
  tab = open_paused()
  click_at(tab, Point { x: 1000.0, y: 450.0 })
  expect text_of(tab, "#jar b") == "12"
  expect text_of(tab, "#caption h2") == captions.invitation.title
}

test "a finger's first tap on a bare perch shows its caption, and only a second there settles it" {
  set_time_limit(120s)
  tab = open_phone(founding.found(1))
  is_on_map = each(false, true)
  if is_on_map { tab.tap("Star map") }
  [one, other, third] = [38, 42, 46].map(lane => {
    if is_on_map { on_chart(Spot { lane, row: 0 }) } else { on_ceiling(Spot { lane, row: 0 }) }
  }) else panic("there are three")

  swipe_to_far_end(tab)
  for at in [one, other, one] {
    tap_at(tab, at)
    expect text_of(tab, "#caption p") == "Settle a larva of the Merak family here."
    expect text_of(tab, "#jar b") == "12"
  }

  tap_at(tab, one)
  expect text_of(tab, "#caption h2") == "Merak family, generation 1"
  expect text_of(tab, "#jar b") == "11"

  // A mouse on the same device takes one click.
  click_at(tab, third)
  expect text_of(tab, "#jar b") == "10"
}

test "a mouse's drag along the cave settles nothing, even if it comes back, but a slip is a click" {
  set_time_limit(120s)
  tab = open_saved(text_of_save(founding.found(1)))
  tab.resize(720, 900)
  drag_through(tab, leftward)
  drag_through(tab, leftward + [leftward[0]])
  expect (text_of(tab, "#lights"), text_of(tab, "#jar b")) == ("64", "12")

  tab.resize(1440, 900)
  start = pixel_of(tab, on_ceiling(corner))
  drag_through(tab, [start, start + Point { x: 3.0, y: 0.0 }])
  expect text_of(tab, "#jar b") == "11" and is_settled(tab, corner)
}

test "a narrow window says to swipe if there's a touch screen, and otherwise to scroll" {
  set_time_limit(120s)
  (has_touch_screen, verb) = each((false, "Scroll"), (true, "Swipe"))
  tab = open_paused(has_touch_screen: has_touch_screen)
  tab.resize(720, 900)
  expect tab.is_visible("{verb} to look along the cave →")
  tab.click("Star map")
  expect tab.is_visible("{verb} to look along the map →")
}

// Everything that a click on the ceiling can be for.
type Use = settle_in_cave | settle_on_map | pick | put_down

// The saved cave, and the picks of any drawing.
fn work_so_far(tab: BrowserTab) -> (Text?, Text) {
  (stored_text(tab), text_of(tab, ".map-bar [role=status]"))
}

fn offsets(pairs: [(Int, Int)]) -> List<Point> {
  pairs.map(((x, y)) => Point { x: F64(x), y: F64(y) })
}

test "whatever a click is for, it's one just when the mouse stays within 8 pixels of its press" {
  set_time_limit(5m)
  tab = open_saved(text_of_save(crowned()))
  use = Use.all[each(0..Use.all.size)]
  if use != :settle_in_cave { tab.click("Star map") }
  if use == :pick { tab.click("Draw a figure") }
  if use == :put_down { press_move(tab) }
  bare = Spot { lane: 34, row: 0 }
  at = pixel_of(tab, if use == :settle_in_cave { on_ceiling(bare) } else { on_chart(bare) })
  start = Point { x: at.x.round(), y: at.y.round() }
  before = work_so_far(tab)
  for way in [
    offsets([(9, 0)]),
    offsets([(0, -9), (0, 0)]),
    offsets([(-6, 6), (1, 1)]),
    offsets([(3, 0), (6, 0), (9, 0)]),
    offsets([(0, 490), (0, 0)]),  // Over the stream
    offsets([(0, -90), (0, 0)]),  // Out of the picture
  ] {
    drag_through(tab, [start] + way.map(step => start + step))
    expect work_so_far(tab) == before
  }

  drag_through(tab, offsets([(0, 0), (8, 0), (-8, 0), (0, 8), (5, -6)]).map(step => start + step))
  expect work_so_far(tab) != before
}
