import test_tabs { BrowserTab, css }
import ./captions
import ./helpers/caves { corner, crowned }
import ./helpers/keeper {
  click_at, click_on_map, click_perch, drag_through, leftward, open_paused, open_phone, open_saved,
  pixel_of, point_at, point_at_pixel, press_move, stored_save, stored_text, swipe_to_far_end,
  tap_at, text_of,
}
import ./helpers/saved_texts { old_save, text_of_save }
import ./picture/perspective { Point, on_ceiling, on_chart }
import ./rules/cave { Cave }
import ./rules/founding

with test_tabs

test "a click settles one larva from the jar, and a second click there settles none" {
  tab = open_paused()
  click_perch(tab, corner)
  expect (text_of(tab, "#lights"), text_of(tab, "#jar b")) == ("65", "11")
  expect text_of(tab, "#caption h2") == "Merak family, generation 1"
  click_perch(tab, corner)
  expect (text_of(tab, "#lights"), text_of(tab, "#jar b")) == ("65", "11")
  expect tab.count(css(".jar circle")) == 11
}

test "a click on the back wall settles nothing" {
  tab = open_paused()
  click_at(tab, Point { x: 1000.0, y: 450.0 })
  expect text_of(tab, "#jar b") == "12"
  expect text_of(tab, "#caption h2") == captions.invitation.title
}

test "a finger's first tap on a bare perch shows its caption, and only a second there settles it" {
  set_time_limit(120s)
  tab = open_phone(founding.found(1))
  is_on_map = each(false, true)
  if is_on_map { tab.tap("Star map") }
  [one, other, third] = [38, 42, 46].map(lane => {
    if is_on_map { on_chart(Spot { lane, row: 0 }) } else { on_ceiling(Spot { lane, row: 0 }) }
  }) else panic("there are three")

  swipe_to_far_end(tab)
  for at in [one, other, one] {
    tap_at(tab, at)
    expect text_of(tab, "#caption p") == "Settle a larva of the Merak family here."
    expect text_of(tab, "#jar b") == "12"
  }

  tap_at(tab, one)
  expect text_of(tab, "#caption h2") == "Merak family, generation 1"
  expect text_of(tab, "#jar b") == "11"

  // A mouse on the same device takes one click.
  click_at(tab, third)
  expect text_of(tab, "#jar b") == "10"
}

fn open_new_cave(width: Int = 1440) -> BrowserTab {
  tab = open_saved(text_of_save(founding.found(1)))
  tab.resize(width, 900)
  tab
}

fn is_settled(tab: BrowserTab, perch: Spot) -> Bool {
  Cave.restore(stored_save(tab).cave else return false).colony.is_taken(perch)
}

test "a mouse's drag along the cave settles nothing, even if it comes back, but a slip is a click" {
  set_time_limit(120s)
  tab = open_new_cave(width: 720)
  drag_through(tab, leftward)
  drag_through(tab, leftward + [leftward[0]])
  expect (text_of(tab, "#lights"), text_of(tab, "#jar b")) == ("64", "12")

  tab.resize(1440, 900)
  start = pixel_of(tab, on_ceiling(corner))
  drag_through(tab, [start, start + Point { x: 3.0, y: 0.0 }])
  expect text_of(tab, "#jar b") == "11" and is_settled(tab, corner)
}

test "a narrow window says to swipe if there's a touch screen, and otherwise to scroll" {
  set_time_limit(120s)
  (has_touch_screen, verb) = each((false, "Scroll"), (true, "Swipe"))
  tab = open_paused(has_touch_screen: has_touch_screen)
  tab.resize(720, 900)
  expect tab.is_visible("{verb} to look along the cave →")
  tab.click("Star map")
  expect tab.is_visible("{verb} to look along the map →")
}

// Everything that a click on the ceiling can be for.
type Errand = settle_in_cave | settle_on_map | pick | put_down

// The saved cave, and the picks of any drawing.
fn work_so_far(tab: BrowserTab) -> (Text?, Text) {
  (stored_text(tab), text_of(tab, ".map-bar [role=status]"))
}

fn offsets(pairs: [(Int, Int)]) -> List<Point> {
  pairs.map(((x, y)) => Point { x: F64(x), y: F64(y) })
}

test "whatever a click is for, it's one just when the mouse stays within 8 pixels of its press" {
  set_time_limit(5m)
  tab = open_saved(text_of_save(crowned()))
  errand = Errand.all[each(0..Errand.all.size)]
  if errand != :settle_in_cave { tab.click("Star map") }
  if errand == :pick { tab.click("Draw a figure") }
  if errand == :put_down { press_move(tab) }
  bare = Spot { lane: 34, row: 0 }
  at = pixel_of(tab, if errand == :settle_in_cave { on_ceiling(bare) } else { on_chart(bare) })
  start = Point { x: at.x.round(), y: at.y.round() }
  before = work_so_far(tab)
  for way in [
    offsets([(9, 0)]),
    offsets([(0, -9), (0, 0)]),
    offsets([(-6, 6), (1, 1)]),
    offsets([(3, 0), (6, 0), (9, 0)]),
    offsets([(0, 490), (0, 0)]),  // Over the stream
    offsets([(0, -90), (0, 0)]),  // Out of the picture
  ] {
    drag_through(tab, [start] + way.map(step => start + step))
    expect work_so_far(tab) == before
  }

  drag_through(tab, offsets([(0, 0), (8, 0), (-8, 0), (0, 8), (5, -6)]).map(step => start + step))
  expect work_so_far(tab) != before
}

test "a stalactite and its stalagmite give their caption, and no click or tap there settles" {
  set_time_limit(120s)
  tab = open_new_cave()
  for y in [300.0, 660.0] {
    for _ in 0..2 {
      tab.finger_down(css("main"), 207.0, y)
      tab.finger_up()
      expect text_of(tab, "#caption h2") == "A stalactite, 56 cm from its stalagmite"
    }

    point_at_pixel(tab, 207.0, 20.0)
    point_at_pixel(tab, 207.0, y)
    expect text_of(tab, "#caption h2") == "A stalactite, 56 cm from its stalagmite"
    drag_through(tab, [Point { x: 207.0, y }])
    expect text_of(tab, "#jar b") == "12"
  }
}

test "a perch that's hidden by rock can be settled by the keys, or on the star map" {
  set_time_limit(120s)
  tab = open_new_cave()
  hidden = Spot { lane: 2, row: 5 }
  if each(false, true) {
    tab.press_in(css("#cave"), "left")
    for key in List.filled(22, "left") + ["down", "enter"] { tab.press(key) }
  } else {
    tab.click("Star map")
    click_on_map(tab, [hidden])
  }

  expect is_settled(tab, hidden)
}

test "in an old cave, a column answers halfway down, and a light still answers for itself" {
  set_time_limit(5m)
  tab = open_saved(old_save())
  tab.resize(1440, 900)
  column = Spot { lane: 18, row: 5 }
  point_at(tab, perspective.project(column.x(), 1000.0, column.z()))
  expect text_of(tab, "#caption h2") == "A column"
  point_at(tab, on_ceiling(Spot { lane: 20, row: 2 }))
  expect text_of(tab, "#caption h2") == "Castor family, generation 8"
}
