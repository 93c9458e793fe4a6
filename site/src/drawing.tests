import test_tabs { BrowserTab, css }
import ./helpers/caves { crown, crowned, perches, row_of }
import ./helpers/keeper {
  click_on_map, draw, finish_as, kept_figures, open_laptop, open_map, open_paused, open_phone,
  open_saved, point_at, refusal, swipe_to_far_end, tap_at, text_of,
}
import ./helpers/paint { ink_and_edge, is_ringed, is_rose, saved_map, shows_pick }
import ./helpers/png { Picture }
import ./helpers/saved_texts { text_of_save }
import ./picture/charted_figures
import ./picture/perspective { Point, on_chart }
import ./rules/atlas { Figure }
import ./rules/founding
import ./rules/space { Spot }

with test_tabs

fn progress(tab: BrowserTab) -> Text { text_of(tab, "#caption p").cut_text(" so far.").0 }

test "a figure is drawn with the pointer and saved at once, and picking settles nothing" {
  set_time_limit(120s)
  tab = open_map(founding.found(1))
  draw(tab, "  The Crown ", crown())
  expect kept_figures(tab) == [Figure { name: "The Crown", picks: crown() }]
  expect (text_of(tab, "#lights"), text_of(tab, "#jar b")) == ("64", "12")
  for star in crown() { expect is_ringed(tab, on_chart(star)) }
  for i in 1..5 {
    expect is_rose(tab, (on_chart(crown()[i - 1]) + on_chart(crown()[i])) / 2.0)
  }

  expect text_of(tab, "#caption p").starts_with("Look for The Crown.")
}

test "picks are taken back last first, and a double click is one pick" {
  set_time_limit(120s)
  tab = open_map(founding.found(1))
  tab.click("Draw a figure")
  click_on_map(tab, [0, 1, 2, 2, 0].map(i => crown()[i]))
  expect progress(tab) == "3 stars and 3 lines"
  for left in [
    "3 stars and 2 lines",
    "2 stars and 1 line",
    "1 star and 0 lines",
    "0 stars and 0 lines",
    "0 stars and 0 lines",
  ] {
    tab.click("Take back")
    expect progress(tab) == left
  }
}

test "Cancel, Escape, leaving the map and beginning again each drop the drawing" {
  set_time_limit(120s)
  tab = open_map(crowned())
  tab.click("Draw a figure")
  click_on_map(tab, row_of(3, 9))
  tab.type("Name", "camp 1")
  expect shows_pick(tab, row_of(3, 9)[0])
  way = each("cancel", "escape", "leave", "begin again")
  match way {
    "cancel" => tab.click("Cancel")
    "escape" => tab.press("escape")
    "leave" => for sight in ["Cave", "Star map"] { tab.click(sight) }
    else => for button in ["Journal", "Begin a new cave", "Leave it"] { tab.click(button) }
  }

  expect not shows_pick(tab, row_of(3, 9)[0])
  expect kept_figures(tab).size == Int(way != "begin again")
  tab.click("Draw a figure")
  expect progress(tab) == "0 stars and 0 lines" and tab.value("Name") == ""
}

test "a drawing outlasts Currents and the guide, and is left off the saved map" {
  set_time_limit(120s)
  tab = open_map(crowned())
  plain = saved_map(tab)
  tab.click("Draw a figure")
  click_on_map(tab, row_of(3, 9))
  for button in ["Currents", "Star map", "Guide"] { tab.click(button) }
  tab.press("escape")
  expect saved_map(tab) == plain and progress(tab) == "3 stars and 2 lines"
}

fn walk(tab: BrowserTab, from: Spot, to: Spot) {
  for _ in 0..(to.lane - from.lane).abs() {
    tab.press(if to.lane > from.lane { "right" } else { "left" })
  }

  for _ in 0..(to.row - from.row).abs() {
    tab.press(if to.row > from.row { "down" } else { "up" })
  }
}

fn has_ring(map: Picture, star: Spot) -> Bool {
  [x, y] = [on_chart(star).x, on_chart(star).y].map(it => (1.5 * it).to_int_clamped())
    else panic("there are two")
  map.green_at(x, y) < 40 and [9, 10].any(down => map.green_at(x, y + down) > 120)
}

test "the keys alone draw a triangle, which is on the saved map with its name and its rings" {
  set_time_limit(3m)
  fresh = founding.found(1)
  tab = open_saved(text_of_save(fresh))
  tab.press("m")
  while not tab.is_focused("Draw a figure") { tab.press("tab") }
  for key in ["enter", "left"] { tab.press(key) }
  path = perches([(24, 4), (10, 4), (12, 3), (14, 4), (10, 4), (10, 1)])
  for i in 1..path.size {
    walk(tab, path[i - 1], path[i])
    tab.press("enter")
  }

  expect progress(tab) == "4 stars and 4 lines"
  for key in ["backspace", "tab"] { tab.press(key) }
  expect tab.is_focused("Name")
  tab.type("Name", "The Candles")
  tab.press("backspace")
  expect progress(tab) == "3 stars and 3 lines"
  tab.press("enter")
  expect kept_figures(tab) == [Figure { name: "The Candle", picks: path[1..5] }]

  first = saved_map(tab)
  map = png.decode(first)
  lit = fresh.colony.worms.map(worm => worm.perch)
  expect path[1..4].map(star => has_ring(map, star)) == [true, false, true]
  expect ink_and_edge(map, charted_figures.lay_out(kept_figures(tab), lit)[0].label).0 > 100
  tab.press("c")
  expect tab.is_visible("Midges") and saved_map(tab) == first
  tab.reload()
  tab.press("m")
  expect saved_map(tab) == first
}

test "each refusal says why, and keeps the picks" {
  set_time_limit(3m)
  tab = open_map(crowned())
  stars = row_of(13, 7)
  draw(tab, "The Oar", stars[..2])
  expect refusal(tab) == "A figure needs at least 3 stars."
  click_on_map(tab, perches([(18, 5)]))
  expect refusal(tab) == "A star can't be on rock."
  click_on_map(tab, perches([(40, 1)]))
  expect refusal(tab) == "A star of The Crown can't be in another figure."
  click_on_map(tab, stars[2..12])
  expect refusal(tab) == ""
  click_on_map(tab, stars[12..])
  expect refusal(tab) == "A figure can have at most 12 stars."
  click_on_map(tab, stars[..1])
  for (name, reason) in [
    ("the crown", "Another of your figures has that name."),
    ("   ", "A figure needs a name."),
    ("abcdefghijklmnopqrstuvwxy", "A name can have at most 24 characters."),
  ] {
    finish_as(tab, name)
    expect refusal(tab) == reason and tab.value("Name") == name
  }

  finish_as(tab, "Te Wētā <b>")
  expect kept_figures(tab)[1..] == [Figure { name: "Te Wētā <b>", picks: stars[..12] + stars[..1] }]
  point_at(tab, on_chart(stars[0]))
  expect text_of(tab, "#caption p").starts_with("A gap in Te Wētā <b>.")
}

test "with eight figures, the keeper is told at once that there can't be a ninth" {
  var kept = crowned()
  for row in [0, 1, 3, 4, 5, 6, 7] { kept.add_figure("{row}", row_of(3, row)) }
  tab = open_map(kept)
  tab.click("Draw a figure")
  expect tab.is_visible("You can keep only 8 figures. Erase one to draw another.")
  expect not tab.is_visible("Finish")
}

test "another tab's new figure shows here, and a drawing that shares its star can't be finished" {
  set_time_limit(120s)
  tab = open_map(founding.found(1))
  tab.click("Draw a figure")
  click_on_map(tab, row_of(3, 7) + crown()[..1])
  other = open_paused()
  other.click("Star map")
  draw(other, "The Crown", crown())
  expect is_ringed(tab, on_chart(crown()[4]))
  finish_as(tab, "The Oar")
  expect refusal(tab) == "A star of The Crown can't be in another figure."
  for button in ["Take back", "Finish"] { tab.click(button) }
  expect kept_figures(tab).map(figure => figure.picks) == [crown(), row_of(3, 7)]
}

test "on a phone, a tap picks a star and a swipe picks nothing, and then settling takes two taps" {
  set_time_limit(120s)
  tab = open_phone(founding.found(1))
  for button in ["Star map", "Draw a figure"] { tab.tap(button) }
  stars = perches([(3, 6), (6, 7), (44, 1)])
  for star in stars[..2] { tap_at(tab, on_chart(star)) }
  swipe_to_far_end(tab)
  tap_at(tab, on_chart(stars[2]))
  tab.type("Name", "The Bridge")
  tab.tap("Finish")
  expect kept_figures(tab) == [Figure { name: "The Bridge", picks: stars }]
  tap_at(tab, on_chart(stars[2]))
  expect text_of(tab, "#caption p").starts_with("A gap in The Bridge.")
    and text_of(tab, "#jar b") == "12"
  tap_at(tab, on_chart(stars[2]))
  expect text_of(tab, "#caption p").starts_with("A star of The Bridge.")
    and text_of(tab, "#jar b") == "11"

  // The chart doesn't move as the next drawing begins.
  chart = tab.bounding_box(css("#cave"))
  tab.tap("Draw a figure")
  expect tab.bounding_box(css("#cave")) == chart
}

test "pointing at a perch that can't be picked says why in the caption, and refuses nothing" {
  set_time_limit(120s)
  tab = open_laptop(text_of_save(crowned()))
  for button in ["Star map", "Draw a figure"] { tab.click(button) }
  click_on_map(tab, perches([(10, 4), (12, 3)]))
  for (lane, row, title, advice) in [
    (18, 5, "A stalactite, 14 cm from its stalagmite", "A star can't be on rock."),
    (40, 1, "An open perch with few midges", "A star of The Crown can't be in another figure."),
  ] {
    point_at(tab, on_chart(Spot { lane, row }))
    expect text_of(tab, "#caption h2") == title
    expect text_of(tab, "#caption p") == "2 stars and 1 line so far. {advice}"
    expect refusal(tab) == ""
  }
}
