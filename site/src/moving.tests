import random
import test_tabs { BrowserTab, css, wait }
import ./helpers/caves { crown, crown_and_oar, crowned, perches }
import ./helpers/keeper {
  click_on_map, click_perch, drag_through, draw, expect_buttons_in_reach, kept_figures, leftward,
  lights_and_jar, look_at_list, open_laptop, open_map, open_paused, open_phone, pixel_of, point_at,
  point_at_pixel, press_move, refusal, run_until_night, stored_text, swipe_to_far_end, tap_at,
  text_of,
}
import ./helpers/paint { is_ringed, is_rose, saved_map, shows_pick }
import ./helpers/saved_texts { text_of_save }
import ./picture/perspective { Point, on_ceiling, on_chart }
import ./rules/atlas { Figure, lines_of }
import ./rules/cave { Cave }
import ./rules/colony { Colony }
import ./rules/founding
import ./rules/rock { Rock }
import ./rules/space { Spot }

with test_tabs

const weir = Spot { lane: 19, row: 7 }

fn crown_at_weir() -> List<Spot> { perches([(19, 7), (21, 8), (23, 7), (25, 8), (27, 7)]) }

fn move_crown(tab: BrowserTab, lane: Int, row: Int) {
  press_move(tab)
  click_on_map(tab, perches([(lane, row)]))
}

fn is_choosing(tab: BrowserTab) -> Bool { tab.is_visible("Cancel") }

// Looks at the middle three stars, since a light would hide the ring of either end.
fn is_outlined_at_weir(tab: BrowserTab) -> Bool {
  rings = crown_at_weir()[1..4].count(star => shows_pick(tab, star))
  expect rings == 0 or rings == 3
  rings == 3
}

fn caption_of(tab: BrowserTab, perch: Spot) -> Text {
  point_at(tab, on_chart(perch))
  text_of(tab, "#caption p")
}

test "a click puts a figure down and settles nothing, and its new place is saved at once" {
  set_time_limit(120s)
  tab = open_map(crowned())
  press_move(tab)
  expect is_choosing(tab) and tab.count(css("dialog")) == 0
  expect text_of(tab, "#caption h2") == "Moving The Crown"
  click_on_map(tab, [weir])
  expect not is_choosing(tab)
  expect kept_figures(tab) == [Figure { name: "The Crown", picks: crown_at_weir() }]
  for (from, to) in lines_of(crown_at_weir()) {
    expect is_rose(tab, (on_chart(from) + on_chart(to)) / 2.0)
  }

  for star in crown() { expect not is_ringed(tab, on_chart(star)) }
  tab.click("Cave")
  for star in crown() + crown_at_weir()[1..4] {
    expect is_ringed(tab, on_ceiling(star), size: perspective.scale_at(star.z())) == (star.row > 1)
  }

  tab.reload()
  tab.click("Star map")
  expect look_at_list(tab) == "The Crown | 2 of 5 lit | 0 | 0" and lights_and_jar(tab) == "64 | 12"
}

test "a move ends the run and leaves the glowworms, unless the figure is put back where it was" {
  set_time_limit(3m)
  tab = open_map(crowned())
  click_on_map(tab, crown())
  run_until_night(tab, 3)
  move_crown(tab, 38, 0)
  expect look_at_list(tab) == "The Crown | 5 of 5 lit | 2 | 2"
  move_crown(tab, 34, 0)
  expect look_at_list(tab) == "The Crown | 3 of 5 lit | 0 | 2" and lights_and_jar(tab) == "69 | 7"
  for gap in perches([(34, 0), (36, 1)]) {
    expect caption_of(tab, gap).starts_with("A gap in The Crown.")
  }

  for i, star in crown() {
    expect caption_of(tab, star).contains("The Crown") == (i < 3)
  }
}

test "each refusal says why, changes nothing and lets the keeper choose again" {
  set_time_limit(120s)
  tab = open_map(crown_and_oar())
  before = stored_text(tab)
  press_move(tab)
  for (lane, row, reason) in [
    (40, 0, "A star would be off the ceiling."),
    (14, 5, "A star can't be on rock."),
    (38, 11, "A star would be off the ceiling."),
    (0, 6, "A star of The Oar can't be in another figure."),
  ] {
    click_on_map(tab, perches([(lane, row)]))
    expect refusal(tab) == reason and is_choosing(tab) and stored_text(tab) == before
  }

  click_on_map(tab, perches([(39, 0)]))
  expect kept_figures(tab)[0].picks.last() == Spot { lane: 47, row: 0 }
  press_move(tab)
  expect refusal(tab) == ""
}

test "the keys alone move a figure, starting from its first star" {
  set_time_limit(120s)
  var kept = crowned()
  kept.add_figure("The Triangle", perches([(10, 4), (12, 3), (14, 4), (10, 4)]))
  for index in [0, 1] { kept.set_tended(index, true) }
  tab = open_map(kept)
  move_crown(tab, 19, 7)
  for keys in ["enter enter", "right right enter enter"] {
    for button in ["My figures", "Move The Triangle"] {
      while not tab.is_focused(button) { tab.press("tab") }
      tab.press("enter")
    }

    for key in keys.split(' ') { tab.press(key) }
    expect not is_choosing(tab) and lights_and_jar(tab) == "64 | 12"
  }

  expect kept_figures(tab) == [
    Figure { name: "The Crown", picks: crown_at_weir(), is_tended: true },
    Figure {
      name: "The Triangle",
      picks: perches([(12, 4), (14, 3), (16, 4), (12, 4)]),
      is_tended: true,
    },
  ]
}

test "Cancel, Escape, leaving the map, beginning again and another tab's save each drop the move" {
  set_time_limit(3m)
  tab = open_map(crowned())
  before = stored_text(tab)
  press_move(tab)
  point_at(tab, on_chart(weir))
  expect is_outlined_at_weir(tab)
  way = each("cancel", "escape", "leave", "begin again", "other tab")
  match way {
    "cancel" => tab.click("Cancel")
    "escape" => tab.press("escape")
    "leave" => for sight in ["Cave", "Star map"] { tab.click(sight) }
    "begin again" => for button in ["Journal", "Begin a new cave", "Leave it"] { tab.click(button) }
    else => click_perch(open_paused(), crown()[0])
  }

  expect not is_choosing(tab) and tab.is_visible("My figures")
  point_at(tab, on_chart(weir))
  expect not is_outlined_at_weir(tab)
  expect (stored_text(tab) == before) == (way is "cancel" | "escape" | "leave")
  expect kept_figures(tab).map(it => it.picks) == if way == "begin again" { [] } else { [crown()] }
}

test "the outline starts on the figure, follows the pointer with dashes, and can leave the ceiling" {
  set_time_limit(120s)
  tab = open_map(crowned())
  press_move(tab)
  expect crown().all(star => shows_pick(tab, star)) and not is_outlined_at_weir(tab)
  point_at(tab, on_chart(weir))
  expect is_outlined_at_weir(tab) and not crown().any(star => shows_pick(tab, star))
  (from, to) = (on_chart(crown_at_weir()[1]), on_chart(crown_at_weir()[2]))
  along = (to - from) / from.distance_to(to)
  expect [27.5, 33.5, 39.5].map(far => is_rose(tab, from + along * far)) == [true, false, true]

  // The last star would be in lane 48.
  point_at(tab, on_chart(Spot { lane: 40, row: 3 }))
  expect is_rose(tab, perspective.chart_point(4850.0, 700.0) + Point { x: 0.0, y: 9.0 })
}

test "until it's put down, a figure is tended and saved in its old place, with no outline" {
  set_time_limit(3m)
  tab = open_map(crowned())
  for control in ["My figures", "Tend The Crown", "Move The Crown"] { tab.click(control) }
  point_at(tab, on_chart(weir))
  tab.press("3")
  while text_of(tab, "#night") != "2" { wait(250ms) }
  tab.press("p")
  expect is_outlined_at_weir(tab) and lights_and_jar(tab) == "69 | 7"
  while_choosing = saved_map(tab)
  point_at(tab, on_chart(weir))
  expect is_outlined_at_weir(tab) and saved_map(tab) == while_choosing
  tab.press("escape")
  expect not is_choosing(tab) and saved_map(tab) == while_choosing
  expect kept_figures(tab)[0].picks == crown()
  expect look_at_list(tab) == "The Crown | 5 of 5 lit | 0 | 0"
}

test "if another tab erases the figure that's being moved, it goes from this one with its outline" {
  set_time_limit(120s)
  tab = open_map(crowned())
  press_move(tab)
  point_at(tab, on_chart(weir))
  other = open_paused()
  for button in ["Star map", "My figures", "Erase The Crown", "Erase it"] { other.click(button) }
  expect not is_choosing(tab) and not is_outlined_at_weir(tab) and look_at_list(tab) == ""
  expect not crown().any(star => is_ringed(tab, on_chart(star)) or shows_pick(tab, star))
}

test "the guide explains moving, and a move outlasts it and Currents" {
  set_time_limit(120s)
  tab = open_map(crowned())
  press_move(tab)
  for button in ["Currents", "Guide"] { tab.click(button) }
  expect tab.is_visible("Move a figure")
  tab.press("escape")
  click_on_map(tab, [weir])
  expect kept_figures(tab)[0].picks == crown_at_weir()
}

test "a double click on Move puts nothing down, and one on the new place settles nothing" {
  set_time_limit(120s)
  tab = open_map(crowned())
  tab.click("My figures")
  tab.double_click("Move The Crown")
  expect is_choosing(tab) and refusal(tab) == ""
  tab.double_click(css("#cave"))
  expect kept_figures(tab)[0].picks != crown() and lights_and_jar(tab) == "64 | 12"
}

test "on a phone, a swipe puts nothing down, and it takes two taps on one perch" {
  set_time_limit(120s)
  tab = open_phone(crowned())
  for button in ["Star map", "My figures"] { tab.tap(button) }
  move = tab.bounding_box("Move The Crown")
  expect 0.0 <= move.x and move.x + move.width <= 390.0 and move.y + move.height <= 800.0
  chart = tab.bounding_box(css("#cave"))
  tab.tap("Move The Crown")
  expect tab.bounding_box(css("#cave")) == chart
  swipe_to_far_end(tab)
  expect_buttons_in_reach(tab, 390, 800)
  tap_at(tab, on_chart(crown()[0]))
  tab.finger_down(css(".stage"), 20.0, 150.0)
  tab.finger_move(css(".stage"), 280.0, 150.0)
  tab.finger_up()
  tap_at(tab, on_chart(weir))
  expect is_outlined_at_weir(tab) and kept_figures(tab)[0].picks == crown()
  tap_at(tab, on_chart(weir))
  expect not is_choosing(tab) and kept_figures(tab)[0].picks == crown_at_weir()
  tap_at(tab, on_chart(crown_at_weir()[1]))
  expect text_of(tab, "#caption p").starts_with("A gap in The Crown.")
  expect lights_and_jar(tab) == "64 | 12"
}

test "a mouse's drag puts no figure down, and picks no star" {
  set_time_limit(3m)
  tab = open_map(crowned())
  click_on_map(tab, crown())
  run_until_night(tab, 3)
  tab.resize(720, 900)
  press_move(tab)
  drag_through(tab, leftward)
  expect is_choosing(tab) and kept_figures(tab)[0].picks == crown()
  tab.click("Cancel")
  expect look_at_list(tab) == "The Crown | 5 of 5 lit | 2 | 2"

  tab.click("Draw a figure")
  drag_through(tab, leftward)
  expect text_of(tab, "#caption p").starts_with("0 stars and 0 lines so far.")
}

fn open_with_tent() -> BrowserTab {
  tab = open_map(founding.found(1))
  tab.resize(1440, 900)
  draw(tab, "The Tent", perches([(3, 7), (4, 8), (5, 7)]))
  tab
}

test "the arrows step from the figure, wherever the mouse is, and a click goes where it points" {
  set_time_limit(120s)
  tab = open_with_tent()
  tab.click("My figures")
  move = tab.bounding_box("Move The Tent")
  tab.click("Move The Tent")
  point_at_pixel(tab, move.x + move.width / 2.0 + 1.0, move.y + move.height / 2.0)
  for key in ["left", "enter"] { tab.press(key) }
  expect kept_figures(tab)[0].picks[0] == Spot { lane: 2, row: 7 }

  elsewhere = Spot { lane: 30, row: 3 }
  press_move(tab, figure: "The Tent")
  tab.press("right")
  point_at(tab, on_chart(elsewhere))
  for key in ["right", "enter"] { tab.press(key) }
  expect kept_figures(tab)[0].picks[0] == Spot { lane: 4, row: 7 }

  press_move(tab, figure: "The Tent")
  click_on_map(tab, [elsewhere])
  expect kept_figures(tab)[0].picks[0] == elsewhere
}

const arrows = [("left", -1, 0), ("right", 1, 0), ("up", 0, -1), ("down", 0, 1)]

// Everything that a pointer can do in a move, short of putting the figure down.
type Gesture = point | drag | tap | leave

// Returns the perch that the pointer is left on, if any.
fn make(tab: BrowserTab, gesture: Gesture, perch: Spot) -> Spot? {
  pixel = pixel_of(tab, on_chart(perch))
  match gesture {
    :point => point_at(tab, on_chart(perch))
    :drag => drag_through(tab, [pixel + Point { x: 40.0, y: 0.0 }, pixel])
    :tap => tap_at(tab, on_chart(perch))
    :leave => {
      point_at(tab, on_chart(perch))
      tab.hover("Pause")
      return none
    }
  }

  perch
}

test "however the arrows and the pointer take turns, the arrows go their own way, and Enter takes the outline" {
  set_time_limit(5m)
  var kept = Cave(1, Rock(), Colony(), []), rng = random.new(each(1..=3))
  var home = Spot { lane: 20, row: 1 }
  kept.add_figure("The Oar", perches([(20, 1), (22, 1), (24, 1)]))
  tab = open_map(kept)
  for _ in 0..5 {
    press_move(tab, figure: "The Oar")
    var stepped = home, outlined = home
    for _ in 0..5 {
      if rng.below(2) == 0 {
        (key, by_lanes, by_rows) = arrows[rng.below(4)]
        tab.press(key)
        stepped = stepped.shifted(by_lanes, by_rows) else stepped
        outlined = stepped
      } else {
        // A tap on the outline would put it down.
        choices = space.all_spots.filter(it => 10 <= it.lane < 35 and it.row < 9 and it != outlined)
        outlined =
          make(tab, Gesture.all[rng.below(4)], choices[rng.below(choices.size)]) else stepped
      }

      expect shows_pick(tab, outlined)
    }

    tab.press("enter")
    home = outlined
    expect not is_choosing(tab) and kept_figures(tab)[0].picks[0] == home
  }
}

test "neither Backspace nor a refused click loses the arrows' place" {
  set_time_limit(120s)
  tab = open_laptop(text_of_save(crowned()))
  tab.click("Star map")
  press_move(tab)
  is_refused = each(false, true)
  if is_refused {
    for key in ["left", "down"] { tab.press(key) }
    click_on_map(tab, perches([(40, 0)]))
    expect refusal(tab) == "A star would be off the ceiling."
  } else {
    for key in ["left", "backspace"] { tab.press(key) }
  }

  for key in ["left", "enter"] { tab.press(key) }
  expect kept_figures(tab)[0].picks[0] == Spot { lane: 36, row: if is_refused { 1 } else { 0 } }
  expect text_of(tab, "#jar b") == "12"
}
