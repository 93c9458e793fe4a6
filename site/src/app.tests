import test_tabs { css, wait }
import ./helpers/keeper {
  drag_through, lights_and_jar, open_laptop, open_paused, point_at, run_until_night, text_of,
}
import ./helpers/paint { wait_for_downloads }
import ./helpers/saved_texts { text_of_save }
import ./picture/perspective { Point }
import ./rules/cave { Cave }
import ./rules/colony { Colony }
import ./rules/founding
import ./rules/space

with test_tabs

test "the README's first visit works as it's shown" {
  set_time_limit(5m)
  tab = open_laptop(text_of_save(founding.found(each(1, 2, 999_999))))
  for perch in space.all_spots {
    point_at(tab, perspective.on_ceiling(perch))
    if text_of(tab, "#caption p").starts_with("Settle a larva") { break }
  }

  tab.pointer_down()
  tab.pointer_up()
  expect lights_and_jar(tab) == "65 | 11"

  cairn = tab.bounding_box("Stone 7, a cairn")
  grip = Point { x: cairn.x + cairn.width / 2.0, y: cairn.y + cairn.height / 2.0 }
  drag_through(tab, [grip, grip + Point { x: 60.0, y: 0.0 }])
  expect tab.bounding_box("Stone 7, a cairn").x.is_near(cairn.x + 60.0, 1.0)
  expect tab.is_visible("Shelter")

  run_until_night(tab, 4)
  for button in ["Star map", "Save this map"] { tab.click(button) }
  wait_for_downloads(tab, 1)
  expect tab.downloads()[0].name == "glowworm-ceiling-night-4.png"
}

test "a night lasts six seconds at four times the pace, and none pass while it's paused" {
  set_time_limit(120s)
  tab = open_paused()
  wait(30s)
  tab.click("4×")
  wait(5500ms)
  expect text_of(tab, "#night") == "1"
  wait(1s)
  expect text_of(tab, "#night") == "2"
  tab.click("Pause")
  wait(30s)
  expect text_of(tab, "#night") == "2"
  expect tab.attribute("4×", "aria-pressed") == "false" and tab.is_visible("Paused")
  tab.click("Pause")
  expect tab.attribute("4×", "aria-pressed") == "true" and not tab.is_visible("Paused")
}

test "the shortcuts do what the guide says" {
  set_time_limit(120s)
  tab = open_paused()
  for (key, button) in [("2", "4×"), ("3", "16×"), ("1", "1×"), ("p", "Pause"), ("c", "Currents")] {
    tab.press(key)
    expect tab.attribute(button, "aria-pressed") == "true"
  }

  for (key, heading) in [("j", "Field journal"), ("?", "Keeping the cave")] {
    tab.press(key)
    expect text_of(tab, "dialog h2") == heading
    tab.press("escape")
  }

  tab.press("m")
  expect tab.is_visible("Save this map")
  tab.press("m")
  expect not tab.is_visible("Save this map")
}

test "sound is off until it's asked for, and a night can pass with it on" {
  set_time_limit(120s)
  tab = open_paused()
  expect tab.attribute("Sound", "aria-pressed") == "false"
  tab.click("Sound")
  run_until_night(tab, 2)
  expect tab.attribute("Sound", "aria-pressed") == "true"
}

test "the whole page fits a phone, a tablet and a laptop, with no caption cut off" {
  set_time_limit(120s)
  tab = open_paused()
  for (width, height) in [(360, 740), (768, 1024), (1024, 640), (1440, 800)] {
    tab.resize(width, height)
    expect not tab.overflows_horizontally(css("html"))
    expect tab.bounding_box(css("main")).height == F64(height)
    (caption, words) = (tab.bounding_box(css("#caption")), tab.bounding_box(css("#caption p")))
    expect words.y + words.height <= caption.y + caption.height
  }
}

test "a cave with no glowworms is dark, and has no constellation to look for" {
  tab = open_laptop(text_of_save(Cave(1, founding.found(1).rock, Colony(), [])))
  expect text_of(tab, "#lights, #glow, #generation") == "0 | 0% dark | 0"
  tab.click("Star map")
  expect text_of(tab, "#caption h2") == "0 constellations"
  expect text_of(tab, "#caption p")
    == "Four or more lights close together make a figure. You can settle larvae here too."
}

test "nothing breaks when someone presses things at random" {
  set_time_limit(5m)
  tab = open_paused()
  tab.run_random_steps(30)
  expect text_of(tab, "h1") == "The Glowworm Ceiling"
}
