import test_tabs { css, wait }
import ./helpers/keeper { open_laptop, open_paused, run_until_night, text_of }
import ./helpers/saved_texts { text_of_save }
import ./rules/cave { Cave }
import ./rules/colony { Colony }
import ./rules/founding

with test_tabs

test "a night lasts six seconds at four times the pace, and none pass while it's paused" {
  set_time_limit(120s)
  tab = open_paused()
  wait(30s)
  tab.click("4×")
  wait(5500ms)
  expect text_of(tab, "#night") == "1"
  wait(1s)
  expect text_of(tab, "#night") == "2"
  tab.click("Pause")
  wait(30s)
  expect text_of(tab, "#night") == "2"
  expect tab.attribute("4×", "aria-pressed") == "false" and tab.is_visible("Paused")
  tab.click("Pause")
  expect tab.attribute("4×", "aria-pressed") == "true" and not tab.is_visible("Paused")
}

test "the shortcuts do what the guide says" {
  set_time_limit(120s)
  tab = open_paused()
  for (key, button) in [("2", "4×"), ("3", "16×"), ("1", "1×"), ("p", "Pause"), ("c", "Currents")] {
    tab.press(key)
    expect tab.attribute(button, "aria-pressed") == "true"
  }

  for (key, heading) in [("j", "Field journal"), ("?", "Keeping the cave")] {
    tab.press(key)
    expect text_of(tab, "dialog h2") == heading
    tab.press("escape")
  }

  tab.press("m")
  expect tab.is_visible("Save this map")
  tab.press("m")
  expect not tab.is_visible("Save this map")
}

test "sound is off until it's asked for, and a night can pass with it on" {
  set_time_limit(120s)
  tab = open_paused()
  expect tab.attribute("Sound", "aria-pressed") == "false"
  tab.click("Sound")
  run_until_night(tab, 2)
  expect tab.attribute("Sound", "aria-pressed") == "true"
}

test "the whole page fits a phone, a tablet and a laptop, with no caption cut off" {
  set_time_limit(120s)
  tab = open_paused()
  for (width, height) in [(360, 740), (768, 1024), (1024, 640), (1440, 800)] {
    tab.resize(width, height)
    expect not tab.overflows_horizontally(css("html"))
    expect tab.bounding_box(css("main")).height == F64(height)
    (caption, words) = (tab.bounding_box(css("#caption")), tab.bounding_box(css("#caption p")))
    expect words.y + words.height <= caption.y + caption.height
  }
}

test "a cave with no glowworms is dark, and has no constellation to look for" {
  tab = open_laptop(text_of_save(Cave(1, founding.found(1).rock, Colony(), [])))
  expect text_of(tab, "#lights, #glow, #generation") == "0 | 0% dark | 0"
  tab.click("Star map")
  expect text_of(tab, "#caption h2") == "0 constellations"
  expect text_of(tab, "#caption p")
    == "Four or more lights close together make a figure. You can settle larvae here too."
}

test "nothing breaks when someone presses things at random" {
  set_time_limit(5m)
  tab = open_paused()
  tab.run_random_steps(30)
  expect text_of(tab, "h1") == "The Glowworm Ceiling"
}
