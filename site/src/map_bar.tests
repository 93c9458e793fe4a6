import test_tabs { BrowserTab, css }
import ./helpers/keeper { expect_buttons_in_reach, open_paused, open_phone, swipe_to_far_end }
import ./rules/founding

with test_tabs

test "on a phone, the map hints at a swipe, and its buttons stay in reach after one" {
  set_time_limit(120s)
  tab = open_phone(founding.found(1))
  tab.tap("Star map")
  if each(false, true) { tab.tap("Draw a figure") }
  expect tab.is_visible("Swipe to look along the map →")
  expect_buttons_in_reach(tab, 390, 800)
  swipe_to_far_end(tab)
  expect_buttons_in_reach(tab, 390, 800)
  tab.tap("Currents")
  tab.resize(360, 740)
  expect_buttons_in_reach(tab, 360, 740)
}

test "the map's buttons are off the chart in any window" {
  set_time_limit(120s)
  tab = open_paused()
  tab.click("Star map")
  tab.click("Currents")
  if each(false, true) { tab.click("Draw a figure") }
  for (width, height) in [(360, 740), (768, 1024), (1024, 640), (1248, 720), (1920, 720)] {
    tab.resize(width, height)
    expect_buttons_in_reach(tab, width, height)
    expect tab.is_visible("Scroll to look along the map →") == (width < height)
  }
}
