import test_tabs { wait }
import ./keeper { open_paused, text_of }

with test_tabs

test "a night lasts six seconds at four times the pace, and none pass while it's paused" {
  tab = open_paused()
  wait(30s)
  tab.click("4×")
  wait(5500ms)
  expect text_of(tab, "#night") == "1"
  wait(1s)
  expect text_of(tab, "#night") == "2"
  tab.click("Pause")
  wait(30s)
  expect text_of(tab, "#night") == "2"
  expect tab.attribute("4×", "aria-pressed") == "false"
  tab.click("Pause")
  expect tab.attribute("4×", "aria-pressed") == "true"
}
