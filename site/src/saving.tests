import test_tabs { css, wait }
import ./keeper { click_perch, open_paused, open_saved, run_until_night, text_of }
import ./rules/founding
import ./rules/space { Spot }

with test_tabs

const corner = Spot { lane: 47, row: 0 }

test "a reload brings back the night, the larvae and the stones, even straight after a change" {
  set_time_limit(120s)
  tab = open_paused()
  run_until_night(tab, 2)
  tab.press_in("Stone 2, a slab", "right")
  click_perch(tab, corner)
  (figures, stone) = (text_of(tab, "header dd"), tab.bounding_box("Stone 2, a slab"))
  tab.reload()
  expect text_of(tab, "header dd") == figures and tab.bounding_box("Stone 2, a slab") == stone
  expect (text_of(tab, "#night"), text_of(tab, "#jar b")) == ("2", "11")
}

test "two tabs keep one cave, and the one that isn't being used pauses" {
  set_time_limit(120s)
  first = open_paused()
  wait(1s)
  second = open_paused()
  first.click("1×")
  wait(1s)
  click_perch(second, corner)
  wait(1s)
  expect first.attribute("Pause", "aria-pressed") == "true"
  click_perch(first, Spot { lane: 45, row: 0 })
  wait(20s)
  expect text_of(first, "#lights") == "66" and text_of(second, "#lights") == "66"
}

test "a saved cave in which two larvae share a perch is refused, and the keeper is told" {
  kept = founding.found(1)
  [one, other] = [0, 1].map(i => kept.colony.worms[i].perch) else panic("there are two")
  text = json.encode(Saved { cave: kept.snapshot() })
  perch = `"perch":{"lane":L,"row":R}`
  tab = open_saved(
    text.replace(
      perch.replace("L", "{one.lane}").replace("R", "{one.row}"),
      perch.replace("L", "{other.lane}").replace("R", "{other.row}"),
    )
  )

  expect tab.has_text(css(".toast"), "couldn't be read")
}
