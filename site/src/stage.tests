import test_tabs
import ./keeper { color_at, open_paused, point_at, text_of }
import ./picture/perspective { on_ceiling, on_chart, on_water, project }
import ./rules/space { Spot }

with test_tabs

test "the currents show shelter to the right of a cairn, and a pool to the left of a slab" {
  tab = open_paused()
  (lee, pool) = (project(1150.0, 0.0, 1300.0), on_water(680.0, 260.0))
  (lee_before, pool_before) = (color_at(tab, lee), color_at(tab, pool))
  tab.click("Currents")
  expect color_at(tab, lee).g > lee_before.g + 25
  expect color_at(tab, pool).r > pool_before.r + 15
  tab.click("Currents")
  expect color_at(tab, lee) == lee_before and not tab.is_visible("Shelter")
  tab.hover("Stone 2, a slab")
  expect tab.is_visible("Shelter")
}

test "four larvae that are settled on the star map make a constellation, and shine in the cave" {
  set_time_limit(120s)
  tab = open_paused()
  perches = [38, 41, 44, 47].map(lane => Spot { lane, row: 0 })
  between = (on_chart(perches[2]) + on_chart(perches[3])) * 0.5
  expect color_at(tab, on_ceiling(perches[0])).g < 60
  tab.click("Star map")
  expect text_of(tab, "#caption h2") == "6 constellations" and color_at(tab, between).r < 25
  for perch in perches {
    point_at(tab, on_chart(perch))
    tab.pointer_down()
    tab.pointer_up()
  }

  tab.click("Save this map")
  expect text_of(tab, "#caption h2") == "7 constellations" and color_at(tab, between).r > 30
  expect test_tabs.becomes_true(5s, () => tab.downloads().size == 1)
  expect tab.downloads()[0].name == "glowworm-ceiling-night-1.png"
  expect tab.downloads()[0].body[1..4] == "PNG"
  tab.click("Cave")
  expect perches.all(perch => color_at(tab, on_ceiling(perch)).g > 200)
}
