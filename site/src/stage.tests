import test_tabs
import ./keeper { color_at, open_paused }
import ./picture/perspective { on_water, project }

with test_tabs

test "the currents show shelter to the right of a cairn, and a pool to the left of a slab" {
  tab = open_paused()
  (lee, pool) = (project(1150.0, 0.0, 1300.0), on_water(680.0, 260.0))
  (lee_before, pool_before) = (color_at(tab, lee), color_at(tab, pool))
  tab.click("Currents")
  expect color_at(tab, lee).g > lee_before.g + 25
  expect color_at(tab, pool).r > pool_before.r + 15
  tab.click("Currents")
  expect color_at(tab, lee) == lee_before and not tab.is_visible("Shelter")
  tab.hover("Stone 2, a slab")
  expect tab.is_visible("Shelter")
}
