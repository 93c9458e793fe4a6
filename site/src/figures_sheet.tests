import test_tabs { BrowserTab, css }
import ./helpers/caves { crown, crown_and_oar, crowned }
import ./helpers/keeper {
  click_on_map, draw, lights_and_jar, listed, look_at_list, open_map, run_until_night, store,
  stored_save,
}
import ./helpers/saved_texts { text_of_save }
import ./rules/founding

with test_tabs

test "the list follows a figure's stars and runs, and erases it once the keeper is sure" {
  set_time_limit(3m)
  tab = open_map(founding.found(1))
  draw(tab, "  The Crown ", crown())
  expect look_at_list(tab) == "The Crown | 0 of 5 lit | 0 | 0"
  click_on_map(tab, crown())
  run_until_night(tab, 3)
  expect look_at_list(tab) == "The Crown | 5 of 5 lit | 2 | 2"
  run_until_night(tab, 4)
  for button in ["My figures", "Erase The Crown", "Keep it"] { tab.click(button) }
  expect listed(tab) == "The Crown | 1 of 5 lit | 0 | 2"
  for button in ["Erase The Crown", "Erase it"] { tab.click(button) }
  expect tab.is_visible("You haven't drawn a figure yet.")
  tab.click("Close")
  expect lights_and_jar(tab) == "69 | 7" and stored_save(tab).atlas.figures.is_empty()
}

test "a figure is tended from the next dawn until it's switched off, even after a reload" {
  set_time_limit(3m)
  tab = open_map(crowned())
  tab.click("My figures")
  expect not tab.is_checked("Tend The Crown")
  for control in ["Tend The Crown", "Close"] { tab.click(control) }
  expect lights_and_jar(tab) == "64 | 12" and stored_save(tab).atlas.figures[0].is_tended
  run_until_night(tab, 5)
  tab.reload()
  expect lights_and_jar(tab) == "70 | 6"
  for button in ["Star map", "My figures"] { tab.click(button) }
  expect listed(tab) == "The Crown | 5 of 5 lit | 0 | 2" and tab.is_checked("Tend The Crown")
  tab.click("Tend The Crown")
  expect not stored_save(tab).atlas.figures[0].is_tended
}

test "a new name is held to the same rules, shown just as it was typed, and saved at once" {
  set_time_limit(120s)
  tab = open_map(crown_and_oar())
  for button in ["My figures", "Rename The Oar"] { tab.click(button) }
  expect tab.value("New name") == "The Oar"
  tab.type("New name", "THE CROWN")
  tab.press("enter")
  expect tab.is_visible("Another of your figures has that name.")
  tab.press("escape")
  tab.click("Rename The Oar")
  tab.type("New name", " Te Wētā <b>")
  tab.click("Rename it")
  expect listed(tab) == "The Crown | 0 of 5 lit | 0 | 0 | Te Wētā <b> | 0 of 3 lit | 0 | 0"
  expect stored_save(tab).atlas.figures[1].name == "Te Wētā <b>"
}

test "if another tab erases a figure while this one is asking, no other figure is changed" {
  set_time_limit(120s)
  var kept = crown_and_oar()
  tab = open_map(kept)
  verb = each("Erase", "Rename")
  for button in ["My figures", "{verb} The Crown"] { tab.click(button) }
  kept.erase_figure(0)
  store(tab, text_of_save(kept))
  tab.click("{verb} it")
  expect listed(tab) == "The Oar | 0 of 3 lit | 0 | 0"
}
