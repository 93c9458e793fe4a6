// These go from one errand to another. drawing.tests and moving.tests have each by itself.
import test_tabs { BrowserTab, css }
import ./helpers/caves { crowned, perches }
import ./helpers/keeper { click_on_map, open_laptop, press_move, refusal, stored_text, text_of }
import ./helpers/saved_texts { text_of_save }

with test_tabs

fn open_crowned_map() -> BrowserTab {
  tab = open_laptop(text_of_save(crowned()))
  tab.click("Star map")
  tab
}

fn expect_label_to_end(tab: BrowserTab, ending: Str) {
  expect tab.attribute(css("#cave"), "aria-label")
    == "The ceiling. The arrow keys choose a perch, and {ending}"
}

test "the ceiling's label tells a screen reader what Enter will do" {
  set_time_limit(120s)
  tab = open_crowned_map()
  expect_label_to_end(tab, "Enter settles a larva there.")
  tab.click("Draw a figure")
  expect_label_to_end(tab, "Enter picks a star there.")
  tab.press("escape")
  expect_label_to_end(tab, "Enter settles a larva there.")
  press_move(tab)
  expect_label_to_end(tab, "Enter puts the figure down there.")
}

test "a refusal goes with the drawing or the move that it's about" {
  set_time_limit(120s)
  tab = open_crowned_map()
  before = stored_text(tab)
  tab.click("Draw a figure")
  click_on_map(tab, perches([(18, 5)]))
  expect refusal(tab) == "A star can't be on rock."
  tab.press("escape")
  press_move(tab)
  expect refusal(tab) == ""
  click_on_map(tab, perches([(40, 0)]))
  expect refusal(tab) == "A star would be off the ceiling."

  // Backspace clears only a drawing's refusal.
  tab.press("backspace")
  expect refusal(tab) == "A star would be off the ceiling."
  tab.press("escape")
  tab.click("Draw a figure")
  expect refusal(tab) == ""
    and text_of(tab, "#caption p").starts_with("0 stars and 0 lines so far.")
  expect stored_text(tab) == before
}
