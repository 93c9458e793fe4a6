import test_tabs { BrowserTab, css }
import ./helpers/caves { Larva, colony_of }
import ./helpers/keeper { open_laptop, open_paused, open_saved, run_until_night, text_of }
import ./helpers/saved_texts { old_save, text_of_save }
import ./rules/cave { Cave }
import ./rules/rock { Rock }
import ./rules/space { Spot }

with test_tabs

// A cave on its fifth night, with two glowworms left.
fn open_small_cave() -> BrowserTab {
  pair = colony_of([
    Larva { perch: Spot { lane: 10, row: 2 }, hunger: 100, generation: 7 },
    Larva { perch: Spot { lane: 30, row: 2 }, hunger: 60, family: 1, generation: 3 },
  ])

  tally = journal.Tally { caught: 90, tangles: 14, moves: 5, gnats: 6, faded: 7 }
  nights: List<Night> = [
    Night { number: 1, weather: :gentle, lights: 40, glow: 80, tally: journal.Tally {} },
    Night { number: 2, weather: :still, lights: 50, glow: 20, tally: journal.Tally {} },
    Night { number: 3, weather: :gale, lights: 2, glow: 60, tally },
  ]

  book = journal.Journal { nights, seen: [journal.FirstSeen { sighting: :gnat, night: 3 }] }
  open_saved(text_of_save(Cave(1, Rock(), pair, [], ticks: 1100), book: book))
}

test "the masthead, the trends and the table show what's in the cave and its journal" {
  tab = open_small_cave()
  expect text_of(tab, "header dd") == "5 | Gentle draft | Still air | 2 | 82% hungry | 7"
  tab.click("Journal")
  expect tab.texts(css("figcaption"))
    == ["Lights over 3 nights at most 50", "Glow over 3 nights at most 80%"]
  expect tab.attribute(css("figure:first-child polyline"), "points") == "0,20 200,0 400,96"
  expect tab.attribute(css("figure:last-child polyline"), "points") == "0,0 200,75 400,25"
  expect text_of(tab, "tbody tr:first-child > *") == "3 | Gale | 90 | 14 | 5 | 6 | 7"
  expect text_of(tab, ".seen h4") == "A gnat night 3" and tab.is_visible("1 of 11")
}

test "the journal starts empty, and a first tangle is announced and written down" {
  set_time_limit(120s)
  tab = open_paused()
  tab.click("Journal")
  expect tab.is_visible("The first night isn't over yet.") and tab.is_visible("0 of 11")
  tab.click("Close")
  run_until_night(tab, 2)
  expect tab.has_text(css(".toast"), "A tangle.")
  tab.click("Journal")
  expect text_of(tab, ".seen h4") == "A tangle night 1"
}

test "a cave is only left once the keeper is sure, and then it stays left" {
  set_time_limit(120s)
  tab = open_small_cave()
  tab.click("Journal")
  tab.click("Begin a new cave")
  tab.click("Stay")
  expect text_of(tab, "#lights") == "2"
  tab.click("Begin a new cave")
  tab.click("Leave it")
  expect not tab.is_visible("Begin a new cave")
  tab.reload()
  expect (text_of(tab, "#night"), text_of(tab, "#lights")) == ("1", "64")
}

test "a journal that's lost after every column has joined sees a column at the next dawn" {
  set_time_limit(5m)
  tab = open_saved(old_save().replace(`"tangle"`, `"tangel"`))
  expect tab.has_text(css(".toast"), "Only the journal was lost.")
  run_until_night(tab, 80)
  tab.click("Journal")
  seen = tab.texts(css(".seen h4"))
  expect seen.has("A colonnade night 79") and seen.has("A column night 79")
}

test "in an old cave, the table has the last ten nights, and the trends have them all" {
  set_time_limit(5m)
  tab = open_laptop(old_save())
  tab.click("Journal")
  expect tab.texts(css("tbody tr > :first-child")) == List.filled_by(10, i => "{78 - i}")
  expect text_of(tab, "tbody tr:first-child > *") == "78 | Gentle draft | 157 | 6 | 7 | 10 | 1"
  expect tab.texts(css("figcaption"))
    == ["Lights over 78 nights at most 170", "Glow over 78 nights at most 81%"]
}
