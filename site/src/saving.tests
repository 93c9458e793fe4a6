import json
import test_tabs { BrowserTab, css, wait }
import ./helpers/caves { corner, crowned, keep }
import ./helpers/keeper {
  click_perch, open_paused, open_saved, point_at, run_until_night, store, stored_save, stored_text,
  text_of,
}
import ./helpers/saved_texts { old_save, save_at_the_limit, text_of_save }
import ./picture/perspective
import ./rules/founding
import ./rules/midges { Midge, Position }
import ./rules/space { Spot }

with test_tabs

// A cave on its fifth night, as the page saves one.
const sample = `{"cave":{"seed":1,"ticks":1100,"midges":[],"jar":[{"family":2}],`
  + `"rock":{"formations":[{"lane":10,"row":3,"grown":1000,"drip":10},`
  + `{"lane":20,"row":3,"grown":0,"drip":10}],`
  + `"stones":[{"shape":"slab","x":3000,"row":3},{"shape":"cairn","x":4000,"row":3}]},`
  + `"colony":{"next_id":2,"worms":[`
  + `{"id":0,"lineage":{"family":0},"perch":{"lane":5,"row":3},"hunger":50},`
  + `{"id":1,"lineage":{"family":1},"perch":{"lane":6,"row":3},"hunger":50}]}}}`

// What the top of the page says of the sample.
const sample_masthead = "5 | Gentle draft | Still air | 2 | 55% peckish | 1"

test "a reload brings back the night, the larvae and the stones, even straight after a change" {
  set_time_limit(120s)
  tab = open_paused()
  run_until_night(tab, 2)
  tab.press_in("Stone 2, a slab", "right")
  click_perch(tab, corner)
  (masthead, stone) = (text_of(tab, "header dd"), tab.bounding_box("Stone 2, a slab"))
  tab.reload()
  expect text_of(tab, "header dd") == masthead and tab.bounding_box("Stone 2, a slab") == stone
  expect (text_of(tab, "#night"), text_of(tab, "#jar b")) == ("2", "11")
}

test "two tabs keep one cave, and the one that isn't being used pauses" {
  set_time_limit(120s)
  first = open_paused()
  wait(1s)
  second = open_paused()
  first.click("1×")
  wait(1s)
  click_perch(second, corner)
  wait(1s)
  expect first.attribute("Pause", "aria-pressed") == "true"
  expect first.is_visible("This cave is being kept in another tab, so it's paused here.")
  click_perch(first, Spot { lane: 45, row: 0 })
  wait(20s)
  expect text_of(first, "#lights") == "66" and text_of(second, "#lights") == "66"
}

test "a tab that slept through another's save doesn't erase it" {
  set_time_limit(120s)
  tab = open_paused()
  tab.click("1×")
  wait(1s)
  store(tab, sample, is_heard: false)
  wait(6s)
  tab.reload()
  expect (text_of(tab, "#night"), text_of(tab, "#lights")) == ("5", "2")
}

// Everything that a keeper can do to a cave, apart from its figures, whose own tests check that
// each change is saved at once.
type Deed = settle | nudge_a_stone | drag_a_stone | begin_again

fn perform(tab: BrowserTab, deed: Deed) {
  match deed {
    :settle => click_perch(tab, corner)
    :nudge_a_stone => tab.press_in("Stone 1, a slab", "left")
    :drag_a_stone => tab.drag("Stone 1, a slab", css("#cave"))
    :begin_again => {
      for button in ["Journal", "Begin a new cave", "Leave it"] { tab.click(button) }
    }
  }
}

test "whatever is done in a tab that missed a save, it goes on from that save" {
  set_time_limit(120s)
  tab = open_paused()
  wait(1s)
  store(tab, sample, is_heard: false)
  perform(tab, Deed.all[each(0..Deed.all.size)])
  wait(1s)
  expect text_of(tab, "header dd") == sample_masthead and tab.is_visible(changes_lost)
  tab.reload()
  expect text_of(tab, "header dd") == sample_masthead
}

test "a tab catches up as soon as it's shown, before anything can be done to its old cave" {
  set_time_limit(120s)
  tab = open_paused()
  if each(false, true) { tab.click("1×") }
  tab.hide()
  store(tab, sample, is_heard: false)
  tab.show()
  expect text_of(tab, "header dd") == sample_masthead
}

test "a larva that's settled just before another tab's save is due stays settled" {
  set_time_limit(120s)
  running = open_saved(sample)
  used = open_paused()
  running.click("1×")
  wait(5100ms)
  click_perch(used, corner)
  wait(1s)
  expect (text_of(used, "#lights"), text_of(running, "#lights")) == ("3", "3")
}

fn masthead_and_stone(tab: BrowserTab) -> (Text, test_tabs.BoundingBox) {
  (text_of(tab, "header dd"), tab.bounding_box("Stone 1, a slab"))
}

test "every deed reaches the other tabs at once, which leaves them no time to undo it" {
  set_time_limit(120s)
  used = open_saved(sample)
  other = open_paused()
  before = masthead_and_stone(used)
  perform(used, Deed.all[each(0..Deed.all.size)])
  expect masthead_and_stone(used) != before
  expect masthead_and_stone(other) == masthead_and_stone(used)
}

test "a larva that was settled while storage was full is saved once there's room" {
  set_time_limit(120s)
  tab = open_saved(sample)
  tab.set_storage_full(true)
  click_perch(tab, corner)
  wait(1s)
  expect tab.screen().contains("couldn't be saved")
  tab.set_storage_full(false)
  tab.reload()
  expect text_of(tab, "#lights") == "3"
}

test "every deed that couldn't be saved is tried again, unless another tab has saved since" {
  set_time_limit(120s)
  tab = open_saved(sample)
  tab.set_storage_full(true)
  perform(tab, Deed.all[each(0..Deed.all.size)])
  wait(1s)
  unsaved = masthead_and_stone(tab)
  tab.set_storage_full(false)
  if each(false, true) {
    later = sample.replace(`"ticks":1100`, `"ticks":9000`)
    store(tab, later)
    wait(6s)
    expect stored_text(tab) == later
  } else {
    wait(6s)
    expect not tab.screen().contains("another tab")
    expect masthead_and_stone(open_paused()) == unsaved
  }
}

fn sample_on_night(night: Int) -> Text {
  sample.replace(`"ticks":1100`, `"ticks":` + "{240 * (night - 1)}")
}

fn is_lit(tab: BrowserTab, perch: Spot) -> Bool {
  point_at(tab, perspective.on_ceiling(perch))
  text_of(tab, "#caption h2").contains("family")
}

const changes_lost =
  "This cave is being kept in another tab, so it's paused here. " + "Your unsaved changes are lost."

test "a tab that couldn't save says so when another does, and goes on from that tab's cave" {
  set_time_limit(120s)
  tab = open_saved(sample_on_night(11))
  tab.set_storage_full(true)
  click_perch(tab, corner)
  wait(1s)
  tab.set_storage_full(false)
  store(tab, sample_on_night(21))
  wait(5s)
  expect text_of(tab, "#night") == "21" and tab.is_visible("Paused")
  expect tab.is_visible(changes_lost) and not tab.screen().contains("couldn't be saved")

  second = Spot { lane: 40, row: 0 }
  click_perch(tab, second)
  tab.reload()
  expect text_of(tab, "#night") == "21" and is_lit(tab, second) and not is_lit(tab, corner)
}

// A tab that couldn't save this deed, or with none, the time that it's still letting pass.
fn open_unsaved(deed: Deed?) -> BrowserTab {
  tab = open_saved(sample_on_night(2))
  tab.set_storage_full(true)
  if deed is some(done) { perform(tab, done) } else { tab.click("1×") }
  wait(1s)
  expect tab.screen().contains("couldn't be saved")
  tab
}

fn expect_saving_again(tab: BrowserTab) {
  tab.set_storage_full(false)
  before = masthead_and_stone(tab)
  perform(tab, :nudge_a_stone)
  after = masthead_and_stone(tab)
  tab.reload()
  expect after != before and masthead_and_stone(tab) == after
}

fn expect_to_go_on_from_sample(tab: BrowserTab) {
  expect text_of(tab, "header dd") == sample_masthead
  expect tab.attribute("Pause", "aria-pressed") == "true"

  // The keeper is probably in the other tab, so the news has to wait for them.
  wait(1m)
  expect tab.count(css(".toast"), showing: changes_lost) == 1 and stored_text(tab) == sample
  expect_saving_again(tab)
}

test "whatever a tab couldn't save, it gives that up as soon as it hears of another's save" {
  set_time_limit(120s)
  tab = open_unsaved(Deed.all.get(each(0..=Deed.all.size)))
  store(tab, sample)
  expect_to_go_on_from_sample(tab)
}

test "a tab that couldn't save finds one that it missed in five seconds, or when it's next used" {
  set_time_limit(120s)
  tab = open_unsaved(:nudge_a_stone)
  occasion = each("waited", "shown", "used")
  if occasion == "shown" { tab.hide() }
  tab.set_storage_full(false)
  store(tab, sample, is_heard: false)
  match occasion {
    "waited" => wait(5s)
    "shown" => tab.show()
    else => perform(tab, :settle)
  }

  expect_to_go_on_from_sample(tab)
}

test "a tab that couldn't save keeps its cave if the old save is cleared or spoiled" {
  set_time_limit(120s)
  tab = open_unsaved(:settle)
  tab.set_storage_full(false)
  store(tab, if each(false, true) { "spoiled" } else { none })
  wait(5s)
  expect tab.count(css(".toast")) == 0
  tab.reload()
  expect (text_of(tab, "#night"), text_of(tab, "#lights")) == ("2", "3")
}

test "a tab whose old save was replaced is warned again if storage is still full" {
  set_time_limit(120s)
  tab = open_unsaved(:nudge_a_stone)
  store(tab, each(sample, "spoiled"))
  perform(tab, :settle)
  wait(6s)
  expect tab.screen().contains("couldn't be saved")
  tab.set_storage_full(false)
  wait(20s)
  expect not tab.screen().contains("couldn't be saved")
  tab.reload()
  expect text_of(tab, "#lights") == "3"
}

test "of two tabs that couldn't save, one's cave is kept and the other is told" {
  set_time_limit(120s)
  tabs = [open_saved(sample), open_paused()]
  for tab in tabs { tab.set_storage_full(true) }
  perform(tabs[0], :settle)
  perform(tabs[1], :nudge_a_stone)
  for tab in tabs { tab.set_storage_full(false) }
  wait(5s)
  expect masthead_and_stone(tabs[0]) == masthead_and_stone(tabs[1])
  [told] = tabs.filter(tab => tab.is_visible(changes_lost)) else panic("just one has lost a deed")
  expect_saving_again(told)
}

test "a saved cave in which two larvae share a perch is refused, and the keeper is told" {
  kept = founding.found(1)
  [one, other] = [0, 1].map(i => kept.colony.worms[i].perch) else panic("there are two")
  text = text_of_save(kept)
  perch = `"perch":{"lane":L,"row":R}`
  tab = open_saved(
    text.replace(
      perch.replace("L", "{one.lane}").replace("R", "{one.row}"),
      perch.replace("L", "{other.lane}").replace("R", "{other.row}"),
    )
  )

  expect tab.has_text(css(".toast"), "couldn't be read")
}

fn open_changed(from: Str, to: Str) -> BrowserTab {
  expect sample.contains(from)
  open_saved(sample.replace(from, to))
}

fn expect_opened(from: Str, to: Str) {
  tab = open_changed(from, to)
  expect tab.count(css(".toast")) == 0
  expect (text_of(tab, "#night"), text_of(tab, "#lights")) == ("5", "2")
}

fn expect_refused(from: Str, to: Str) {
  tab = open_changed(from, to)
  expect tab.has_text(css(".toast"), "couldn't be read")
  expect (text_of(tab, "#night"), text_of(tab, "#lights")) == ("1", "64")
}

test "a saved cave opens if a stone just touches a stalagmite or another stone" {
  expect_opened(`"x":4000`, each(`"x":1400`, `"x":3460`))
}

test "a saved cave with a stone in another stone is refused" {
  expect_refused(`"x":4000`, each(`"x":3000`, `"x":3459`))
}

test "a saved cave with a stone in a stalagmite, or where one will grow, is refused" {
  expect_refused(`"x":4000`, each(`"x":1399`, `"x":2050`))
}

test "a saved cave with one stalactite in another is refused" {
  expect_refused(`"lane":20`, `"lane":12`)
}

test "a saved cave opens with a larva just beside a stalactite's root" {
  expect_opened(`"lane":5`, each(`"lane":8`, `"lane":12`))
}

test "a saved cave with a larva on a stalactite's root is refused, even if it has yet to grow" {
  expect_refused(`"lane":5`, each(`"lane":9`, `"lane":11`, `"lane":20`))
}

fn jar_of(larvae: Size) -> Text { List.filled(larvae, `{"family":2}`).join(",") }

test "a saved cave opens with twelve larvae in its jar" { expect_opened(jar_of(1), jar_of(12)) }

test "a saved cave with more than twelve larvae in its jar is refused" {
  expect_refused(jar_of(1), jar_of(each(13, 36)))
}

test "a saved cave is refused if two larvae have the same id, or the next to hatch would" {
  expect_refused(`"id":1`, each(`"id":0`, `"id":2`))
}

test "a saved cave opens with a midge that's outside it" {
  stray = `{"position":{"x":100,"y":100,"z":-5000},"closest":250}`
  expect_opened(`"midges":[`, `"midges":[` + stray)
}

test "a saved cave opens and runs, wherever its midges are and however fast they fly" {
  set_time_limit(120s)
  usual = Midge { position: Position { x: 100.0, y: 500.0, z: 100.0 }, closest: 250.0 }
  var swarm = List<Midge>()
  for far in [-1.7e308, -1e19, -5000.0, -3500.0, 5000.0, 1e19, 1.7e308] {
    swarm.push(Midge { ..usual, closest: far })
    for step in [Position { x: far }, Position { y: far }, Position { z: far }] {
      swarm.push(Midge { ..usual, position: usual.position + step })
      swarm.push(Midge { ..usual, velocity: step })
      swarm.push(Midge { ..usual, position: usual.position + step, velocity: step })
    }
  }

  fresh = founding.found(1)
  kept = Cave(1, fresh.rock, fresh.colony, [], swarm: swarm, ticks: 1100)
  tab = open_saved(text_of_save(kept))
  tab.click("1×")
  wait(1s)
  tab.reload()
  expect text_of(tab, "#night") == "5"
  run_until_night(tab, 6)
}

// The cave of seed 1 and its journal, as they're saved when night 11 begins.
fn eleventh_night() -> Text {
  var kept = founding.found(1)
  book = keep(edit kept, 10)
  text_of_save(kept, book: book)
}

fn sample_with_journal(journal: Str) -> Text { `{"journal":` + journal + "," + sample[1..] }

const cave_lost = "Your saved cave couldn't be read, so this is a new one."
const journal_lost = "Your journal was damaged, so this is a fresh one. Only the journal was lost."

fn expect_fresh_journal(tab: BrowserTab) {
  expect tab.is_visible(journal_lost) and tab.count(css(".toast")) == 1
  tab.press("j")
  expect tab.is_visible("The first night isn't over yet.") and tab.is_visible("0 of 11")
  tab.press("escape")
}

test "a cave whose journal can't be read opens with a fresh one, and is then saved as usual" {
  set_time_limit(120s)
  sound = eleventh_night()
  tab = open_saved(sound)
  (jar, stones) = (text_of(tab, "#jar b"), tab.bounding_boxes(css(".picture button")))
  damaged = if each(false, true) {
    sound.cut_text(`"journal":`).0 + `"journal":7}`
  } else {
    sound.replace(`"tangle"`, `"tangel"`)
  }

  tab.close()
  opened = open_saved(damaged)
  expect (text_of(opened, "#night"), text_of(opened, "#lights")) == ("11", "108")
  expect text_of(opened, "#jar b") == jar
    and opened.bounding_boxes(css(".picture button")) == stones
  expect_fresh_journal(opened)
  click_perch(opened, corner)
  opened.reload()
  expect text_of(opened, "#lights") == "109" and opened.count(css(".toast")) == 0
}

test "a save whose journal and cave are both damaged gives a new cave" {
  misspelled = sample_with_journal(`{"seen":[{"sighting":"tangel","night":1}]}`)
  tab = open_saved(misspelled.replace(`"lane":5`, `"lane":6`))
  expect tab.is_visible(cave_lost) and tab.count(css(".toast")) == 1
  expect (text_of(tab, "#night"), text_of(tab, "#lights")) == ("1", "64")
}

const huge = "72057594037927936"

test "a saved cave with a huge count is refused" {
  set_time_limit(120s)
  (from, to) = each(
    (`"ticks":1100`, `"ticks":N`),
    (`"next_id":2`, `"next_id":N`),
    (`"id":0`, `"id":0,"hungry_nights":N`),
    (`"id":0`, `"id":0,"lean_nights":N`),
    (`"id":0`, `"id":0,"meals":N`),
    (`"family":2`, `"family":2,"generation":N`),
  )

  expect_refused(from, to.replace("N", huge))
}

test "a huge count in the journal costs only the journal" {
  tab = open_saved(sample_with_journal(`{"tonight":{"caught":` + huge + `}}`))
  expect text_of(tab, "header dd") == sample_masthead
  expect_fresh_journal(tab)
}

test "a million nights is not too huge a count, and the cave runs on" {
  set_time_limit(120s)
  tab = open_saved(
    sample
      .replace(`"ticks":1100`, `"ticks":240000230`)
      .replace(`"next_id":2`, `"next_id":5000000`)
      .replace(`"family":0`, `"family":0,"generation":100000`)
  )

  expect tab.count(css(".toast")) == 0
  expect (text_of(tab, "#night"), text_of(tab, "#generation")) == ("1000001", "100000")
  run_until_night(tab, 1_000_002)
}

test "a save with every count at the limit can be looked at, added to and run" {
  set_time_limit(120s)
  tab = open_saved(save_at_the_limit())
  expect tab.count(css(".toast")) == 0 and text_of(tab, "#night") == "4166666667"
  expect is_lit(tab, Spot { lane: 5, row: 3 })
  click_perch(tab, corner)
  run_until_night(tab, 4_166_666_668)
  expect text_of(tab, "#generation") == "1000000000001"
  tab.click("Star map")
  tab.click("Journal")
  expect tab.has_text(css("figcaption"), "Glow over 3 nights at most 1000000000000%")
}

const figures_lost = "Your figures were damaged, so you have none now. Only the figures were lost."

// The cave of seed 1, with two figures and one sighting.
fn save_with_figures() -> Text {
  var kept = crowned()
  kept.add_figure("The Oar", [1, 2, 3].map(lane => Spot { lane, row: 11 }))
  text_of_save(kept)
    .replace(`"seen":[]`, `"seen":[{"sighting":"tangle","night":1}]`)
    .replace(`"run":0,"best_run":0`, `"run":4,"best_run":6`)
}

// Does a deed, so that the tab saves all that it has.
fn saved_anew(tab: BrowserTab) -> Saved {
  perform(tab, :settle)
  expect text_of(tab, "#lights") == "65"
  stored_save(tab)
}

test "damaged figures cost only the figures, and the keeper is told until the next save" {
  set_time_limit(120s)
  sound = save_with_figures()
  tab = open_saved(
    each(
      sound.replace(`{"lane":42,"row":0}`, `{"lane":18,"row":5}`),
      sound.replace(`{"lane":42,"row":0}`, `{"lane":2,"row":11}`),
      sound.replace(`"run":4,"best_run":6`, `"run":N,"best_run":N`.replace("N", huge)),
      sound.cut_text(`"figures":`).0 + `"figures":7}}`,
    )
  )

  expect tab.is_visible(figures_lost) and tab.count(css(".toast")) == 1
  saved = saved_anew(tab)
  expect saved.cave?.rock == crowned().rock and saved.journal.seen.size == 1
  expect saved.atlas.figures.is_empty()
  tab.reload()
  expect tab.count(css(".toast")) == 0
}

test "figures and their runs outlive a damaged journal" {
  tab = open_saved(save_with_figures().replace(`"tangle"`, `"tangel"`))
  expect_fresh_journal(tab)
  expect saved_anew(tab).atlas.figures.map(it => "{it.name} {it.run} {it.best_run}")
    == ["The Crown 4 6", "The Oar 4 6"]
}

test "if the journal and the figures are both damaged, one warning names both" {
  tab = open_saved(`{"journal":7,"atlas":7,` + sample[1..])
  expect text_of(tab, "header dd") == sample_masthead and tab.count(css(".toast")) == 1
  expect tab.is_visible(
    "Your journal and your figures were damaged, and are lost. The cave is safe."
  )
}

// Opens a save, and gives what the keeper is told. Then it gives the night, the lights, the nights
// in the journal and the figures that are kept.
fn told_and_kept(text: Str) -> (Text, Text) {
  tab = open_saved(text)
  told = text_of(tab, ".toast").replace(" ×", "")
  perform(tab, :nudge_a_stone)
  saved = stored_save(tab)
  names = saved.atlas.figures.map(it => it.name).join(",")
  kept = "{text_of(tab, "#night")} {text_of(tab, "#lights")} {saved.journal.nights.size} [{names}]"
  tab.close()
  (told, kept)
}

test "a misspelled name costs the part that it names or lies in, and the keeper is told" {
  set_time_limit(5m)
  sound = old_save()
  for (name, told, kept) in [
    ("cave", cave_lost, "1 64 0 []"),
    ("worms", cave_lost, "1 64 0 []"),
    ("stones", cave_lost, "1 64 0 []"),
    ("formations", cave_lost, "1 64 0 []"),
    ("journal", journal_lost, "79 147 0 [The Crown]"),
    ("nights", journal_lost, "79 147 0 [The Crown]"),
    ("seen", journal_lost, "79 147 0 [The Crown]"),
    ("atlas", figures_lost, "79 147 78 []"),
  ] {
    expect told_and_kept(sound.replace(json.quote(name), json.quote("{name}x"))) == (told, kept)
  }
}

test "a part that's repeated is lost, and so are figures with a strange name in their place" {
  set_time_limit(5m)
  sound = old_save()
  for (name, told, kept) in [
    ("cave", cave_lost, "1 64 0 []"),
    ("journal", journal_lost, "79 147 0 [The Crown]"),
  ] {
    again = "{json.quote(name)}:{json.parse(sound).at(name).json()}"
    expect told_and_kept("{sound[..sound.size - 1]},{again}}") == (told, kept)
  }

  expect told_and_kept(sound.cut_text(`"atlas":`).0 + `"note":7}`) == (figures_lost, "79 147 78 []")
}

test "an undamaged save gives no message, and nor does one from before there were figures" {
  set_time_limit(5m)
  sound = old_save()
  expect told_and_kept(sound) == ("", "79 147 78 [The Crown]")
  expect told_and_kept(sound.cut_text(`,"atlas":`).0 + "}") == ("", "79 147 78 []")
}

test "a damaged save's text is still kept after the cave has run and been saved again" {
  set_time_limit(120s)
  (from, to, key) = each(
    (`"worms"`, `"wormsx"`, "unread"),
    (`"journal"`, `"journalx"`, "replaced"),
    (`"seen"`, `"seenx"`, "replaced"),
    (`"tangle"`, `"tangel"`, "replaced"),
    (`"atlas"`, `"atlasx"`, "replaced"),
    (`"run":4`, `"run":7`, "replaced"),
  )

  damaged = save_with_figures().replace(from, to)
  tab = open_saved(damaged)
  run_until_night(tab, 2)
  tab.reload()
  perform(tab, :settle)
  expect tab.count(css(".toast")) == 0 and stored_text(tab, suffix: ".{key}") == damaged
}
