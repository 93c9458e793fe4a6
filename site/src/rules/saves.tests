import ../helpers/caves { row_of }
import ./atlas { Figure }

// This has every part that a save can have.
const sample = `{"cave":{"seed":1,"ticks":1199,`
  + `"rock":{"formations":[{"lane":10,"row":3,"grown":1000,"drip":10}],`
  + `"stones":[{"shape":"slab","x":3000,"row":3}]},`
  + `"colony":{"worms":[`
  + `{"id":0,"lineage":{"family":0,"generation":2},"perch":{"lane":5,"row":3},"hunger":100,`
  + `"stage":"larva","meals":1,"threads":500,"daring":900,"tangled_ticks":0,`
  + `"hungry_nights":1,"lean_nights":1},`
  + `{"id":1,"lineage":{"family":1,"generation":3},"perch":{"lane":6,"row":3},"hunger":10,`
  + `"stage":{"pupa":1},"meals":9,"threads":130,"daring":900,"tangled_ticks":4,`
  + `"hungry_nights":0,"lean_nights":0}],"next_id":2},`
  + `"midges":[{"position":{"x":550.5,"y":400.5,"z":700.5},"velocity":{"x":0.5,"y":0.5,"z":0.5},`
  + `"closest":250.5,"age":9},{"position":{"x":950.5,"y":900.5,"z":300.5},`
  + `"velocity":{"x":0.5,"y":0.5,"z":0.5},"closest":350.5,"lure":{"lane":5,"row":3},"age":7}],`
  + `"jar":[{"family":2,"generation":4}]},`
  + `"journal":{"nights":[{"number":3,"weather":"gale","lights":2,"glow":60,`
  + `"tally":{"caught":9,"tangles":1,"moves":2,"gnats":3,"faded":4}},`
  + `{"number":4,"weather":"still","lights":2,"glow":55,`
  + `"tally":{"caught":8,"tangles":0,"moves":0,"gnats":0,"faded":0}}],`
  + `"tonight":{"caught":5,"tangles":4,"moves":3,"gnats":2,"faded":1},`
  + `"seen":[{"sighting":"tangle","night":1}]},`
  + `"atlas":{"figures":[{"name":"The Crown",`
  + `"picks":[{"lane":5,"row":3},{"lane":6,"row":3},{"lane":8,"row":3}],`
  + `"run":1,"best_run":2,"is_tended":true},{"name":"Te Wētā",`
  + `"picks":[{"lane":1,"row":1},{"lane":2,"row":2},{"lane":3,"row":1},{"lane":1,"row":1}],`
  + `"run":0,"best_run":3,"is_tended":false}]}}`

fn sound() -> Saved { json.decode<Saved>(sample) }

fn journal_lost() -> Saved {
  Saved { ..sound(), journal: Journal {}, is_journal_lost: true }
}

fn atlas_lost() -> Saved { Saved { ..sound(), atlas: Atlas(), is_atlas_lost: true } }

test "a sound save is read whole, and is written as it was" {
  expect from_text(sample) == sound() and json.encode(sound()) == sample
}

// The way down to this value, and to every value inside it.
fn paths_from(path: List<Text>, value: json.Tree) -> List<List<Text>> {
  var paths: List<List<Text>> = [path]
  match value {
    :list(items) => for i, item in items { paths.append(paths_from(path + ["{i}"], item)) }
    :object(fields) => for i, name in fields.names {
      paths.append(paths_from(path + [name], fields.values[i]))
    }
    else => {}
  }

  paths
}

fn paths_in(part: Str) -> List<List<Text>> {
  paths_from([part], json.parse(sample).at(part).tree())
}

// The sample with this JSON at the end of the path.
fn sample_with(path: [Text], written: Str) -> Text {
  var tree = json.parse(sample).tree()
  expect tree.put_at(path.map(step => step[..]), :text("here"))
  tree.json().replace(`"here"`, written)
}

test "whichever part of a journal can't be read, the rest is kept and the journal is fresh" {
  deep = "[".repeat(500) + "]".repeat(500)
  for path in paths_in("journal") {
    for fault in [`"tangel"`, `"\ud800"`, "true", "1.5", "1e999", "[7]", deep] {
      expect from_text(sample_with(path, fault)) == journal_lost()
    }
  }
}

fn is_whole_number(path: [Text]) -> Bool {
  var tree = json.parse(sample).tree()
  tree.edit_at(path.map(step => step[..]), value => value.as_int() is not none) == true
}

test "any whole number that's over the limit, or negative, spoils just its own part of a save" {
  for number in [1_000_000_000_001, 1 << 56, Int.max_value(), -1, Int.min_value()] {
    for path in paths_in("cave").filter(it => is_whole_number(it)) {
      expect from_text(sample_with(path, "{number}")) is none
    }

    for path in paths_in("journal").filter(it => is_whole_number(it)) {
      expect from_text(sample_with(path, "{number}")) == journal_lost()
    }

    for path in paths_in("atlas").filter(it => is_whole_number(it)) {
      expect from_text(sample_with(path, "{number}")) == atlas_lost()
    }
  }
}

// These have smaller limits of their own, and an id has to be under `next_id`.
const not_counts: List<Text> = [
  "seed", "lane", "row", "grown", "drip", "x", "hunger", "threads", "daring", "id",
]

// The sample with every one of its counts at the limit.
pub fn sample_at_the_limit() -> Text {
  var tree = json.parse(sample).tree()
  for path in paths_in("cave") + paths_in("journal") {
    if is_whole_number(path) and not not_counts.has(path[path.size - 1]) {
      expect tree.put_at(path.map(step => step[..]), json.from_int(1_000_000_000_000))
    }
  }

  tree.json()
}

test "a save with every count at the limit is read whole" {
  expect from_text(sample_at_the_limit()) == json.decode<Saved>(sample_at_the_limit())
}

test "whichever part of the figures can't be read, just the figures are lost" {
  deep = "[".repeat(500) + "]".repeat(500)
  for path in paths_in("atlas") {
    for fault in [`""`, `{}`, "1.5", "1e999", "[7]", deep] {
      expect from_text(sample_with(path, fault)) == atlas_lost()
    }
  }
}

test "saved figures are lost if a star, a name or a run breaks a rule" {
  for (from, to) in [
    (`{"lane":8,"row":3}`, `{"lane":9,"row":3}`),  // On rock
    (`{"lane":8,"row":3}`, `{"lane":2,"row":2}`),  // In both figures
    (`{"lane":8,"row":3}`, `{"lane":5,"row":3}`),  // Only two stars
    ("The Crown", "TE WĒTĀ"),
    ("The Crown", " The Crown"),
    ("The Crown", "The Crown of the Ceilings"),
    (`"run":1`, `"run":3`),
  ] {
    expect from_text(sample.replace(from, to)) == atlas_lost()
  }
}

test "a save can have eight figures of twelve stars, and no more of either" {
  (count, stars) = (each(8, 9), each(12, 13))
  figures = List.filled_by(count, i => Figure { name: "{i}", picks: row_of(stars, (4 + i) % 12) })
  read = from_text(sample_with(["atlas", "figures"], json.encode(figures)))
  expect if (count, stars) == (8, 12) {
    read?.atlas.figures == figures
  } else {
    read == atlas_lost()
  }
}

test "a save from before there were figures has none, and has lost nothing" {
  expect from_text(sample.cut_text(`,"atlas":`).0 + "}") == Saved { ..sound(), atlas: Atlas() }
}

// The sample with the name at the end of this path spelled another way. None for a list's item.
fn sample_renaming(path: [Text], spelling: Str) -> Text? {
  var tree = json.parse(sample).tree()
  name = path[path.size - 1]
  if name.to_int() is not none { return none }
  _ = tree.edit_at(path[..path.size - 1].map(step => step[..]), holder => {
    expect holder.put("here", holder.remove(name) else panic("the path leads to it"))
  })

  tree.json().replace(`"here"`, json.quote(spelling))
}

test "whichever name is misspelled, just the part that it names or lies in is lost" {
  (part, left) =
    each(("cave", none), ("journal", some(journal_lost())), ("atlas", some(atlas_lost())))
  for path in paths_in(part) {
    name = path[path.size - 1]
    for spelling in ["{name}x", name[1..], name.upper_ascii(), " {name}", ""] {
      expect from_text(sample_renaming(path, spelling) else continue) == left
    }
  }
}

test "after a slip in any one letter, all that the text holds is opened, or a loss is reported" {
  set_time_limit(120s)
  text = sample.replace("Wētā", "Weta")
  for at in 0..text.size {
    for (dropped, added) in [(1, ""), (1, "x"), (0, "x"), (1, "7")] {
      damaged = "{text[..at]}{added}{text[at + dropped..]}"
      opened = from_text(damaged) else continue
      if opened.is_journal_lost or opened.is_atlas_lost { continue }
      expect json.normalize(json.encode(opened)) == json.normalize(damaged)
    }
  }
}

test "a misspelled part isn't mistaken for another that's left out" {
  older = sample.cut_text(`,"atlas":`).0 + "}"
  expect from_text(older.replace(`"journal"`, `"jurnal"`))
    == Saved { ..journal_lost(), atlas: Atlas() }
  unrecorded =
    sample.cut_text(`"journal":`).0 + `"atlass":` + (sample.cut_text(`"atlas":`).1 else "")
  expect from_text(unrecorded) == Saved { ..atlas_lost(), journal: Journal {} }
}

test "if the journal and the figures are both misspelled, or share a name, both are lost" {
  damaged = each(
    sample.replace(`"journal"`, `"jurnal"`).replace(`"atlas"`, `"atlass"`),
    sample.replace(`"journal"`, `"atlas"`),
    sample.replace(`"atlas"`, `"journal"`),
  )

  expect from_text(damaged) == Saved { ..journal_lost(), atlas: Atlas(), is_atlas_lost: true }
}

test "a name that's misspelled as its neighbor costs just its own part" {
  expect from_text(sample.replace(`"x":550.5`, `"y":550.5`)) is none
  expect from_text(sample.replace(`"gnats":3`, `"moves":3`)) == journal_lost()
  expect from_text(sample.replace(`"run":1`, `"best_run":1`)) == atlas_lost()
}

test "a strange name beside all three parts costs nothing" {
  expect from_text(`{"note":7,` + sample[1..]) == sound()
}

test "no page has saved without a cave, so such a text can't be read" {
  expect from_text(each("\{}", `{"cave":null}`, `{"journal":{}}`, "[]")) is none
}
