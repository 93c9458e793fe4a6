import ../helpers/caves { row_of }
import ../helpers/saved_texts { full_save, is_whole_number, paths_in, save_at_the_limit }
import ./atlas { Figure }

fn sound() -> Saved { json.decode<Saved>(full_save) }

fn journal_lost() -> Saved {
  Saved { ..sound(), journal: Journal {}, is_journal_lost: true }
}

fn atlas_lost() -> Saved { Saved { ..sound(), atlas: Atlas(), is_atlas_lost: true } }

test "a sound save is read whole, and is written as it was" {
  expect from_text(full_save) == sound() and json.encode(sound()) == full_save
}

// The full save with this JSON at the end of the path.
fn full_save_with(path: [Text], written: Str) -> Text {
  var tree = json.parse(full_save).tree()
  expect tree.put_at(path.map(step => step[..]), :text("here"))
  tree.json().replace(`"here"`, written)
}

test "whichever part of a journal can't be read, the rest is kept and the journal is fresh" {
  deep = "[".repeat(500) + "]".repeat(500)
  for path in paths_in("journal") {
    for fault in [`"tangel"`, `"\ud800"`, "true", "1.5", "1e999", "[7]", deep] {
      expect from_text(full_save_with(path, fault)) == journal_lost()
    }
  }
}

test "any whole number that's over the limit, or negative, spoils just its own part of a save" {
  for number in [1_000_000_000_001, 1 << 56, Int.max_value(), -1, Int.min_value()] {
    for path in paths_in("cave").filter(it => is_whole_number(it)) {
      expect from_text(full_save_with(path, "{number}")) is none
    }

    for path in paths_in("journal").filter(it => is_whole_number(it)) {
      expect from_text(full_save_with(path, "{number}")) == journal_lost()
    }

    for path in paths_in("atlas").filter(it => is_whole_number(it)) {
      expect from_text(full_save_with(path, "{number}")) == atlas_lost()
    }
  }
}

test "a save with every count at the limit is read whole" {
  expect from_text(save_at_the_limit()) == json.decode<Saved>(save_at_the_limit())
}

test "whichever part of the figures can't be read, just the figures are lost" {
  deep = "[".repeat(500) + "]".repeat(500)
  for path in paths_in("atlas") {
    for fault in [`""`, `{}`, "1.5", "1e999", "[7]", deep] {
      expect from_text(full_save_with(path, fault)) == atlas_lost()
    }
  }
}

test "saved figures are lost if a star, a name or a run breaks a rule" {
  for (from, to) in [
    (`{"lane":8,"row":3}`, `{"lane":9,"row":3}`),  // On rock
    (`{"lane":8,"row":3}`, `{"lane":2,"row":2}`),  // In both figures
    (`{"lane":8,"row":3}`, `{"lane":5,"row":3}`),  // Only two stars
    ("The Crown", "TE WĒTĀ"),
    ("The Crown", " The Crown"),
    ("The Crown", "The Crown of the Ceilings"),
    (`"run":1`, `"run":3`),
  ] {
    expect from_text(full_save.replace(from, to)) == atlas_lost()
  }
}

test "a save can have eight figures of twelve stars, and no more of either" {
  (count, stars) = (each(8, 9), each(12, 13))
  figures = List.filled_by(count, i => Figure { name: "{i}", picks: row_of(stars, (4 + i) % 12) })
  read = from_text(full_save_with(["atlas", "figures"], json.encode(figures)))
  expect if (count, stars) == (8, 12) {
    read?.atlas.figures == figures
  } else {
    read == atlas_lost()
  }
}

test "a save from before there were figures has none, and has lost nothing" {
  expect from_text(full_save.cut_text(`,"atlas":`).0 + "}") == Saved { ..sound(), atlas: Atlas() }
}

// The full save with the name at the end of this path spelled another way. None for a list's item.
fn full_save_renaming(path: [Text], spelling: Str) -> Text? {
  var tree = json.parse(full_save).tree()
  name = path[path.size - 1]
  if name.to_int() is not none { return none }
  _ = tree.edit_at(path[..path.size - 1].map(step => step[..]), holder => {
    expect holder.put("here", holder.remove(name) else panic("the path leads to it"))
  })

  tree.json().replace(`"here"`, json.quote(spelling))
}

test "whichever name is misspelled, just the part that it names or lies in is lost" {
  (part, left) =
    each(("cave", none), ("journal", some(journal_lost())), ("atlas", some(atlas_lost())))
  for path in paths_in(part) {
    name = path[path.size - 1]
    for spelling in ["{name}x", name[1..], name.upper_ascii(), " {name}", ""] {
      expect from_text(full_save_renaming(path, spelling) else continue) == left
    }
  }
}

test "after a slip in any one letter, all that the text holds is opened, or a loss is reported" {
  set_time_limit(120s)
  text = full_save.replace("Wētā", "Weta")
  for at in 0..text.size {
    for (dropped, added) in [(1, ""), (1, "x"), (0, "x"), (1, "7")] {
      damaged = "{text[..at]}{added}{text[at + dropped..]}"
      opened = from_text(damaged) else continue
      if opened.is_journal_lost or opened.is_atlas_lost { continue }
      expect json.normalize(json.encode(opened)) == json.normalize(damaged)
    }
  }
}

test "a misspelled part isn't mistaken for another that's left out" {
  older = full_save.cut_text(`,"atlas":`).0 + "}"
  expect from_text(older.replace(`"journal"`, `"jurnal"`))
    == Saved { ..journal_lost(), atlas: Atlas() }
  unrecorded =
    full_save.cut_text(`"journal":`).0 + `"atlass":` + (full_save.cut_text(`"atlas":`).1 else "")
  expect from_text(unrecorded) == Saved { ..atlas_lost(), journal: Journal {} }
}

test "if the journal and the figures are both misspelled, or share a name, both are lost" {
  damaged = each(
    full_save.replace(`"journal"`, `"jurnal"`).replace(`"atlas"`, `"atlass"`),
    full_save.replace(`"journal"`, `"atlas"`),
    full_save.replace(`"atlas"`, `"journal"`),
  )

  expect from_text(damaged) == Saved { ..journal_lost(), atlas: Atlas(), is_atlas_lost: true }
}

test "a name that's misspelled as its neighbor costs just its own part" {
  expect from_text(full_save.replace(`"x":550.5`, `"y":550.5`)) is none
  expect from_text(full_save.replace(`"gnats":3`, `"moves":3`)) == journal_lost()
  expect from_text(full_save.replace(`"run":1`, `"best_run":1`)) == atlas_lost()
}

test "a strange name beside all three parts costs nothing" {
  expect from_text(`{"note":7,` + full_save[1..]) == sound()
}

test "no page has saved without a cave, so such a text can't be read" {
  expect from_text(each("\{}", `{"cave":null}`, `{"journal":{}}`, "[]")) is none
}
