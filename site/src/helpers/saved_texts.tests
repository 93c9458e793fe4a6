// Saves, as the text that the browser keeps.
import json
import ../rules/cave { Cave }
import ../rules/founding
import ../rules/journal { Journal }
import ../rules/saves { Saved }
import ./caves { crown, keep }

pub fn text_of_save(kept: Cave, book: Journal = Journal {}) -> Text {
  json.encode(Saved { cave: kept.snapshot(), journal: book, atlas: kept.atlas })
}

// The cave of seed 1, left alone until partway through night 79, with The Crown then drawn.
pub fn old_save() -> Text {
  var kept = founding.found(1)
  book = keep(edit kept, 78, ticks: 100)
  kept.add_figure("The Crown", crown())
  text_of_save(kept, book: book)
}

// This has every part that a save can have.
pub const full_save = `{"cave":{"seed":1,"ticks":1199,`
  + `"rock":{"formations":[{"lane":10,"row":3,"grown":1000,"drip":10}],`
  + `"stones":[{"shape":"slab","x":3000,"row":3}]},`
  + `"colony":{"worms":[`
  + `{"id":0,"lineage":{"family":0,"generation":2},"perch":{"lane":5,"row":3},"hunger":100,`
  + `"stage":"larva","meals":1,"threads":500,"daring":900,"tangled_ticks":0,`
  + `"hungry_nights":1,"lean_nights":1},`
  + `{"id":1,"lineage":{"family":1,"generation":3},"perch":{"lane":6,"row":3},"hunger":10,`
  + `"stage":{"pupa":1},"meals":9,"threads":130,"daring":900,"tangled_ticks":4,`
  + `"hungry_nights":0,"lean_nights":0}],"next_id":2},`
  + `"midges":[{"position":{"x":550.5,"y":400.5,"z":700.5},"velocity":{"x":0.5,"y":0.5,"z":0.5},`
  + `"closest":250.5,"age":9},{"position":{"x":950.5,"y":900.5,"z":300.5},`
  + `"velocity":{"x":0.5,"y":0.5,"z":0.5},"closest":350.5,"lure":{"lane":5,"row":3},"age":7}],`
  + `"jar":[{"family":2,"generation":4}]},`
  + `"journal":{"nights":[{"number":3,"weather":"gale","lights":2,"glow":60,`
  + `"tally":{"caught":9,"tangles":1,"moves":2,"gnats":3,"faded":4}},`
  + `{"number":4,"weather":"still","lights":2,"glow":55,`
  + `"tally":{"caught":8,"tangles":0,"moves":0,"gnats":0,"faded":0}}],`
  + `"tonight":{"caught":5,"tangles":4,"moves":3,"gnats":2,"faded":1},`
  + `"seen":[{"sighting":"tangle","night":1}]},`
  + `"atlas":{"figures":[{"name":"The Crown",`
  + `"picks":[{"lane":5,"row":3},{"lane":6,"row":3},{"lane":8,"row":3}],`
  + `"run":1,"best_run":2,"is_tended":true},{"name":"Te Wētā",`
  + `"picks":[{"lane":1,"row":1},{"lane":2,"row":2},{"lane":3,"row":1},{"lane":1,"row":1}],`
  + `"run":0,"best_run":3,"is_tended":false}]}}`

// The way down to this value, and to every value inside it.
fn paths_from(path: List<Text>, value: json.Tree) -> List<List<Text>> {
  var paths: List<List<Text>> = [path]
  match value {
    :list(items) => for i, item in items { paths.append(paths_from(path + ["{i}"], item)) }
    :object(fields) => for i, name in fields.names {
      paths.append(paths_from(path + [name], fields.values[i]))
    }
    else => {}
  }

  paths
}

pub fn paths_in(part: Str) -> List<List<Text>> {
  paths_from([part], json.parse(full_save).at(part).tree())
}

pub fn is_whole_number(path: [Text]) -> Bool {
  var tree = json.parse(full_save).tree()
  tree.edit_at(path.map(step => step[..]), value => value.as_int() is not none) == true
}

// These have smaller limits of their own, and an id has to be under `next_id`.
const not_counts: List<Text> = [
  "seed", "lane", "row", "grown", "drip", "x", "hunger", "threads", "daring", "id",
]

// The full save with every one of its counts at the limit.
pub fn save_at_the_limit() -> Text {
  var tree = json.parse(full_save).tree()
  for path in paths_in("cave") + paths_in("journal") {
    if is_whole_number(path) and not not_counts.has(path[path.size - 1]) {
      expect tree.put_at(path.map(step => step[..]), json.from_int(1_000_000_000_000))
    }
  }

  tree.json()
}
