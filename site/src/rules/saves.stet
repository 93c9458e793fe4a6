// What's kept in the browser between visits, and how it's read back.
import json { Json }
import ./atlas { Atlas }
import ./cave { Snapshot }
import ./journal { Journal }
import ./rock { Rock }

// The ticks take almost 200 years to get here at the fastest pace, and a Size holds 72,000 times as
// much. It's checked on reading, and isn't a `where`, which would panic as a count went past it.
const largest_count = 1_000_000_000_000

pub data Saved {
  cave: Snapshot? = none,
  journal: Journal = Journal {},
  atlas: Atlas = Atlas(),
  is_journal_lost: Bool = false,
  is_atlas_lost: Bool = false,
}

pub Saved is Json {
  skip is_journal_lost
  skip is_atlas_lost
}

// A name at the top of a save, and the text that stands under it.
data Part { name: Text, text: Text }

const part_names: List<Text> = ["cave", "journal", "atlas"]

pub fn from_text(text: Str) -> Saved? {
  // A cave is opened just when it's sound, whatever stands beside it.
  claim if read<Snapshot>(parts_of(text), "cave") is some(alone) and are_sensible(alone.counts()) {
    identical(result?.cave, some(alone))
  } else {
    result is none
  }

  // Its figures are opened with it just when they're sound, whatever the journal holds.
  claim if result is some(saved) and saved.cave is some(opened) {
    match read_atlas(parts_of(text)) {
      some(alone) if are_sensible(alone.counts()) and alone.is_off(opened.rock) =>
        identical(saved.atlas, alone) and not saved.is_atlas_lost
      else => saved.atlas.figures.is_empty() and saved.is_atlas_lost
    }
  }

  parts = parts_of(text)
  kept = try read<Snapshot>(parts, "cave")
  if not are_sensible(kept.counts()) { return none }
  book = journal_in(text, parts)
  drawn = atlas_in(parts, kept.rock)
  Saved {
    is_journal_lost: book is none,
    is_atlas_lost: drawn is none,
    cave: kept,
    journal: book else Journal {},
    atlas: drawn else Atlas(),
  }
}

// A save is read whole unless it's damaged, so `stet check` guards its type against a careless
// change.
fn journal_in(text: Str, parts: [Part]) -> Journal? {
  book = decode<Saved>(text)?.journal else try read_journal(parts)
  if are_sensible(book.counts()) { book } else { none }
}

fn atlas_in(parts: [Part], rock: Rock) -> Atlas? {
  drawn = try read_atlas(parts)
  if are_sensible(drawn.counts()) and drawn.is_off(rock) { drawn } else { none }
}

fn read_journal(parts: [Part]) -> Journal? {
  if is_left_out<Atlas>(parts, "journal") { Journal {} } else { read<Journal>(parts, "journal") }
}

fn read_atlas(parts: [Part]) -> Atlas? {
  if is_left_out<Journal>(parts, "atlas") { Atlas() } else { read<Atlas>(parts, "atlas") }
}

// An older save may lack a part. But whatever stands under a strange or repeated name could be that
// part, unless it reads as the Other one.
fn is_left_out<Other: Json + Owned>(parts: [Part], name: Str) -> Bool {
  parts.all(part => {
    is_in_place = part_names.has(part.name) and parts.count(it => it.name == part.name) == 1
    part.name != name and (is_in_place or decode<Other>(part.text) is not none)
  })
}

fn read<T: Json + Owned>(parts: [Part], name: Str) -> T? {
  [part] = parts.filter(it => it.name == name) else return none
  decode<T>(part.text)
}

// A name that T doesn't have is damage, since passing over it would drop what stands under it.
fn decode<T: Json + Owned>(text: Str) -> T? {
  json.decode_strict<T>(text) catch _ { return none }
}

// What's inside each part is left unread, so that a fault in one can't spoil another.
fn parts_of(text: Str) -> List<Part> {
  options = json.Options { allow_duplicates: true, max_depth: 1, keep_deeper_raw: true }
  members = json.parse_with(text, options).root().entries() catch _ { return [] }
  members.map(member => Part { name: member.name, text: member.value.json() })
}

fn are_sensible(counts: [Int]) -> Bool { counts.all(count => 0 <= count <= largest_count) }
