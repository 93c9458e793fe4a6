// What's kept in the browser between visits, and how it's read back. A save has three parts, which
// are read apart so that damage to one can't spoil another. The `decode` functions only turn text
// into a value, and the `sound` ones also refuse a value that the page mustn't run with.
import json { Json }
import ./atlas { Atlas }
import ./cave { Snapshot }
import ./journal { Journal }
import ./rock { Rock }

// The ticks take almost 200 years to get here at the fastest pace, and a Size holds 72,000 times as
// much. It's checked on reading, and isn't a `where`, which would panic as a count went past it.
const largest_count = 1_000_000_000_000

// Keepers have saves of this type, so `stet check` refuses any change to it, or to a type inside
// it, that would lose one. It compares them with the copy in saved/, which `stet accept` updates.
// That guard needs the page to go on decoding a Saved, which `decode_alone` does for each part.
pub data Saved {
  cave: Snapshot? = none,
  journal: Journal = Journal {},
  atlas: Atlas = Atlas(),
  is_journal_lost: Bool = false,
  is_atlas_lost: Bool = false,
}

pub Saved is Json {
  skip is_journal_lost
  skip is_atlas_lost
}

// A name at the top of a save, and the text that stands under it.
data Part { name: Text, text: Text }

const part_names: List<Text> = ["cave", "journal", "atlas"]

pub fn from_text(text: Str) -> Saved? {
  // A cave is opened just when it's sound, whatever stands beside it.
  claim if decode_cave(parts_of(text)) is some(alone) and are_sensible(alone.counts()) {
    identical(result?.cave, some(alone))
  } else {
    result is none
  }

  // Its figures are opened with it just when they're sound, whatever the journal holds.
  claim if result is some(saved) and saved.cave is some(opened) {
    match decode_atlas(parts_of(text)) {
      some(alone) if are_sensible(alone.counts()) and alone.is_off(opened.rock) =>
        identical(saved.atlas, alone) and not saved.is_atlas_lost
      else => saved.atlas.figures.is_empty() and saved.is_atlas_lost
    }
  }

  parts = parts_of(text)
  kept = try sound_cave(parts)
  book = sound_journal(parts)
  drawn = sound_atlas(parts, kept.rock)
  Saved {
    is_journal_lost: book is none,
    is_atlas_lost: drawn is none,
    cave: kept,
    journal: book else Journal {},
    atlas: drawn else Atlas(),
  }
}

fn sound_cave(parts: [Part]) -> Snapshot? {
  kept = try decode_cave(parts)
  if are_sensible(kept.counts()) { kept } else { none }
}

fn sound_journal(parts: [Part]) -> Journal? {
  book = try decode_journal(parts)
  if are_sensible(book.counts()) { book } else { none }
}

fn sound_atlas(parts: [Part], rock: Rock) -> Atlas? {
  drawn = try decode_atlas(parts)
  if are_sensible(drawn.counts()) and drawn.is_off(rock) { drawn } else { none }
}

fn are_sensible(counts: [Int]) -> Bool { counts.all(count => 0 <= count <= largest_count) }

fn decode_cave(parts: [Part]) -> Snapshot? { decode_named(parts, "cave")?.cave }

// An older save may have no journal, and gets a fresh one. But a stray part could be the journal,
// misspelled, unless it reads as an atlas.
fn decode_journal(parts: [Part]) -> Journal? {
  is_left_out = count_named(parts, "journal") == 0 and strays_all_read_as(parts, "atlas")
  if is_left_out { Journal {} } else { decode_named(parts, "journal")?.journal }
}

// The same goes for the atlas, the other way round.
fn decode_atlas(parts: [Part]) -> Atlas? {
  is_left_out = count_named(parts, "atlas") == 0 and strays_all_read_as(parts, "journal")
  if is_left_out { Atlas() } else { decode_named(parts, "atlas")?.atlas }
}

// A stray is a part with a strange name, or a repeated one.
fn strays_all_read_as(parts: [Part], name: Str) -> Bool {
  parts.all(part => {
    is_stray = not part_names.has(part.name) or count_named(parts, part.name) > 1
    not is_stray or decode_alone(name, part.text) is not none
  })
}

fn count_named(parts: [Part], name: Str) -> Int { parts.count(it => it.name == name) }

// This is none unless just one part has the name.
fn decode_named(parts: [Part], name: Str) -> Saved? {
  [part] = parts.filter(it => it.name == name) else return none
  decode_alone(name, part.text)
}

// Decodes a save that has only this part. An unknown name inside it is damage, since passing over
// that would drop what stands under it.
fn decode_alone(name: Str, text: Str) -> Saved? {
  json.decode_strict<Saved>("\{{json.quote(name)}:{text}}") catch _ { return none }
}

// What's inside each part is left unread.
fn parts_of(text: Str) -> List<Part> {
  options = json.Options { allow_duplicates: true, max_depth: 1, keep_deeper_raw: true }
  members = json.parse_with(text, options).root().entries() catch _ { return [] }
  members.map(member => Part { name: member.name, text: member.value.json() })
}
