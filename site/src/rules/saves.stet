// What's kept in the browser between visits, and how it's read back.
import json { Json }
import ./atlas { Atlas }
import ./cave { Snapshot }
import ./journal { Journal }
import ./rock { Rock }

// The ticks take almost 200 years to get here at the fastest pace, and a Size holds 72,000 times as
// much. It's checked on reading, and isn't a `where`, which would panic as a count went past it.
const largest_count = 1_000_000_000_000

pub data Saved {
  cave: Snapshot? = none,
  journal: Journal = Journal {},
  atlas: Atlas = Atlas(),
  is_journal_lost: Bool = false,
  is_atlas_lost: Bool = false,
}

pub Saved is Json {
  skip is_journal_lost
  skip is_atlas_lost
}

// Each of these is a save with its other parts passed over.
data CavePart is Json { cave: Snapshot? = none }
data JournalPart is Json { journal: Journal = Journal {} }
data AtlasPart is Json { atlas: Atlas = Atlas() }

pub fn from_text(text: Str) -> Saved? {
  // A cave is opened just when it's sound, whatever stands beside it.
  claim if json.try_decode<CavePart>(text)?.cave is some(alone) and are_sensible(alone.counts()) {
    identical(result?.cave, some(alone))
  } else {
    result?.cave is none
  }

  // Its figures are opened with it just when they're sound, whatever the journal holds.
  claim if result is some(saved) and saved.cave is some(opened) {
    match json.try_decode<AtlasPart>(text)?.atlas {
      some(alone) if are_sensible(alone.counts()) and alone.is_off(opened.rock) =>
        identical(saved.atlas, alone) and not saved.is_atlas_lost
      else => saved.atlas.figures.is_empty() and saved.is_atlas_lost
    }
  }

  book = journal_in(text)
  kept = (try json.try_decode<CavePart>(text)).cave else return Saved { journal: try book }
  if not are_sensible(kept.counts()) { return none }
  drawn = atlas_in(text, kept.rock)
  Saved {
    is_journal_lost: book is none,
    is_atlas_lost: drawn is none,
    cave: kept,
    journal: book else Journal {},
    atlas: drawn else Atlas(),
  }
}

// A save is read whole unless it's damaged, so `stet check` guards its type against a careless
// change.
fn journal_in(text: Str) -> Journal? {
  book = json.try_decode<Saved>(text)?.journal else (try json.try_decode<JournalPart>(text)).journal
  if are_sensible(book.counts()) { book } else { none }
}

fn atlas_in(text: Str, rock: Rock) -> Atlas? {
  drawn = (try json.try_decode<AtlasPart>(text)).atlas
  if are_sensible(drawn.counts()) and drawn.is_off(rock) { drawn } else { none }
}

fn are_sensible(counts: [Int]) -> Bool { counts.all(count => 0 <= count <= largest_count) }
