// What's kept in the browser between visits, and how it's read back.
import json { Json }
import ./cave { Snapshot }
import ./journal { Journal }

// The ticks take almost 200 years to get here at the fastest pace, and a Size holds 72,000 times as
// much. It's checked on reading, and isn't a `where`, which would panic as a count went past it.
const largest_count = 1_000_000_000_000

pub data Saved {
  cave: Snapshot? = none,
  journal: Journal = Journal {},
  is_journal_lost: Bool = false,
}

pub Saved is Json { skip is_journal_lost }

// A save with its journal passed over.
data CavePart is Json { cave: Snapshot? = none }

pub fn from_text(text: Str) -> Saved? {
  // A cave is opened just when it's sound, whatever stands beside it.
  claim if json.try_decode<CavePart>(text)?.cave is some(alone) and are_sensible(alone.counts()) {
    identical(result?.cave, some(alone))
  } else {
    result?.cave is none
  }

  kept = (try json.try_decode<CavePart>(text)).cave
  if kept is some(found) and not are_sensible(found.counts()) { return none }
  match json.try_decode<Saved>(text)?.journal {
    some(book) if are_sensible(book.counts()) => Saved { cave: kept, journal: book }
    else => Saved { cave: try kept, is_journal_lost: true }
  }
}

fn are_sensible(counts: [Int]) -> Bool { counts.all(count => 0 <= count <= largest_count) }
