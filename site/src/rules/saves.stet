// What's kept in the browser between visits, and how it's read back.
import json { Json }
import ./cave { Snapshot }
import ./journal { Journal }

pub data Saved {
  cave: Snapshot? = none,
  journal: Journal = Journal {},
  is_journal_lost: Bool = false,
}

pub Saved is Json { skip is_journal_lost }

// A save with its journal passed over.
data CavePart is Json { cave: Snapshot? = none }

pub fn from_text(text: Str) -> Saved? {
  // A cave that can be read is never lost, whatever stands beside it.
  claim identical(result?.cave, json.try_decode<CavePart>(text)?.cave)

  kept = (try json.try_decode<CavePart>(text)).cave
  match json.try_decode<Saved>(text)?.journal {
    some(book) => Saved { cave: kept, journal: book }
    else => Saved { cave: try kept, is_journal_lost: true }
  }
}
