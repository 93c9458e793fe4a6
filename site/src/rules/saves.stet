// What's kept in the browser between visits, and how it's read back.
import json { Json }
import ./cave { Snapshot }
import ./journal { Journal }

pub data Saved { cave: Snapshot? = none, journal: Journal = Journal {} }
pub Saved is Json

// A save with its journal passed over.
data CavePart is Json { cave: Snapshot? = none }

pub fn from_text(text: Str) -> Saved? {
  // A cave that can be read is never lost, whatever stands beside it.
  claim identical(result?.cave, json.try_decode<CavePart>(text)?.cave)

  json.try_decode<Saved>(text)
}
