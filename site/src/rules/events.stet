import ./midges { Position }
import ./space { Spot }

// Something that happened in the cave, for the page to show, sound or note down.
pub type Happening = caught(Position) | tangled(Spot) | joined(Spot) | dawned
