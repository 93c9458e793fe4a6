import ./midges { Position }
import ./space { Spot }

// Something that happened in the cave, for the page to show, sound or note down.
pub type Happening =
  | caught(Position)
  | settled(Spot)
  | tended(Spot)
  | tangled(Spot)
  | crawled(from: Spot, to: Spot)
  | faded(Spot)
  | pupated(Spot)
  | flew(Spot)
  | spread(from: Spot, to: Spot)
  | joined(Spot)
  | dawned

pub spec fn Happening.is_of_fishing(self) -> Bool { self is :caught(_) | :tangled(_) }

pub spec fn Happening.is_of_life_cycle(self) -> Bool {
  self is :crawled(_, _) | :faded(_) | :pupated(_) | :flew(_) | :spread(_, _)
}
