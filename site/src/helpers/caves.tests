// The perches, colonies and caves that tests start from.
import ../rules/cave { Cave }
import ../rules/colony { Colony, hatchling_hunger }
import ../rules/founding
import ../rules/glowworm { Hunger, Lineage }
import ../rules/journal { Journal }
import ../rules/space { Row, Spot }
import ../rules/weather { ticks_per_night }

// Where tests settle a larva, since the wild ones seldom come here.
pub const corner = Spot { lane: 47, row: 0 }

pub fn perches(places: [(Int, Int)]) -> List<Spot> {
  places.map(((lane, row)) => Spot { lane, row })
}

pub fn crown() -> List<Spot> { perches([(38, 0), (40, 1), (42, 0), (44, 1), (46, 0)]) }

// Perches side by side, from the left wall.
pub fn row_of(stars: Size, row: Row) -> List<Spot> {
  List.filled_by(stars, lane => Spot { lane, row })
}

// The cave of seed 1, with The Crown drawn.
pub fn crowned() -> Cave {
  var kept = founding.found(1)
  kept.add_figure("The Crown", crown())
  kept
}

pub fn crown_and_oar() -> Cave {
  var kept = crowned()
  kept.add_figure("The Oar", row_of(3, 7))
  kept
}

pub data Larva {
  perch: Spot,
  hunger: Hunger = hatchling_hunger,
  family: Size = 0,
  generation: Size = 1,
}

// They're settled in this order, and have no threads yet.
pub fn colony_of(larvae: [Larva]) -> Colony {
  var settled = Colony()
  for larva in larvae {
    lineage = Lineage { family: larva.family, generation: larva.generation }
    expect settled.settle(lineage, larva.perch, hunger: larva.hunger)
  }

  settled
}

// Each has spun all the thread that its hunger calls for.
pub fn fishing_colony_of(larvae: [Larva]) -> Colony {
  var fishers = colony_of(larvae)
  for _ in 0..400 { fishers.work_threads() }
  fishers
}

// Runs a cave for some nights and ticks as the page does, and returns its journal.
pub fn keep(
  edit kept: Cave,
  nights: Int,
  ticks: Int = 0,
  take book: Journal = Journal {},
) -> Journal {
  for _ in 0..nights * ticks_per_night + ticks {
    happenings = kept.advance()
    _ = book.record(kept, happenings)
  }

  book
}
