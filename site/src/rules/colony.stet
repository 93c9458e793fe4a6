// All the glowworms together. Only these methods can change one that's on the ceiling.
import json { Json }
import ./glowworm { Glowworm, Hunger, Lineage, ate, counted_a_night, worked_threads }
import ./rock { Rock }
import ./space { Block, Spot }

pub const hatchling_hunger = 55

// The glowworms are in the order that they were settled, and an heir takes its parent's place.
pub type Colony { pub readonly worms: List<Glowworm> = [], pub readonly next_id: Size = 0 }
  // No two share a perch.
  // allow(slow-guard): the ceiling has only 576 perches.
  claim every later in 0..@worms.size {
    every earlier in 0..later { @worms[earlier].perch != @worms[later].perch }
  }
  // No id is given twice, so an id follows one glowworm from perch to perch.
  // allow(slow-guard): the ceiling has only 576 perches.
  claim every later in 0..@worms.size {
    every earlier in 0..later { @worms[earlier].id != @worms[later].id }
  }
  claim every worm in @worms { worm.id < @next_id }

pub Colony is Json

pub fn Colony.new() -> Colony { Colony {} }

pub fn Colony.is_taken(self, perch: Spot) -> Bool { @worms.any(worm => worm.perch == perch) }

pub spec fn Colony.has_id(self, id: Int) -> Bool {
  any worm in @worms { worm.id == id }
}

pub fn Colony.at(self, perch: Spot) -> Glowworm? { @worms.first_where(worm => worm.perch == perch) }

// No larva perches on a stalactite's root.
pub fn Colony.is_off(self, rock: Rock) -> Bool { @worms.all(worm => not rock.covers(worm.perch)) }

// The midges that the living glowworms have eaten.
pub spec fn Colony.meals(self) -> Int { @worms.sum(worm => Int(worm.meals)) }

// How brightly the average glowworm shines.
pub fn Colony.glow_percent(self) -> Int {
  if @worms.is_empty() { 0 } else { @worms.sum(worm => worm.glow()) / (10 * @worms.size) }
}

pub fn Colony.latest_generation(self) -> Int {
  @worms.map(worm => worm.lineage.generation).max() else 0
}

pub fn Colony.settle(
  edit self,
  lineage: Lineage,
  perch: Spot,
  hunger: Hunger = hatchling_hunger,
) -> Bool {
  claim result == not old @is_taken(perch)
  claim if result {
    @worms == old @worms + [Glowworm(old @next_id, lineage, perch, hunger)]
  }

  claim result or identical(self, old self)

  if @is_taken(perch) { return false }
  @worms.push(Glowworm(@next_id, lineage, perch, hunger))
  @next_id += 1
  true
}

// Gives a midge to the glowworm whose threads it's touching. Returns false if there's none.
pub fn Colony.offer_midge(edit self, spot: Spot, depth: Int) -> Bool {
  claim result == (old @worms).any(worm => worm.catches(spot, depth))
  claim @meals() == old @meals() + (if result { 1 } else { 0 })
  claim nobody_moved(old self, self)
  claim every i, worm in old @worms { worm.catches(spot, depth) or @worms[i] == worm }
  claim every i, was in old @worms { ate(was, @worms[i], Int(was.catches(spot, depth))) }

  index = @worms.find_where(worm => worm.catches(spot, depth)) else return false
  @worms[index].eat()
  true
}

// Returns false if the larva hasn't been hungry for long enough, or the perch is taken.
pub fn Colony.crawl(edit self, index: Size, perch: Spot) -> Bool {
  require index < @worms.size
  claim result == (old @worms[index].hungry_nights >= 3 and not old @is_taken(perch))
  claim if result { @worms[index].perch == perch } else { identical(self, old self) }

  if not @worms[index].is_restless() or @is_taken(perch) { return false }
  @worms[index].crawl_to(perch)
  true
}

// Returns false if it has no threads out to tangle.
pub fn Colony.tangle(edit self, index: Size) -> Bool {
  require index < @worms.size
  claim result == old @worms[index].is_fishing()
  claim if result { @worms[index].threads < old @worms[index].threads }
  claim nobody_moved(old self, self)

  if not @worms[index].is_fishing() { return false }
  @worms[index].tangle()
  true
}

pub fn Colony.work_threads(edit self) {
  claim every i, was in old @worms { worked_threads(was, @worms[i]) }
  claim nobody_moved(old self, self)

  for edit worm in @worms { worm.work_threads() }
}

pub fn Colony.trim_threads(edit self, rock: [Block]) {
  claim every worm in @worms { worm.snare().is_clear_of(rock) }
  claim only_trimmed(old self, self, rock)
  claim nobody_moved(old self, self)

  for edit worm in @worms { worm.trim_threads(rock) }
}

pub fn Colony.get_hungrier(edit self) {
  claim every i, was in old @worms { ate(was, @worms[i], 0) }
  claim nobody_moved(old self, self)

  for edit worm in @worms { worm.get_hungrier() }
}

pub fn Colony.end_night(edit self) {
  claim @next_id == old @next_id
  claim every i, was in old @worms { counted_a_night(was, @worms[i]) }
  claim nobody_moved(old self, self)

  for edit worm in @worms { worm.end_night() }
}

// The gnat leaves its pupa, and a larva of the next generation takes over the perch.
pub fn Colony.hatch_heir(edit self, index: Size) {
  parent = @worms[index]
  @worms[index] = Glowworm(@next_id, parent.lineage.next(), parent.perch, hatchling_hunger)
  @next_id += 1
}

// Returns the perches that have gone dark.
pub fn Colony.remove_faded(edit self) -> List<Spot> {
  claim every worm in old @worms { worm.lean_nights >= 10 or @worms.has(worm) }
  claim every worm in @worms { worm.lean_nights < 10 and (old @worms).has(worm) }
  claim @next_id == old @next_id

  faded = @worms.filter(worm => worm.has_faded()).map(worm => worm.perch)
  @worms.retain(worm => not worm.has_faded())
  faded
}

pub spec fn nobody_moved(before: Colony, after: Colony) -> Bool {
  after.worms.size == before.worms.size
    and every i, worm in before.worms { after.worms[i].perch == worm.perch }
}

// Nothing has changed, except that threads which met this rock are shorter.
pub spec fn only_trimmed(before: Colony, after: Colony, rock: [Block]) -> Bool {
  after.worms.size == before.worms.size
    and after.next_id == before.next_id
    and every i, was in before.worms {
      now = after.worms[i]
      now == was
        or (not was.snare().is_clear_of(rock)
          and now.threads < was.threads
          and now.differs_only_in_threads(was))
    }
}

// It has just hatched, and has an id that the colony had never given.
pub spec fn is_newcomer(worm: Glowworm, colony: Colony) -> Bool {
  worm.id >= colony.next_id
    and worm == Glowworm(worm.id, worm.lineage, worm.perch, hatchling_hunger)
}
