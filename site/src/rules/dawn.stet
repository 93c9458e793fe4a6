// What becomes of each glowworm when a night ends.
import random { Rng }
import ./colony { Colony, is_newcomer }
import ./currents { Currents }
import ./events { Happening }
import ./glowworm { Glowworm, Lineage, crawled }
import ./rock { Rock }
import ./space { Spot, all_spots }

pub const jar_size = 12
const crawling_range = 420.0
const laying_range = 650.0

// A gnat has an egg to spare if it pupated with less hunger than this.
const thriving_below = 30

// What a dawn may do to a colony: who leaves, who arrives, and what becomes of the rest.
pub spec fn has_passed(before: Colony, after: Colony) -> Bool {
  (every was in before.worms { after.has_id(was.id) == not leaves_at_dawn(was) })
    and (every now in after.worms { before.has_id(now.id) or is_newcomer(now, before) })
    and every was in before.worms {
      every now in after.worms { now.id != was.id or saw_a_dawn(was, now) }
    }
}

// What a dawn may do to one glowworm. It moves only at the end of a third hungry night in a row on
// its perch, or a later one, and the count then starts again.
pub spec fn saw_a_dawn(was: Glowworm, now: Glowworm) -> Bool {
  nights = if was.is_hungry() { was.hungry_nights + 1 } else { 0 }
  (if now.perch == was.perch {
    now.hungry_nights == nights
  } else {
    nights >= 3 and now.hungry_nights == 0
  })
    and now.is_hungry() == was.is_hungry()
    and now.hunger == was.hunger
    and now.meals == was.meals
    and now.threads <= was.threads
    and now.daring <= was.daring + 30
    and now.tangled_ticks <= was.tangled_ticks
}

// It fades after its tenth hungry night in a row, or flies after its second as a pupa.
pub spec fn leaves_at_dawn(worm: Glowworm) -> Bool {
  (worm.is_hungry() and worm.lean_nights >= 9) or (worm.stage is :pupa(nights) and nights >= 1)
}

// Every larva that was in the jar is still there, and in its place in the queue.
pub spec fn still_holds(before: [Lineage], after: [Lineage]) -> Bool {
  after.size >= before.size and every i, larva in before { after[i] == larva }
}

pub fn end_night(
  edit colony: Colony,
  edit jar: List<Lineage>,
  rock: Rock,
  currents: Currents,
  edit rng: Rng,
) -> List<Happening> {
  claim if (old colony).is_off(rock) { colony.is_off(rock) }
  claim still_holds(old jar, jar) and jar.size <= max(old jar.size, jar_size)
  claim has_passed(old colony, colony) and colony.next_id >= old colony.next_id
  claim every happening in result { happening.is_of_life_cycle() }

  colony.end_night()
  var happenings = colony.remove_faded().map(perch => Happening.faded(perch))
  happenings.append(move_the_restless(edit colony, rock, currents))
  happenings.append(breed(edit colony, edit jar, rock, edit rng))
  happenings
}

fn breed(
  edit colony: Colony,
  edit jar: List<Lineage>,
  rock: Rock,
  edit rng: Rng,
) -> List<Happening> {
  claim if (old colony).is_off(rock) { colony.is_off(rock) }
  claim still_holds(old jar, jar) and jar.size <= max(old jar.size, jar_size)
  claim every happening in result { happening.is_of_life_cycle() }
  claim bred(old colony, colony, old colony.worms.size)

  var happenings = List<Happening>()
  for index in 0..colony.worms.size {
    // Eggs laid nearby go on the end of the list, where this loop never reaches them.
    invariant bred(old colony, colony, index)

    if colony.worms[index].stage == :pupa(0) {
      happenings.push(:pupated(colony.worms[index].perch))
    }

    if colony.worms[index].is_ready_to_fly() {
      happenings.append(lay_eggs(index, edit colony, edit jar, rock, edit rng))
    }
  }

  happenings
}

// Of the first `count` glowworms, just those that were ready to fly have given way to an heir.
spec fn bred(before: Colony, after: Colony, count: Int) -> Bool {
  after.worms.size >= before.worms.size
    and after.next_id >= before.next_id
    and every i, now in after.worms {
      if i >= before.worms.size or (i < count and before.worms[i].is_ready_to_fly()) {
        is_newcomer(now, before)
      } else {
        now == before.worms[i]
      }
    }
}

fn move_the_restless(edit colony: Colony, rock: Rock, currents: Currents) -> List<Happening> {
  claim colony.worms.size == old colony.worms.size
  claim every i, worm in old colony.worms { worm.hungry_nights >= 3 or colony.worms[i] == worm }
  claim every i, was in old colony.worms { colony.worms[i] == was or crawled(was, colony.worms[i]) }
  claim every happening in result { happening.is_of_life_cycle() }
  claim colony.next_id == old colony.next_id
  claim if (old colony).is_off(rock) { colony.is_off(rock) }

  var happenings = List<Happening>()
  for index in 0..colony.worms.size {
    if not colony.worms[index].is_restless() { continue }
    from = copy colony.worms[index].perch
    to = better_perch(from, colony, rock, currents) else continue
    if colony.crawl(index, to) { happenings.push(:crawled(from, to)) }
  }

  happenings
}

// A gnat leaves one egg on its own perch, and one for the jar. If it throve, it lays another
// nearby.
fn lay_eggs(
  index: Size,
  edit colony: Colony,
  edit jar: List<Lineage>,
  rock: Rock,
  edit rng: Rng,
) -> List<Happening> {
  claim if (old colony).is_off(rock) { colony.is_off(rock) }
  claim still_holds(old jar, jar) and jar.size <= max(old jar.size, jar_size)
  claim every happening in result { happening.is_of_life_cycle() }
  claim colony.worms.size >= old colony.worms.size and colony.next_id >= old colony.next_id
  claim every i, now in colony.worms {
    if i == index or i >= old colony.worms.size {
      is_newcomer(now, old colony)
    } else {
      now == (old colony.worms)[i]
    }
  }

  parent = copy colony.worms[index]
  colony.hatch_heir(index)
  if jar.size < jar_size { jar.push(parent.lineage.next()) }

  var happenings: List<Happening> = [:flew(parent.perch)]
  if parent.hunger >= thriving_below { return happenings }
  perch = rng.choice(free_perches(parent.perch, laying_range, colony, rock)) else return happenings
  if colony.settle(parent.lineage.next(), perch) { happenings.push(:spread(parent.perch, perch)) }
  happenings
}

// The best perch that it can crawl to, if that's better than the one that it has.
fn better_perch(from: Spot, colony: Colony, rock: Rock, currents: Currents) -> Spot? {
  nearby = free_perches(from, crawling_range, colony, rock)
  best = try nearby.max_by(perch => prospects(perch, from, colony, currents))
  is_better = prospects(best, from, colony, currents) > prospects(from, from, colony, currents)
  if is_better { best } else { none }
}

// A larva wants many midges, few rivals and little draft.
fn prospects(perch: Spot, from: Spot, colony: Colony, currents: Currents) -> F64 {
  rivals = colony.worms.count(worm => worm.perch != from and worm.perch.distance_to(perch) < 450.0)
  currents.midges_near(perch) / F64(rivals + 2) / (1.0 + currents.air.at(perch))
}

fn free_perches(around: Spot, range: F64, colony: Colony, rock: Rock) -> List<Spot> {
  claim every perch in result { not rock.covers(perch) }

  all_spots.filter(perch => {
    perch.distance_to(around) <= range and not colony.is_taken(perch) and not rock.covers(perch)
  })
}
