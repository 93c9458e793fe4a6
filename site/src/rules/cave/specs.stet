// The spec functions and the lemma that a tick's other claims need. The brief's are in brief.stet.
part of cave

spec fn fished(was: Glowworm, now: Glowworm, happenings: [Happening]) -> Bool {
  now.is_on_same_night_as(was) and shortened_if_tangled(was, now, happenings)
}

pub spec fn grew_for_a_night(before: Rock, after: Rock) -> Bool {
  after.formations.size == before.formations.size and every i, was in before.formations {
    after.formations[i] == Formation { ..was, grown: min(was.grown + was.drip, space.cave_height) }
  }
}

// Runs are counted before tending, so a star that has just been tended was a gap.
pub spec fn counted_runs(before: Atlas, after: Cave, happenings: [Happening]) -> Bool {
  after.atlas.figures.size == before.figures.size and every i, was in before.figures {
    was_whole = every star in was.picks {
      after.colony.is_taken(star) and not happenings.has(:tended(star))
    }

    counted_a_run(was, after.atlas.figures[i], was_whole)
  }
}

pub spec fn tendings(happenings: [Happening]) -> Int { happenings.count(it => it is :tended(_)) }

// The jar's first `count` larvae are now the colony's newest, in that order, and each is on a star
// of a tended figure. The rest are still in the jar, at the front of the queue.
pub spec fn only_tending_took(before: Cave, after: Cave, count: Int) -> Bool {
  first = after.colony.worms.size - count
  first >= 0 and after.jar.size >= before.jar.size - count and every i, larva in before.jar {
    if i < count {
      worm = after.colony.worms[first + i]
      worm.lineage == larva and is_newcomer(worm, before.colony) and before.atlas.tends(worm.perch)
    } else {
      after.jar[i - count] == larva
    }
  }
}

// The colony has gained one larva from the queue on each of these perches, and is otherwise as it
// was.
spec fn settled_in_turn(before: Colony, after: Colony, queue: [Lineage], perches: [Spot]) -> Bool {
  after.worms.size == before.worms.size + perches.size
    and after.next_id == before.next_id + perches.size
    and perches.size <= queue.size
    and (every i, was in before.worms { after.worms[i] == was })
    and every i, perch in perches {
      worm = after.worms[before.worms.size + i]
      is_newcomer(worm, before) and worm.lineage == queue[i] and worm.perch == perch
    }
}

proof fn settling_keeps_the_dawn(before: Colony, bred: Colony, after: Colony) {
  require dawn.has_passed(before, bred) and bred.next_id >= before.next_id
  require after.worms.size >= bred.worms.size
  require every i, now in after.worms {
    if i < bred.worms.size { now == bred.worms[i] } else { is_newcomer(now, bred) }
  }

  claim dawn.has_passed(before, after)
}
