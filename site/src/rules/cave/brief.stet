// The rules of the brief, SPEC.md, in its own order. `Cave.advance` claims each of these spec
// functions of every tick. They're written apart from the tick, so that one slip can't change both.
part of cave

// "Each midge feeds at most one glowworm." The rest of this rule is in midges.stet, as
// `a_midge_touches_at_most_one_glowworm` and `only_the_uncaught_fly_on`.

// Nothing but a midge eases its hunger.
pub spec fn ate_what_it_touched(was: Glowworm, now: Glowworm, swarm: [Midge]) -> Bool {
  now.meals == was.meals + swarm.count(midge => midge.touches(was))
    and (now.meals > was.meals or now.hunger >= was.hunger)
}

pub spec fn catches(happenings: [Happening]) -> Int { happenings.count(it => it is :caught(_)) }

// "A larva shortens its threads after a tangle..."

// A tangle counts whether the tick reports it or only the larva shows it. The length that a larva
// dares to spin comes back only at dawn, by 3 cm.
pub spec fn shortened_if_tangled(was: Glowworm, now: Glowworm, happenings: [Happening]) -> Bool {
  regained = if happenings.has(:dawned) { 30 } else { 0 }
  if happenings.has(:tangled(was.perch)) or now.tangled_ticks > was.tangled_ticks {
    now.threads < was.threads and now.daring < was.threads + regained
  } else {
    now.daring <= was.daring + regained and (not was.is_tangled() or now.threads <= was.threads)
  }
}

// "...and moves only after several hungry nights."

// A larva moves only as its third hungry night in a row on a perch ends, or a later one. Nothing
// but a dawn changes that count, and a move or a fed night starts it again.
pub spec fn moved_only_if_restless(was: Glowworm, now: Glowworm, is_dawn: Bool) -> Bool {
  if not is_dawn {
    return now.perch == was.perch and now.hungry_nights == was.hungry_nights
  }

  nights = if now.is_larva() and now.hunger >= 70 { was.hungry_nights + 1 } else { 0 }
  if now.perch == was.perch {
    now.hungry_nights == nights
  } else {
    nights >= 3 and now.hungry_nights == 0
  }
}

// "Threads never pass through rock..." These follow from the claims of the type Cave.

// However the draft blows, no point of any thread is in a stone, a stalactite or a stalagmite.
pub proof fn threads_never_pass_through_rock(cave: Cave, swing: Length, row: Row, x: Int, y: Int) {
  claim every worm in cave.colony.worms {
    if cave.sweep(worm, swing).holds(row, x, y) {
      (every stone in cave.rock.stones { not stone.block().holds(row, x, y) })
        and every formation in cave.rock.formations {
          not formation.stalactite().holds(row, x, y)
            and not formation.stalagmite().holds(row, x, y)
        }
    }
  }
}

// No point of the ceiling that a larva perches on is rock, or is ever going to be.
pub proof fn no_larva_perches_on_rock(cave: Cave, row: Row, x: Int) {
  claim every worm in cave.colony.worms {
    if worm.perch.air_below(1).holds(row, x, 0) {
      (every stone in cave.rock.stones { not stone.block().holds(row, x, 0) })
        and every formation in cave.rock.formations { not formation.shaft().holds(row, x, 0) }
    }
  }
}

// "...and no two larvae share a perch." That is the first claim of the type Colony, in colony.stet.

// "Hungry glowworms shine brighter" is `the_hungrier_shines_brighter`, in glowworm.stet.
