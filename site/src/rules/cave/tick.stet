// One tick, in the order that it runs: the larvae fish, the midges fly, and on a night's last tick
// the day breaks, in daybreak.stet.
part of cave

const tangle_chance_per_strain = 0.00002
const ticks_per_hunger = 8

// Runs one tick. Its chances come from the seed, so the same cave always goes the same way.
pub fn Cave.advance(edit self) -> List<Happening> {
  spec is_dawn = (old @ticks + 1) % ticks_per_night == 0
  claim @ticks == old @ticks + 1 and result.has(:dawned) == is_dawn
  claim is_dawn or nobody_moved(old @colony, @colony)

  // A larva shortens its threads after a tangle, and moves only after several hungry nights.
  claim every was in old @colony.worms {
    every now in @colony.worms {
      if now.id == was.id {
        moved_only_if_restless(was, now, is_dawn) and shortened_if_tangled(was, now, result)
      }
    }
  }

  // Each midge that's in a larva's threads is one meal for it and one catch, and flies no more.
  claim every was in old @colony.worms {
    every now in @colony.worms {
      if now.id == was.id { ate_what_it_touched(was, now, old @midges) }
    }
  }

  claim catches(result) == (old @midges).count(midge => midge.is_caught_by(old @colony))
  claim midges.only_the_uncaught_fly_on(old @midges, old @colony, @midges)

  // Nobody gets round those rules by vanishing, or by coming back under another id.
  claim every was in old @colony.worms {
    @colony.has_id(was.id) or (is_dawn and (was.lean_nights >= 9 or not was.is_larva()))
  }

  claim every now in @colony.worms {
    (old @colony).has_id(now.id) or (is_dawn and is_newcomer(now, old @colony))
  }

  // Time takes from the jar only to tend a figure at dawn.
  claim only_tending_took(old self, self, tendings(result))
  claim (is_dawn and any figure in old @atlas.figures { figure.is_tended })
    or (tendings(result) == 0 and dawn.still_holds(old @jar, @jar))

  // Time moves no stone, and each dawn adds a night's growth.
  claim @rock.stones == old @rock.stones
  claim if is_dawn { grew_for_a_night(old @rock, @rock) } else { @rock == old @rock }

  // Time changes nothing about a figure but its runs.
  claim if is_dawn { counted_runs(old @atlas, self, result) } else { @atlas == old @atlas }

  @ticks += 1
  var rng = random.stream(@seed, @ticks)
  var happenings = @fish(edit rng)
  @fly_midges(edit rng)
  if @ticks % ticks_per_night == 0 { happenings.append(@end_night(edit rng)) }
  happenings
}

fn Cave.fish(edit self, edit rng: Rng) -> List<Happening> {
  claim nobody_moved(old @colony, @colony)
  claim every i, was in old @colony.worms { fished(was, @colony.worms[i], result) }
  claim @ticks == old @ticks and @colony.next_id == old @colony.next_id
  claim identical(@rock, old @rock) and identical(@jar, old @jar) and identical(@atlas, old @atlas)
  claim not result.has(:dawned)
  claim every i, was in old @colony.worms {
    ate_what_it_touched(was, @colony.worms[i], old @midges)
  }

  claim catches(result) == (old @midges).count(midge => midge.is_caught_by(old @colony))
  claim identical(@midges, midges.uncaught(old @midges, old @colony))

  draft = @draft()
  caught = midges.feed(edit @colony, edit @midges)
  var happenings = caught.map(midge => Happening.caught(midge.position))
  happenings.append(tangle_the_strained(edit @colony, @currents, draft, edit rng))
  if @ticks % ticks_per_hunger == 0 { @colony.get_hungrier() }
  @colony.work_threads()
  @colony.trim_threads(@rock.blocks())
  happenings
}

fn tangle_the_strained(
  edit colony: Colony,
  currents: Currents,
  draft: F64,
  edit rng: Rng,
) -> List<Happening> {
  claim colony.worms.size == old colony.worms.size and colony.next_id == old colony.next_id
  claim every i, was in old colony.worms {
    if result.has(:tangled(was.perch)) {
      tangled(was, colony.worms[i])
    } else {
      colony.worms[i] == was
    }
  }

  claim every happening in result { happening is :tangled(_) }

  var happenings = List<Happening>()
  for index in 0..colony.worms.size {
    excess = strain(colony.worms[index], currents, draft) - safe_strain
    if excess > 0.0 and rng.float() < excess * tangle_chance_per_strain and colony.tangle(index) {
      happenings.push(:tangled(colony.worms[index].perch))
    }
  }

  happenings
}

fn Cave.fly_midges(edit self, edit rng: Rng) {
  claim identical(self, Cave { ..old self, midges: @midges })
  claim every midge: Midge {
    @midges.count(it => it.is_like(midge) and not it.has_just_hatched())
      <= (old @midges).count(it => it.is_like(midge))
  }

  draft = @draft()
  for edit midge in @midges { midge.fly(@currents.air, draft, edit rng) }
  @midges.retain(midge => not midge.is_gone())

  // Rounding at random keeps the average right, even for less than one midge a tick.
  due = @currents.midges_a_night() / F64(ticks_per_night) + rng.float()
  for _ in 0..due.floor().to_int_clamped() {
    @midges.push(Midge.hatch(@currents, @colony, edit rng))
  }
}
