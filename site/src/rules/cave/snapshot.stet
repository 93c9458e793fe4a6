// The form that a cave is saved in, and the way back from it. See saves.stet before you change it.
part of cave

// All of a cave that can't be worked out again, apart from its atlas, which it can outlive. A saved
// one that breaks a claim can't be read.
pub type Snapshot {
  seed: u32,
  ticks: Size,
  pub readonly rock: Rock,
  colony: Colony,
  midges: List<Midge>,
  jar: List<Lineage>,
}
  claim @colony.is_off(@rock)
  claim @jar.size <= dawn.jar_size

pub Snapshot is Json

// The whole numbers in it that the cave's rules put no limit on.
pub fn Snapshot.counts(self) -> List<Int> {
  var counts: List<Int> = [@ticks, @colony.next_id]
  for worm in @colony.worms {
    counts.extend([worm.id, worm.lineage.family, worm.lineage.generation, worm.meals])
    counts.extend([worm.tangled_ticks, worm.hungry_nights, worm.lean_nights])
    if worm.stage is :pupa(nights) { counts.push(nights) }
  }

  for midge in @midges { counts.push(midge.age) }
  for larva in @jar { counts.extend([larva.family, larva.generation]) }
  counts
}

pub fn Cave.snapshot(self) -> Snapshot {
  Snapshot { seed: @seed, ticks: @ticks, rock: @rock, colony: @colony, midges: @midges, jar: @jar }
}

pub fn Cave.restore(take saved: Snapshot, take drawn: Atlas = Atlas()) -> Cave {
  require drawn.is_off(saved.rock)
  claim identical(result.atlas, old drawn)
  claim only_trimmed(old saved.colony, result.colony, result.rock.blocks())
  claim identical(result.snapshot(), Snapshot { ..old saved, colony: result.colony })

  saved.colony.trim_threads(saved.rock.blocks())
  Cave {
    seed: saved.seed,
    ticks: saved.ticks,
    currents: Currents(saved.rock),
    rock: saved.rock,
    colony: saved.colony,
    midges: saved.midges,
    jar: saved.jar,
    atlas: drawn,
  }
}
