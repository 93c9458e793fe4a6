// The whole cave, and what's always true of it. The rest of this module is in the folder cave/:
// - brief.stet has the rules that the brief asks for.
// - tick.stet runs one tick, and daybreak.stet the end of a night.
// - deeds.stet has what the keeper can do.
// - snapshot.stet has the form that it's saved in.
// - specs.stet has what the other claims are written with.
import json { Json }
import random { Rng }
import ./atlas { Atlas, counted_a_run }
import ./colony { Colony, hatchling_hunger, is_newcomer, nobody_moved, only_trimmed }
import ./currents { Currents }
import ./dawn
import ./events { Happening }
import ./glowworm { Glowworm, Length, Lineage, tangled }
import ./midges { Midge }
import ./rock { Along, Formation, Rock, Stone }
import ./space { Block, Row, Spot, lane_width }
import ./weather { Weather, ticks_per_night }

part cave/brief, cave/daybreak, cave/deeds, cave/snapshot, cave/specs, cave/tick

// Strain is the threads' length times the draft on them. Past this, they may tangle.
pub const safe_strain = 580.0

pub type Cave {
  pub readonly seed: u32,
  pub readonly ticks: Size = 0,
  pub readonly rock: Rock,
  // These follow from the rock, and are worked out again whenever it changes.
  pub readonly currents: Currents,
  pub readonly colony: Colony,
  pub readonly midges: List<Midge> = [],
  // The larvae that are waiting to be settled, with the next one first.
  pub readonly jar: List<Lineage>,
  pub readonly atlas: Atlas,
}
  // No thread hangs in rock.
  claim every worm in @colony.worms { worm.snare().is_clear_of(@rock.blocks()) }
  claim @colony.is_off(@rock)
  claim @jar.size <= dawn.jar_size
  claim identical(@currents, Currents(@rock))
  claim @atlas.is_off(@rock)

pub fn Cave.new(
  seed: u32,
  take rock: Rock,
  take colony: Colony,
  take jar: List<Lineage>,
  take swarm: List<Midge> = [],
  ticks: Size = 0,
) -> Cave {
  proved require colony.is_off(rock) and jar.size <= dawn.jar_size

  Cave.restore(Snapshot { seed, ticks, rock, colony, midges: swarm, jar })
}

pub fn Cave.night(self) -> Int { weather.night_at(@ticks) }
pub fn Cave.forecast(self, night: Int) -> Weather { weather.forecast(@seed, night) }
pub fn Cave.draft(self) -> F64 { weather.draft_at(@seed, @ticks) }

// How far this draft would blow a glowworm's threads aside, if no rock were in the way.
pub fn Cave.swing(self, worm: Glowworm, draft: F64) -> Length {
  (0.2 * strain(worm, @currents, draft)).to_int_clamped(0, worm.threads)
}

// All the air that its threads sweep through, when they're blown aside that hard.
pub fn Cave.sweep(self, worm: Glowworm, swing: Length) -> Block {
  // It holds their whole length, so the proof in brief.stet can't be met by leaving some out.
  claim result.row == worm.perch.row and result.top == 0 and result.bottom == worm.threads
  claim result.left == worm.perch.lane * lane_width and result.right >= result.left + lane_width

  space.room_to_swing(worm.snare(), swing, @rock.blocks())
}

fn strain(worm: Glowworm, currents: Currents, draft: F64) -> F64 {
  F64(worm.threads) * draft * currents.air.at(worm.perch)
}
