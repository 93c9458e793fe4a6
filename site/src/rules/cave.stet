// The whole cave, a tick at a time, and the things that its keeper can do.
import json { Json }
import random { Rng }
import ./atlas { Atlas, counted_a_run }
import ./colony { Colony, hatchling_hunger, is_newcomer, nobody_moved, only_trimmed }
import ./currents { Currents }
import ./dawn
import ./events { Happening }
import ./glowworm { Glowworm, Length, Lineage, tangled }
import ./midges { Midge }
import ./rock { Along, Formation, Rock, Stone }
import ./space { Block, Row, Spot, lane_width }
import ./weather { Weather, ticks_per_night }

// Strain is the threads' length times the draft on them. Past this, they may tangle.
pub const safe_strain = 580.0
const tangle_chance_per_strain = 0.00002

const ticks_per_hunger = 8
const first_stray_family = 100

pub type Refusal = jar_is_empty | perch_is_taken | perch_is_rock

pub type Cave {
  pub readonly seed: u32,
  pub readonly ticks: Size = 0,
  pub readonly rock: Rock,
  // These follow from the rock, and are worked out again whenever it changes.
  pub readonly currents: Currents,
  pub readonly colony: Colony,
  pub readonly midges: List<Midge> = [],
  // The larvae that are waiting to be settled, with the next one first.
  pub readonly jar: List<Lineage>,
  pub readonly atlas: Atlas,
}
  // No thread hangs in rock.
  claim every worm in @colony.worms { worm.snare().is_clear_of(@rock.blocks()) }
  claim @colony.is_off(@rock)
  claim @jar.size <= dawn.jar_size
  claim identical(@currents, Currents(@rock))
  claim @atlas.is_off(@rock)

// All of a cave that can't be worked out again, apart from its atlas, which it can outlive. A saved
// one that breaks a claim can't be read.
pub type Snapshot {
  seed: u32,
  ticks: Size,
  pub readonly rock: Rock,
  colony: Colony,
  midges: List<Midge>,
  jar: List<Lineage>,
}
  claim @colony.is_off(@rock)
  claim @jar.size <= dawn.jar_size

pub Snapshot is Json

// The whole numbers in it that the cave's rules put no limit on.
pub fn Snapshot.counts(self) -> List<Int> {
  var counts: List<Int> = [@ticks, @colony.next_id]
  for worm in @colony.worms {
    counts.extend([worm.id, worm.lineage.family, worm.lineage.generation, worm.meals])
    counts.extend([worm.tangled_ticks, worm.hungry_nights, worm.lean_nights])
    if worm.stage is :pupa(nights) { counts.push(nights) }
  }

  for midge in @midges { counts.push(midge.age) }
  for larva in @jar { counts.extend([larva.family, larva.generation]) }
  counts
}

pub fn Cave.new(
  seed: u32,
  take rock: Rock,
  take colony: Colony,
  take jar: List<Lineage>,
  take swarm: List<Midge> = [],
  ticks: Size = 0,
) -> Cave {
  proved require colony.is_off(rock) and jar.size <= dawn.jar_size

  Cave.restore(Snapshot { seed, ticks, rock, colony, midges: swarm, jar })
}

pub fn Cave.snapshot(self) -> Snapshot {
  Snapshot { seed: @seed, ticks: @ticks, rock: @rock, colony: @colony, midges: @midges, jar: @jar }
}

pub fn Cave.restore(take saved: Snapshot, take drawn: Atlas = Atlas()) -> Cave {
  require drawn.is_off(saved.rock)
  claim identical(result.atlas, old drawn)
  claim only_trimmed(old saved.colony, result.colony, result.rock.blocks())
  claim identical(result.snapshot(), Snapshot { ..old saved, colony: result.colony })

  saved.colony.trim_threads(saved.rock.blocks())
  Cave {
    seed: saved.seed,
    ticks: saved.ticks,
    currents: Currents(saved.rock),
    rock: saved.rock,
    colony: saved.colony,
    midges: saved.midges,
    jar: saved.jar,
    atlas: drawn,
  }
}

pub fn Cave.night(self) -> Int { weather.night_at(@ticks) }
pub fn Cave.forecast(self, night: Int) -> Weather { weather.forecast(@seed, night) }
pub fn Cave.draft(self) -> F64 { weather.draft_at(@seed, @ticks) }

// How far this draft would blow a glowworm's threads aside, if no rock were in the way.
pub fn Cave.swing(self, worm: Glowworm, draft: F64) -> Length {
  (0.2 * strain(worm, @currents, draft)).to_int_clamped(0, worm.threads)
}

// All the air that its threads sweep through, when they're blown aside that hard.
pub fn Cave.sweep(self, worm: Glowworm, swing: Length) -> Block {
  // It holds their whole length, so the proof below can't be met by leaving some out.
  claim result.row == worm.perch.row and result.top == 0 and result.bottom == worm.threads
  claim result.left == worm.perch.lane * lane_width and result.right >= result.left + lane_width

  space.room_to_swing(worm.snare(), swing, @rock.blocks())
}

// However the draft blows, no point of any thread is in a stone, a stalactite or a stalagmite.
pub proof fn threads_never_pass_through_rock(cave: Cave, swing: Length, row: Row, x: Int, y: Int) {
  claim every worm in cave.colony.worms {
    if cave.sweep(worm, swing).holds(row, x, y) {
      (every stone in cave.rock.stones { not stone.block().holds(row, x, y) })
        and every formation in cave.rock.formations {
          not formation.stalactite().holds(row, x, y)
            and not formation.stalagmite().holds(row, x, y)
        }
    }
  }
}

// No point of the ceiling that a larva perches on is rock, or is ever going to be.
pub proof fn no_larva_perches_on_rock(cave: Cave, row: Row, x: Int) {
  claim every worm in cave.colony.worms {
    if worm.perch.air_below(1).holds(row, x, 0) {
      (every stone in cave.rock.stones { not stone.block().holds(row, x, 0) })
        and every formation in cave.rock.formations { not formation.shaft().holds(row, x, 0) }
    }
  }
}

fn strain(worm: Glowworm, currents: Currents, draft: F64) -> F64 {
  F64(worm.threads) * draft * currents.air.at(worm.perch)
}

pub fn Cave.refusal_to_settle(self, perch: Spot) -> Refusal? {
  if @rock.covers(perch) { return :perch_is_rock }
  if @colony.is_taken(perch) { return :perch_is_taken }
  if @jar.is_empty() { :jar_is_empty } else { none }
}

// Moves the next larva from the jar to the ceiling.
pub fn Cave.settle(edit self, perch: Spot) {
  claim fails == old (@rock.covers(perch) or @colony.is_taken(perch) or @jar.is_empty())
  claim if fails { identical(self, old self) } else { @colony.is_taken(perch) }
  claim @jar.size + @colony.worms.size == old (@jar.size + @colony.worms.size)

  // The newcomer is the first in the jar, and nothing else in the cave changes.
  claim if succeeds {
    newcomer = Glowworm(old @colony.next_id, old @jar[0], perch, hatchling_hunger)
    @colony.worms == old @colony.worms + [newcomer] and @jar == (old @jar)[1..]
  }

  claim identical(self, Cave { ..old self, colony: @colony, jar: @jar })

  if @refusal_to_settle(perch) is some(refusal) { fail refusal }
  _ = @colony.settle(@jar.remove(0), perch)
}

// A stone breaks off any threads that are in its way. Returns false if there's no room for it.
pub fn Cave.move_stone(edit self, index: Size, x: Along, row: Row) -> Bool {
  require index < @rock.stones.size
  spec wanted = Stone { ..old @rock.stones[index], x, row }
  claim result == (old @rock).has_room_for(index, wanted)
  claim if result {
    @rock.stones == (old @rock.stones).with_item_at(index, wanted)
  }

  claim result or identical(self, old self)
  claim nobody_moved(old @colony, @colony)
  claim only_trimmed(old @colony, @colony, @rock.blocks())
  claim identical(self, Cave { ..old self, rock: @rock, currents: @currents, colony: @colony })

  if not @rock.move_stone(index, x, row) { return false }
  @currents = Currents(@rock)
  @colony.trim_threads(@rock.blocks())
  true
}

pub fn Cave.add_figure(edit self, name: Str, picks: List<Spot>) {
  claim identical(self, Cave { ..old self, atlas: @atlas })

  @atlas.add(name, picks, @rock)
}

pub fn Cave.rename_figure(edit self, index: Size, name: Str) {
  claim identical(self, Cave { ..old self, atlas: @atlas })

  @atlas.rename(index, name)
}

pub fn Cave.move_figure(edit self, index: Size, perch: Spot) -> Bool {
  claim identical(self, Cave { ..old self, atlas: @atlas })
  claim (succeeds and result) or identical(self, old self)

  @atlas.move(index, perch, @rock)
}

pub fn Cave.erase_figure(edit self, index: Size) {
  claim identical(self, Cave { ..old self, atlas: @atlas })

  @atlas.erase(index)
}

pub fn Cave.set_tended(edit self, index: Size, is_tended: Bool) {
  claim identical(self, Cave { ..old self, atlas: @atlas })

  @atlas.set_tended(index, is_tended)
}

// Runs one tick. Its chances come from the seed, so the same cave always goes the same way.
pub fn Cave.advance(edit self) -> List<Happening> {
  spec is_dawn = (old @ticks + 1) % ticks_per_night == 0
  claim @ticks == old @ticks + 1 and result.has(:dawned) == is_dawn
  claim is_dawn or nobody_moved(old @colony, @colony)
  claim every was in old @colony.worms {
    every now in @colony.worms {
      if now.id == was.id {
        moved_only_if_restless(was, now, is_dawn) and shortened_if_tangled(was, now, result)
      }
    }
  }

  // Each midge that's in a larva's threads is one meal for it and one catch, and flies no more.
  claim every was in old @colony.worms {
    every now in @colony.worms {
      if now.id == was.id { ate_what_it_touched(was, now, old @midges) }
    }
  }

  claim catches(result) == (old @midges).count(midge => midge.is_caught_by(old @colony))
  claim midges.only_the_uncaught_fly_on(old @midges, old @colony, @midges)

  // Nobody gets round those rules by vanishing, or by coming back under another id.
  claim every was in old @colony.worms {
    @colony.has_id(was.id) or (is_dawn and (was.lean_nights >= 9 or not was.is_larva()))
  }

  claim every now in @colony.worms {
    (old @colony).has_id(now.id) or (is_dawn and is_newcomer(now, old @colony))
  }

  // Time takes from the jar only to tend a figure at dawn.
  claim only_tending_took(old self, self, tendings(result))
  claim (is_dawn and any figure in old @atlas.figures { figure.is_tended })
    or (tendings(result) == 0 and dawn.still_holds(old @jar, @jar))

  // Time moves no stone, and each dawn adds a night's growth.
  claim @rock.stones == old @rock.stones
  claim if is_dawn { grew_for_a_night(old @rock, @rock) } else { @rock == old @rock }

  // Time changes nothing about a figure but its runs.
  claim if is_dawn { counted_runs(old @atlas, self, result) } else { @atlas == old @atlas }

  @ticks += 1
  var rng = random.stream(@seed, @ticks)
  var happenings = @fish(edit rng)
  @fly_midges(edit rng)
  if @ticks % ticks_per_night == 0 { happenings.append(@end_night(edit rng)) }
  happenings
}

// A larva moves only as its third hungry night in a row on a perch ends, or a later one. Nothing
// but a dawn changes that count, and a move or a fed night starts it again.
pub spec fn moved_only_if_restless(was: Glowworm, now: Glowworm, is_dawn: Bool) -> Bool {
  if not is_dawn {
    return now.perch == was.perch and now.hungry_nights == was.hungry_nights
  }

  nights = if now.is_larva() and now.hunger >= 70 { was.hungry_nights + 1 } else { 0 }
  if now.perch == was.perch {
    now.hungry_nights == nights
  } else {
    nights >= 3 and now.hungry_nights == 0
  }
}

// A tangle counts whether the tick reports it or only the larva shows it. The length that a larva
// dares to spin comes back only at dawn, by 3 cm.
pub spec fn shortened_if_tangled(was: Glowworm, now: Glowworm, happenings: [Happening]) -> Bool {
  regained = if happenings.has(:dawned) { 30 } else { 0 }
  if happenings.has(:tangled(was.perch)) or now.tangled_ticks > was.tangled_ticks {
    now.threads < was.threads and now.daring < was.threads + regained
  } else {
    now.daring <= was.daring + regained and (not was.is_tangled() or now.threads <= was.threads)
  }
}

// Nothing but a midge eases its hunger.
pub spec fn ate_what_it_touched(was: Glowworm, now: Glowworm, swarm: [Midge]) -> Bool {
  now.meals == was.meals + swarm.count(midge => midge.touches(was))
    and (now.meals > was.meals or now.hunger >= was.hunger)
}

pub spec fn grew_for_a_night(before: Rock, after: Rock) -> Bool {
  after.formations.size == before.formations.size and every i, was in before.formations {
    after.formations[i] == Formation { ..was, grown: min(was.grown + was.drip, space.cave_height) }
  }
}

// Runs are counted before tending, so a star that has just been tended was a gap.
pub spec fn counted_runs(before: Atlas, after: Cave, happenings: [Happening]) -> Bool {
  after.atlas.figures.size == before.figures.size and every i, was in before.figures {
    was_whole = every star in was.picks {
      after.colony.is_taken(star) and not happenings.has(:tended(star))
    }

    counted_a_run(was, after.atlas.figures[i], was_whole)
  }
}

pub spec fn tendings(happenings: [Happening]) -> Int { happenings.count(it => it is :tended(_)) }

// The jar's first `count` larvae are now the colony's newest, in that order, and each is on a star
// of a tended figure. The rest are still in the jar, at the front of the queue.
pub spec fn only_tending_took(before: Cave, after: Cave, count: Int) -> Bool {
  first = after.colony.worms.size - count
  first >= 0 and after.jar.size >= before.jar.size - count and every i, larva in before.jar {
    if i < count {
      worm = after.colony.worms[first + i]
      worm.lineage == larva and is_newcomer(worm, before.colony) and before.atlas.tends(worm.perch)
    } else {
      after.jar[i - count] == larva
    }
  }
}

pub spec fn catches(happenings: [Happening]) -> Int { happenings.count(it => it is :caught(_)) }

spec fn fished(was: Glowworm, now: Glowworm, happenings: [Happening]) -> Bool {
  now.is_on_same_night_as(was) and shortened_if_tangled(was, now, happenings)
}

fn Cave.fish(edit self, edit rng: Rng) -> List<Happening> {
  claim nobody_moved(old @colony, @colony)
  claim every i, was in old @colony.worms { fished(was, @colony.worms[i], result) }
  claim @ticks == old @ticks and @colony.next_id == old @colony.next_id
  claim identical(@rock, old @rock) and identical(@jar, old @jar) and identical(@atlas, old @atlas)
  claim not result.has(:dawned)
  claim every i, was in old @colony.worms {
    ate_what_it_touched(was, @colony.worms[i], old @midges)
  }

  claim catches(result) == (old @midges).count(midge => midge.is_caught_by(old @colony))
  claim identical(@midges, midges.uncaught(old @midges, old @colony))

  draft = @draft()
  caught = midges.feed(edit @colony, edit @midges)
  var happenings = caught.map(midge => Happening.caught(midge.position))
  happenings.append(tangle_the_strained(edit @colony, @currents, draft, edit rng))
  if @ticks % ticks_per_hunger == 0 { @colony.get_hungrier() }
  @colony.work_threads()
  @colony.trim_threads(@rock.blocks())
  happenings
}

fn tangle_the_strained(
  edit colony: Colony,
  currents: Currents,
  draft: F64,
  edit rng: Rng,
) -> List<Happening> {
  claim colony.worms.size == old colony.worms.size and colony.next_id == old colony.next_id
  claim every i, was in old colony.worms {
    if result.has(:tangled(was.perch)) {
      tangled(was, colony.worms[i])
    } else {
      colony.worms[i] == was
    }
  }

  claim every happening in result { happening is :tangled(_) }

  var happenings = List<Happening>()
  for index in 0..colony.worms.size {
    excess = strain(colony.worms[index], currents, draft) - safe_strain
    if excess > 0.0 and rng.float() < excess * tangle_chance_per_strain and colony.tangle(index) {
      happenings.push(:tangled(colony.worms[index].perch))
    }
  }

  happenings
}

fn Cave.fly_midges(edit self, edit rng: Rng) {
  claim identical(self, Cave { ..old self, midges: @midges })
  claim every midge: Midge {
    @midges.count(it => it.is_like(midge) and not it.has_just_hatched())
      <= (old @midges).count(it => it.is_like(midge))
  }

  draft = @draft()
  for edit midge in @midges { midge.fly(@currents.air, draft, edit rng) }
  @midges.retain(midge => not midge.is_gone())

  // Rounding at random keeps the average right, even for less than one midge a tick.
  due = @currents.midges_a_night() / F64(ticks_per_night) + rng.float()
  for _ in 0..due.floor().to_int_clamped() {
    @midges.push(Midge.hatch(@currents, @colony, edit rng))
  }
}

fn Cave.end_night(edit self, edit rng: Rng) -> List<Happening> {
  claim dawn.has_passed(old @colony, @colony)
  claim @ticks == old @ticks and identical(@midges, old @midges)
  claim @rock.stones == old @rock.stones and grew_for_a_night(old @rock, @rock)
  claim only_tending_took(old self, self, tendings(result))
  claim tendings(result) == 0 or any figure in old @atlas.figures { figure.is_tended }
  claim counted_runs(old @atlas, self, result)
  claim result.has(:dawned) and every happening in result { not happening.is_of_fishing() }

  var happenings = @grow_and_breed(edit rng)
  @atlas.count_runs(@colony)
  spec counted = @colony
  filled = @tend_figures()
  happenings.append(filled.map(star => Happening.tended(star)))
  proof settling_keeps_the_dawn(old @colony, counted, @colony)
  prove tendings(happenings) == filled.size
  prove every star: Spot { happenings.has(:tended(star)) == filled.has(star) }
  prove every star: Spot {
    counted.is_taken(star) == (@colony.is_taken(star) and not filled.has(star))
  }

  // A stray gnat from outside founds a new family, so a keeper can always begin again.
  if @jar.is_empty() {
    @jar.push(Lineage { family: first_stray_family + @ticks / ticks_per_night })
  }

  happenings.push(:dawned)
  happenings
}

// The part of a dawn that knows nothing of figures.
fn Cave.grow_and_breed(edit self, edit rng: Rng) -> List<Happening> {
  claim dawn.has_passed(old @colony, @colony) and @colony.next_id >= old @colony.next_id
  claim @ticks == old @ticks and identical(@midges, old @midges) and identical(@atlas, old @atlas)
  claim @rock.stones == old @rock.stones and grew_for_a_night(old @rock, @rock)
  claim dawn.still_holds(old @jar, @jar)
  claim every happening in result { happening is :joined(_) or happening.is_of_life_cycle() }

  var happenings = @rock.grow().map(spot => Happening.joined(spot))
  @currents = Currents(@rock)
  happenings.append(dawn.end_night(edit @colony, edit @jar, @rock, @currents, edit rng))
  @colony.trim_threads(@rock.blocks())
  happenings
}

proof fn settling_keeps_the_dawn(before: Colony, bred: Colony, after: Colony) {
  require dawn.has_passed(before, bred) and bred.next_id >= before.next_id
  require after.worms.size >= bred.worms.size
  require every i, now in after.worms {
    if i < bred.worms.size { now == bred.worms[i] } else { is_newcomer(now, bred) }
  }

  claim dawn.has_passed(before, after)
}

// Settles the gaps of tended figures just as the keeper would, and returns those that it filled.
fn Cave.tend_figures(edit self) -> List<Spot> {
  claim every star in result { @atlas.tends(star) and not (old @colony).is_taken(star) }
  claim @jar.is_empty() or every star: Spot {
    if @atlas.tends(star) { @colony.is_taken(star) }
  }

  // Each takes the jar's next larva, and nothing else in the cave changes.
  claim result.size <= old @jar.size and @jar == (old @jar)[result.size..]
  claim settled_in_turn(old @colony, @colony, old @jar, result)
  claim identical(self, Cave { ..old self, colony: @colony, jar: @jar })
  claim (any figure in @atlas.figures { figure.is_tended }) or identical(self, old self)

  var filled = List<Spot>()
  stars = @atlas.tended_stars()
  for done, star in stars {
    invariant @jar.is_empty() or every served in stars[..done] { @colony.is_taken(served) }

    // This is refused if the star is lit, or the jar is empty.
    @settle(star) catch _ { continue }
    filled.push(star)
  }

  filled
}

// The colony has gained one larva from the queue on each of these perches, and is otherwise as it
// was.
spec fn settled_in_turn(before: Colony, after: Colony, queue: [Lineage], perches: [Spot]) -> Bool {
  after.worms.size == before.worms.size + perches.size
    and after.next_id == before.next_id + perches.size
    and perches.size <= queue.size
    and (every i, was in before.worms { after.worms[i] == was })
    and every i, perch in perches {
      worm = after.worms[before.worms.size + i]
      is_newcomer(worm, before) and worm.lineage == queue[i] and worm.perch == perch
    }
}
