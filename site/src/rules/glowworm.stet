// The life of one glowworm. Other files can read its fields, but only these methods change them.
import json { Json }
import ./space { Block, Spot }

pub const longest_threads = 1000
pub const hungry_from = 70
pub const nights_before_moving = 3
pub const nights_before_fading = 10
pub const meals_to_pupate = 9
pub const nights_as_pupa = 2

const hunger_per_meal = 24
const ticks_to_untangle = 90
const spin_per_tick = 3
const daring_regained_each_night = 30
const pupa_length = 130

pub type Hunger = Int where 0 <= it <= 100
pub type Length = Int where 0 <= it <= longest_threads
pub type Stage = larva | pupa(nights: Size)

// A family is a wild larva and all of its descendants.
pub data Lineage { family: Size, generation: Size = 1 }

pub fn Lineage.next(self) -> Lineage { Lineage { ..self, generation: @generation + 1 } }

pub type Glowworm {
  pub readonly id: Size,
  pub readonly lineage: Lineage,
  pub readonly perch: Spot,
  pub readonly hunger: Hunger,
  pub readonly stage: Stage = :larva,
  pub readonly meals: Size = 0,
  pub readonly threads: Length = 0,
  // The longest that it will let its threads get. A tangle lowers this, and time restores it.
  pub readonly daring: Length = longest_threads,
  pub readonly tangled_ticks: Size = 0,
  // Hungry nights in a row on this perch, and in a row on any perches.
  pub readonly hungry_nights: Size = 0,
  pub readonly lean_nights: Size = 0,
}
  claim @threads <= @daring

pub Glowworm is Json

pub fn Glowworm.new(id: Size, lineage: Lineage, perch: Spot, hunger: Hunger) -> Glowworm {
  Glowworm { id, lineage, perch, hunger }
}

pub fn Glowworm.is_larva(self) -> Bool { @stage is :larva }
pub fn Glowworm.is_tangled(self) -> Bool { @tangled_ticks > 0 }
pub fn Glowworm.is_fishing(self) -> Bool { @is_larva() and not @is_tangled() and @threads > 0 }
pub fn Glowworm.is_hungry(self) -> Bool { @is_larva() and @hunger >= hungry_from }
pub fn Glowworm.is_restless(self) -> Bool { @hungry_nights >= nights_before_moving }
pub fn Glowworm.has_faded(self) -> Bool { @lean_nights >= nights_before_fading }

pub fn Glowworm.is_ready_to_fly(self) -> Bool {
  @stage is :pupa(nights) and nights >= nights_as_pupa
}

// The air that its threads hang in.
pub fn Glowworm.snare(self) -> Block { @perch.air_below(@threads) }

pub spec fn Glowworm.differs_only_in_threads(self, other: Glowworm) -> Bool {
  Glowworm { ..self, threads: 0 } == Glowworm { ..other, threads: 0 }
}

// They're one glowworm, and agree in all that only a dawn changes.
pub spec fn Glowworm.is_on_same_night_as(self, other: Glowworm) -> Bool {
  @id == other.id
    and @perch == other.perch
    and @stage == other.stage
    and @hungry_nights == other.hungry_nights
    and @lean_nights == other.lean_nights
}

// How brightly it shines, in thousandths of the most that it can.
pub fn Glowworm.glow(self) -> Int {
  if @is_larva() { 100 + 9 * @hunger } else { 100 }
}

pub proof fn the_hungrier_shines_brighter(one: Glowworm, other: Glowworm) {
  claim if one.is_larva() and one.hunger > other.hunger { one.glow() > other.glow() }
}

// Whether a midge sticks, if it's in this spot and this far below the ceiling.
pub fn Glowworm.catches(self, spot: Spot, depth: Int) -> Bool {
  @perch == spot and depth <= @threads and @is_fishing()
}

// Spends a tick on its threads. It picks at a tangle, or else spins or hauls in a little, toward
// the length that suits its hunger.
pub fn Glowworm.work_threads(edit self) {
  claim self == Glowworm { ..old self, threads: @threads, tangled_ticks: @tangled_ticks }
  claim if old @is_tangled() { @threads == old @threads }

  if @is_tangled() {
    @tangled_ticks -= 1
    return
  }

  wanted = min(if @is_larva() { 200 + 8 * @hunger } else { pupa_length }, @daring)
  @threads = wanted.clamp(@threads - spin_per_tick, @threads + spin_per_tick)
}

// A tick of that work starts no tangle, and spins nothing during one.
pub spec fn worked_threads(was: Glowworm, now: Glowworm) -> Bool {
  now == Glowworm { ..was, threads: now.threads, tangled_ticks: now.tangled_ticks }
    and now.tangled_ticks <= was.tangled_ticks
    and (not was.is_tangled() or now.threads == was.threads)
}

pub fn Glowworm.trim_threads(edit self, rock: [Block]) {
  claim self == Glowworm { ..old self, threads: @threads }
  claim @threads <= old @threads and @snare().is_clear_of(rock)
  claim if (old self).snare().is_clear_of(rock) { self == old self }

  @threads = space.room_to_hang(@perch, @threads, rock)
}

// It loses half of its threads at once, and won't dare their old length for some nights.
pub fn Glowworm.tangle(edit self) {
  proved require @is_fishing()
  claim @threads < old @threads and @daring < old @threads
  claim @is_tangled() and @perch == old @perch and @meals == old @meals

  @daring = @threads * 3 / 4
  @threads /= 2
  @tangled_ticks = ticks_to_untangle
}

// A tangle has shortened its threads and its daring, and changed nothing else.
pub spec fn tangled(was: Glowworm, now: Glowworm) -> Bool {
  now.is_tangled()
    and now.threads < was.threads
    and now.daring < was.threads
    and now == Glowworm {
      ..was,
      threads: now.threads,
      daring: now.daring,
      tangled_ticks: now.tangled_ticks,
    }
}

pub fn Glowworm.get_hungrier(edit self) {
  claim self == Glowworm { ..old self, hunger: @hunger }

  if @is_larva() and @hunger < 100 { @hunger += 1 }
}

pub fn Glowworm.eat(edit self) {
  claim self == Glowworm { ..old self, hunger: @hunger, meals: old @meals + 1 }
  claim @glow() <= old @glow()

  @hunger = max(@hunger - hunger_per_meal, 0)
  @meals += 1
}

// It has eaten this many midges, and nothing else has changed but its hunger.
pub spec fn ate(was: Glowworm, now: Glowworm, midges: Int) -> Bool {
  now.meals == was.meals + midges
    and (midges > 0 or now.hunger >= was.hunger)
    and now == Glowworm { ..was, hunger: now.hunger, meals: now.meals }
}

// Counts the night that has just ended, and pupates if it has eaten enough.
pub fn Glowworm.end_night(edit self) {
  claim counted_a_night(old self, self)

  @hungry_nights = if @is_hungry() { @hungry_nights + 1 } else { 0 }
  @lean_nights = if @is_hungry() { @lean_nights + 1 } else { 0 }
  @daring = min(@daring + daring_regained_each_night, longest_threads)
  match @stage {
    :larva => if @meals >= meals_to_pupate and not @is_hungry() { @stage = :pupa(0) }
    :pupa(nights) => @stage = :pupa(nights + 1)
  }
}

// A hungry night adds one to each of its counts, and any other night clears them.
pub spec fn counted_a_night(was: Glowworm, now: Glowworm) -> Bool {
  (now.id, now.perch, now.hunger, now.meals, now.threads)
      == (was.id, was.perch, was.hunger, was.meals, was.threads)
    and now.tangled_ticks == was.tangled_ticks
    and now.daring <= was.daring + 30
    and now.is_hungry() == was.is_hungry()
    and now.hungry_nights == (if was.is_hungry() { was.hungry_nights + 1 } else { 0 })
    and now.lean_nights == (if was.is_hungry() { was.lean_nights + 1 } else { 0 })
    and now.is_ready_to_fly() == (was.stage is :pupa(nights) and nights >= 1)
}

// This is the only method that changes its perch, and every caller has to prove that it's earned.
pub fn Glowworm.crawl_to(edit self, perch: Spot) {
  proved require @hungry_nights >= 3
  claim @perch == perch and @hungry_nights == 0 and @meals == old @meals

  @perch = perch
  @hungry_nights = 0
  @threads = 0
  @tangled_ticks = 0
}

// It has left its threads behind, and starts counting afresh on another perch.
pub spec fn crawled(was: Glowworm, now: Glowworm) -> Bool {
  now.perch != was.perch
    and now == Glowworm { ..was, perch: now.perch, hungry_nights: 0, threads: 0, tangled_ticks: 0 }
}
