// These keep whole caves for many nights, and watch the rules from outside.
import json
import ./events { Happening }
import ./glowworm { Glowworm }
import ./weather { ticks_per_night }

test "a new cave has 64 lights, a full jar, and no rock inside other rock" {
  for seed in 0..12 {
    fresh = found(u32(seed))
    expect fresh.colony.worms.size == 64 and fresh.jar.size == 12 and fresh.midges.size == 50
    blocks = fresh.rock.blocks()
    for i, block in blocks { expect block.is_clear_of(blocks[..i]) }
  }
}

// Keeps its own count of each larva's hungry nights, by id, and checks one tick against that.
fn watch(before: Cave, after: Cave, happenings: [Happening], edit hungry_nights: Map<Int, Int>) {
  earlier = Map.of(before.colony.worms, worm => (Int(worm.id), worm))
  var meals = 0
  for worm in after.colony.worms {
    was: Glowworm = earlier.get(worm.id) else continue
    meals += worm.meals - was.meals
    edit nights = hungry_nights.get_or_insert(worm.id, 0)
    if happenings.has(:dawned) {
      nights = if worm.hunger >= 70 { nights + 1 } else { 0 }
    }

    if happenings.has(:tangled(was.perch)) { expect worm.threads <= was.threads / 2 }
    if worm.perch != was.perch {
      expect nights >= 3
      nights = 0
    }
  }

  // A larva can eat and fade in the same tick, and then its meal isn't seen here.
  caught = happenings.count(happening => happening is :caught(_))
  expect meals == caught or (meals < caught and happenings.any(happening => happening is :faded(_)))
}

// A plain model of a catch, which shares no code with the real one.
fn is_stuck(midge: Midge, worm: Glowworm) -> Bool {
  (midge.position.x / 100.0).floor() == F64(worm.perch.lane)
    and (midge.position.z / 200.0).floor() == F64(worm.perch.row)
    and midge.position.y.floor() <= F64(worm.threads)
    and worm.threads > 0
    and worm.tangled_ticks == 0
    and worm.stage == :larva
}

// Follows each midge through one tick by its `closest`, which is drawn at random and never changes.
fn watch_midges(before: Cave, after: Cave, happenings: [Happening]) {
  var catches = List<Happening>(), flown_on = 0
  for midge in before.midges {
    copies = after.midges.count(other => other.closest == midge.closest)
    flown_on += copies
    if before.colony.worms.any(worm => is_stuck(midge, worm)) {
      catches.push(:caught(midge.position))
      expect copies == 0
    } else {
      is_by_a_wall = not (60.0 < midge.position.x < 4740.0 and 60.0 < midge.position.z < 2340.0)
      expect copies == 1 or (copies == 0 and (midge.age == 129 or is_by_a_wall))
    }
  }

  expect happenings.filter(happening => happening is :caught(_)) == catches
  expect after.midges.count(midge => midge.age > 0) == flown_on
}

fn meddle(edit kept: Cave, edit rng: Rng) {
  _ = kept.move_stone(rng.below(7), rng.below(4801), rng.below(12))
  perch = all_spots[rng.below(all_spots.size)]
  if kept.refusal_to_settle(perch) is none { kept.settle(perch) }
}

test "the rules hold at every tick of fifteen nights, while a keeper meddles" {
  set_time_limit(120s)
  var kept = found(each(1, 2)), rng = random.new(9)
  var hungry_nights = Map<Int, Int>(), seen = List<Happening>()
  for tick in 0..15 * ticks_per_night {
    if tick % 100 == 0 { meddle(edit kept, edit rng) }
    before = copy kept
    happenings = kept.advance()
    watch(before, kept, happenings, edit hungry_nights)
    watch_midges(before, kept, happenings)
    if happenings.has(:dawned) {
      expect Cave.restore(json.decode<cave.Snapshot>(json.encode(kept.snapshot()))) == kept
    }

    expect not kept.colony.worms.any(worm => kept.rock.covers(worm.perch))
    seen.append(happenings)
  }

  expect seen.any(it => it is :crawled(_, _)) and seen.any(it => it is :tangled(_))
  expect seen.any(it => it is :spread(_, _)) and seen.count(it => it is :joined(_)) == 2
}
