// The passing of the nights, and the draft that each one brings.
import random

pub const ticks_per_night = 240

// The draft takes this long to change from one night's strength to the next.
const ticks_to_change = 30.0

pub table Weather | label: Str     | draft: F64 | odds: F64 {
  still           | "Still air"    | 0.4        | 0.25
  gentle          | "Gentle draft" | 0.7        | 0.4
  brisk           | "Brisk draft"  | 1.05       | 0.25
  gale            | "Gale"         | 1.6        | 0.1
}

// Nights count from 1.
pub fn night_at(tick: Size) -> Int { tick / ticks_per_night + 1 }

// The first two nights are always gentle, to give a new keeper time to look around.
pub fn forecast(seed: Int, night: Int) -> Weather {
  if night <= 2 { return :gentle }
  var rng = random.stream(-seed - 1, night)
  Weather.all[rng.weighted(Weather.all.map(weather => weather.odds)) else panic("there are odds")]
}

// The strength of the draft in the open, with its gusts.
pub fn draft_at(seed: Int, tick: Size) -> F64 {
  before = forecast(seed, night_at(tick) - 1).draft
  tonight = forecast(seed, night_at(tick)).draft
  changed = min(F64(tick % ticks_per_night) / ticks_to_change, 1.0)
  gust = 0.16 * (F64(tick) * 0.083).sin() + 0.09 * (F64(tick) * 0.19).sin()
  (before + (tonight - before) * changed) * (1.0 + gust)
}

test "the draft changes smoothly, and every kind of weather comes" {
  for tick in 0..3000 { expect draft_at(5, tick).is_near(draft_at(5, tick + 1), 0.1) }
  expect Set.of(List.filled_by(100, night => forecast(5, night))).size == 4
}
