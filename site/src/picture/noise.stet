// Irregularity that's the same in every frame, so nothing has to remember it.
import random

const deck_size = 4093
const deck: List<F64> = deal()

fn deal() -> List<F64> {
  var rng = random.new(1)
  List.filled_by(deck_size, _ => F64(rng.below(1000)) / 1000.0)
}

// A number from 0 to 1 that looks random, and depends only on the arguments.
pub fn scatter(a: Int, b: Int) -> F64 { deck[(a + 619 * b).floor_mod(deck_size)] }

// The same, from -1 to 1.
pub fn wobble(a: Int, b: Int) -> F64 { 2.0 * scatter(a, b) - 1.0 }

pub fn mix(from: F64, to: F64, share: F64) -> F64 { from + (to - from) * share }

// Goes from 0 to 1 as `share` does, but starts and stops gently.
pub fn ease(share: F64) -> F64 {
  within = share.clamp(0.0, 1.0)
  within * within * (3.0 - 2.0 * within)
}

// A smooth curve from -1 to 1, with about one bump for each unit of x.
pub fn wave(x: F64, seed: Int) -> F64 {
  whole = x.floor().to_int_clamped()
  mix(wobble(whole, seed), wobble(whole + 1, seed), ease(x - x.floor()))
}

// A wave with smaller waves on it, like the edge of a rock.
pub fn ragged(x: F64, seed: Int) -> F64 {
  0.6 * wave(x, seed) + 0.28 * wave(x * 2.7, seed + 50) + 0.12 * wave(x * 6.9, seed + 99)
}
