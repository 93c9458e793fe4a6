// The cave that's being kept, and its clock.
import ./rules/founding

const ticks_per_second = 10.0

pub var cave = founding.found(u32(Random.below(1_000_000)))

// How long the picture has been moving, and how far it is from this tick to the next.
pub var seconds = 0.0
pub var between_ticks = 0.0

pub fn pass_time(elapsed: F64) {
  @seconds += elapsed
  @between_ticks += elapsed * ticks_per_second
  while @between_ticks >= 1.0 {
    @between_ticks -= 1.0
    _ = @cave.advance()
  }
}
