// The cave that's being kept, and its clock.
import ./picture/flourishes { Flourish }
import ./picture/scene { Motion }
import ./rules/founding

const ticks_per_second = 10.0

pub var cave = founding.found(u32(Random.below(1_000_000)))
pub var motion = Motion {}

pub fn pass_time(elapsed: F64) {
  flourishes.age(edit @motion.flourishes, elapsed)
  @motion.seconds += elapsed
  @motion.between_ticks += elapsed * ticks_per_second
  while @motion.between_ticks >= 1.0 {
    @motion.between_ticks -= 1.0
    for happening in @cave.advance() { @motion.flourishes.push(Flourish { happening }) }
  }
}
