// The cave that's being kept, and its clock.
import widgets/toasts
import ./picture/flourishes { Flourish }
import ./picture/scene { Motion }
import ./rules/cave { Cave }
import ./rules/founding
import ./rules/journal { Journal, note_on }
import ./rules/rock { Along }
import ./rules/space { Row, Spot }
import ./sound
import ./rules/events { Happening }

// A hidden tab gets no frames, so a longer gap than this isn't made up.
const longest_frame_ms = 250.0

pub table Pace | label: Str | ticks_per_second: F64 {
  slow         | "1×"       | 10.0
  quick        | "4×"       | 40.0
  racing       | "16×"      | 160.0
}

pub var cave = new_cave()
pub var journal = Journal {}
pub var motion = Motion {}
pub var pace = Pace.slow
pub var is_paused = Window.matches_media("(prefers-reduced-motion: reduce)")

// Counts the things that the keeper has done to the cave.
pub var deeds = 0

pub live lit_perches = @cave.colony.worms.map(worm => worm.perch)
pub live currents = @cave.currents
pub live figures = @cave.atlas.figures

fn new_cave() -> Cave { founding.found(u32(Random.below(1_000_000))) }

pub fn enter(take other: Cave, take its_journal: Journal) {
  @cave = other
  @journal = its_journal
  @motion.flourishes.clear()
}

pub fn begin_again() {
  enter(new_cave(), Journal {})
  @deeds += 1
}

pub fn pause() { @is_paused = true }
pub fn toggle_pause() { @is_paused = not @is_paused }

pub fn set_pace(chosen: Pace) {
  @pace = chosen
  @is_paused = false
}

task run_clock {
  run while not @is_paused

  var last_frame = await Window.next_frame()
  loop {
    now = await Window.next_frame()
    pass_time(min(now - last_frame, longest_frame_ms) / 1000.0)
    last_frame = now
  }
}

fn pass_time(elapsed: F64) {
  flourishes.age(edit @motion.flourishes, elapsed)
  @motion.seconds += elapsed
  @motion.between_ticks += elapsed * @pace.ticks_per_second
  while @motion.between_ticks >= 1.0 {
    @motion.between_ticks -= 1.0
    tick()
  }
}

fn tick() {
  happenings = @cave.advance()
  for sighting in @journal.record(@cave, happenings) {
    toasts.show("{sighting.title}. {note_on(sighting)}", duration: 8s)
  }

  for happening in happenings { show(happening) }
}

fn show(happening: Happening) {
  sound.play(happening)

  // At this pace, a flash for every catch would hide the glowworms.
  if @pace == :racing and happening is :caught(_) { return }
  @motion.flourishes.push(Flourish { happening })
}

// The caption already says why a perch won't take a larva, so a refusal needs no more words.
pub fn settle(perch: Spot) {
  @cave.settle(perch) catch _ { return }
  @deeds += 1
  show(:settled(perch))
}

// A stone that's pushed against other rock just stays where it last had room.
pub fn move_stone(index: Size, x: Along, row: Row) {
  if @cave.move_stone(index, x, row) { @deeds += 1 }
}

pub fn add_figure(name: Str, picks: List<Spot>) {
  @cave.add_figure(name, picks)
  @deeds += 1
}

// The page knows a figure by its name, since another tab may erase one while a question is open.
fn index_of_figure(name: Str) -> Size? { @cave.atlas.figures.find_where(it => it.name == name) }

pub fn rename_figure(name: Str, new_name: Str) {
  index = index_of_figure(name) else return
  @cave.rename_figure(index, new_name)
  @deeds += 1
}

pub fn move_figure(name: Str, perch: Spot) {
  index = index_of_figure(name) else return
  if @cave.move_figure(index, perch) { @deeds += 1 }
}

pub fn erase_figure(name: Str) {
  index = index_of_figure(name) else return
  @cave.erase_figure(index)
  @deeds += 1
}

pub fn set_tended(name: Str, is_tended: Bool) {
  index = index_of_figure(name) else return
  @cave.set_tended(index, is_tended)
  @deeds += 1
}
