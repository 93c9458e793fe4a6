// The cave's sounds, which are off until they're asked for. Each catch rings a note, so a colony
// that's too well fed to be seen can still be heard.
import browser
import ./rules/events { Happening }
import ./rules/space { cave_width }
import ./rules/midges

// A pentatonic scale in semitones, from the cave's left end to its right. No two of them clash.
const scale = [0, 3, 5, 7, 10, 12, 15, 17, 19, 22]
const lowest_hertz = 293.66
const seconds_between_catches = 0.45

// `side` goes from -1 for the left ear to 1 for the right.
data Note { hertz: F64, side: F64, volume: F64, seconds: F64 }
data Chamber { context: AudioContext, entrance: GainNode }

pub var is_on = false
var chamber: Chamber? = none
var last_played = 0.0

pub fn toggle() {
  @is_on = not @is_on

  // A browser only allows sound to be set up after a click or a key.
  if @chamber is none and window.supports("AudioContext") { @chamber = build_chamber() }
  if @chamber is some(room) {
    room.entrance.gain.value = if @is_on { 1.0 } else { 0.0 }
  }
}

// Whatever enters is heard at once, and then from each wall, a little duller every time.
fn build_chamber() -> Chamber {
  context = AudioContext()
  entrance = GainNode(context)
  entrance.connect(context.destination)
  for seconds in [0.23, 0.37, 0.59] {
    wall = DelayNode(context, delay_time: seconds)
    muffle = BiquadFilterNode(context, frequency: 1400)
    loss = GainNode(context, gain: 0.4)
    entrance.connect(wall)
    wall.connect(muffle)
    muffle.connect(loss)
    loss.connect(wall)
    loss.connect(context.destination)
  }

  Chamber { context, entrance }
}

fn note_for(happening: Happening) -> Note? {
  match happening {
    :caught(at) => {
      along = at.x / F64(cave_width)
      semitones = scale[(along * F64(scale.size)).to_int_clamped(0, scale.size - 1)]
      hertz = lowest_hertz * (F64(semitones) / 12.0).exp2()
      Note { hertz, side: 2.0 * along - 1.0, volume: 0.05, seconds: 2.2 }
    }
    :settled(_) => Note { hertz: 4.0 * lowest_hertz, side: 0.0, volume: 0.06, seconds: 0.6 }
    :joined(_) => Note { hertz: lowest_hertz / 2.0, side: 0.0, volume: 0.2, seconds: 7.0 }
    else => none
  }
}

pub fn play(happening: Happening) {
  if not @is_on { return }
  (some(room), some(note)) = (@chamber, note_for(happening)) else return
  now = room.context.current_time
  if happening is :caught(_) and now < @last_played + seconds_between_catches { return }
  @last_played = now

  tone = OscillatorNode(room.context, frequency: note.hertz)
  swell = GainNode(room.context)
  place = StereoPannerNode(room.context, pan: note.side)
  swell.gain.set_value_at_time(0, now)
  swell.gain.linear_ramp_to_value_at_time(note.volume, now + 0.015)
  swell.gain.exponential_ramp_to_value_at_time(0.0001, now + note.seconds)
  tone.connect(swell)
  swell.connect(place)
  place.connect(room.entrance)
  tone.start(now)
  tone.stop(now + note.seconds)
}

test "a catch in the middle of the cave rings an octave above one at its left end" {
  [left, middle] =
    [0.0, 2400.0].filter_map(x => note_for(:caught(midges.Position { x }))) else panic("both ring")
  expect (left.side, middle.side, middle.hertz / left.hertz) == (-1.0, 0.0, 2.0)
}
