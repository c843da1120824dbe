// A note for each throw, to juggle along to. A higher throw has a higher note.
import browser
import ../rules/timing { Height }
import ./player

// The semitones of a pentatonic scale, in which any pattern makes a passable tune.
const scale = [0, 2, 4, 7, 9]
const lowest_hertz = 261.63
const note_seconds = 0.22

pub var is_on = false

// A browser allows sound only after a click or a key press, so this is made when it's turned on.
var audio: AudioContext? = none

pub fn toggle() {
  if @audio is none and window.supports("AudioContext") { @audio = AudioContext() }
  @is_on = not @is_on
}

task sound_throws {
  run while @is_on
  restart on player.beats_played

  if player.is_playing and player.latest_throw is some(height) and height > 0 {
    ring(pitch(height))
  }
}

fn pitch(height: Height) -> F64 {
  semitones = 12 * (height / scale.size) + scale[height % scale.size]
  lowest_hertz * (2.0).pow(F64(semitones) / 12.0)
}

fn ring(frequency: F64) {
  context = @audio else return
  now = context.current_time
  tone = OscillatorNode(context, frequency: frequency, type: :triangle)
  volume = GainNode(context)
  volume.gain.set_value_at_time(0.2, now)
  volume.gain.exponential_ramp_to_value_at_time(0.001, now + note_seconds)
  tone.connect(volume)
  volume.connect(context.destination)
  tone.start(now)
  tone.stop(now + note_seconds)
}

expect pitch(5) == 2.0 * lowest_hertz
