// The game's few sounds, which are all made of plain tones.
import browser
import storage

pub live is_muted = storage.slot("muted", false)

// A browser allows sound only after a click or a key press, so this waits for one. If it were made
// for a link's first kick, it would hold every tone back, and play them all at once later.
var audio: AudioContext? = none

pub fn wake() {
  if @audio is none and not @is_muted.value and window.supports("AudioContext") {
    @audio = AudioContext()
  }
}

pub fn toggle() {
  @is_muted.set(not @is_muted.value)
  wake()
}

pub fn kick(strength: Int) { tone(170.0 + F64(strength), 55.0, 0.18, 0.35) }

pub fn thud(jolt: F64) { tone(120.0, 45.0, 0.12, min(0.05 * jolt, 0.35)) }

pub fn ending(is_home: Bool, is_carried_back: Bool) {
  if is_home {
    chime([523.25, 659.25, 783.99, 1046.5])
  } else if is_carried_back {
    tone(330.0, 150.0, 0.6, 0.12)
  } else {
    chime([587.33, 880.0])
  }
}

fn chime(pitches: [F64]) {
  for i, pitch in pitches { tone(pitch, pitch, 0.5, 0.1, delay: 0.11 * F64(i)) }
}

// A note that slides from one pitch to another as it dies away.
fn tone(from: F64, to: F64, seconds: F64, loudness: F64, delay: F64 = 0.0) {
  if @is_muted.value { return }
  context = @audio else return
  start = context.current_time + delay
  wave = OscillatorNode(context, type: :triangle)
  wave.frequency.set_value_at_time(from, start)
  wave.frequency.exponential_ramp_to_value_at_time(to, start + seconds)
  volume = GainNode(context)
  volume.gain.set_value_at_time(loudness, start)
  volume.gain.exponential_ramp_to_value_at_time(0.001, start + seconds)
  wave.connect(volume)
  volume.connect(context.destination)
  wave.start(start)
  wave.stop(start + seconds)
}
