// The fairground organ.
import browser
import storage

live setting = storage.slot("sea-carousel-sound", true, area: :device, shows_notice: false)
pub live is_on = @setting.value
pub live is_unsaved = @setting.has_failed

// A browser allows sound only after a click or a key press, so this is made for the first note.
var audio: AudioContext? = none

pub fn toggle() { @setting.set(not @is_on) }

// Heavier animals land on lower notes.
pub fn land(weight: Int) { sound(F64(14 - 2 * weight), seconds: 0.35, volume: 0.16) }

pub fn tick() { sound(19.0, seconds: 0.06, volume: 0.06) }

// Eight bars of three beats, in semitones above middle C.
const melody = [
  7, 12, 16, 19, 16, 12, 17, 14, 11, 14, 11, 7, 9, 12, 17, 16, 12, 7, 14, 17, 11, 12, 16, 12,
]

const bass = [-12, -12, -17, -17, -19, -12, -17, -12]

// A ride that's out of balance plays out of tune.
pub fn waltz(is_in_tune: Bool) {
  for beat, pitch in melody {
    sag = if is_in_tune { 0.0 } else { 0.8 * (F64(beat) * 1.7).sin() - 0.1 * F64(beat) }
    sound(F64(pitch) + sag, seconds: 0.45, volume: 0.12)
    if beat % 3 == 0 { sound(F64(bass[beat / 3]), seconds: 0.7, volume: 0.16) }
    await sleep(240ms)
  }
}

fn sound(semitones: F64, seconds: F64 = 0.3, volume: F64 = 0.1) {
  if not @is_on { return }
  if @audio is none and window.supports("AudioContext") { @audio = AudioContext() }
  context = @audio else return
  now = context.current_time
  pipe = OscillatorNode(context, frequency: 261.63 * 2.0.pow(semitones / 12.0), type: :triangle)
  swell = GainNode(context)
  swell.gain.set_value_at_time(0.0, now)
  swell.gain.linear_ramp_to_value_at_time(volume, now + 0.01)
  swell.gain.exponential_ramp_to_value_at_time(0.001, now + seconds)
  pipe.connect(swell)
  swell.connect(context.destination)
  pipe.start(now)
  pipe.stop(now + seconds)
}
