// The sounds, which are all made of short tones that slide in pitch.
import browser
import storage
import ./motion/film { Cue }

// Pitches are in hertz, and times in seconds.
data Tone { from: F64, to: F64, length: F64, volume: F64, delay: F64 = 0.0, is_buzzy: Bool = false }

live muting = storage.slot("muted", false)
pub live is_muted = @muting.value

var audio: AudioContext? = none

pub fn toggle() { @muting.set(not @is_muted) }

// Some browsers only start sound from inside a click or a key press, so call this from one.
pub fn wake() {
  if @is_muted or not window.supports("AudioContext") { return }
  if @audio is none { @audio = AudioContext() }
}

// The drips climb a scale as the ear empties.
pub fn play(cue: Cue, drained: Int) {
  if @is_muted { return }
  context = @audio else return
  for tone in tones_for(cue, drained) { start(context, tone) }
}

fn tones_for(cue: Cue, drained: Int) -> List<Tone> {
  match cue {
    :turn => [Tone { from: 95.0, to: 170.0, length: 0.3, volume: 0.1, is_buzzy: true }]
    :flap => [Tone { from: 420.0, to: 130.0, length: 0.3, volume: 0.2, is_buzzy: true }]
    :plop => [bubble(220.0 + F64(Random.below(140)), 0.1)]
    :drip(_) => [bubble(scale_note(drained), 0.15)]
    :giggle => List.filled_by(7, i => {
      pitch = 330.0 - 20.0 * F64(i)
      Tone {
        from: pitch * 1.5,
        to: pitch,
        length: 0.13,
        volume: 0.22,
        delay: 0.14 * F64(i),
        is_buzzy: true,
      }
    })
    :cheer => [0, 2, 3, 5].map(step => {
      pitch = scale_note(step)
      Tone {
        from: pitch,
        to: pitch,
        length: 0.7,
        volume: 0.13,
        delay: 0.15 + 0.08 * F64(step),
        is_buzzy: true,
      }
    })
  }
}

fn bubble(pitch: F64, volume: F64) -> Tone {
  Tone { from: pitch, to: pitch * 2.0, length: 0.12, volume }
}

// A pentatonic scale, which sounds well in any order.
fn scale_note(step: Int) -> F64 {
  semitones = [0, 2, 4, 7, 9][step % 5] + 12 * (step / 5)
  294.0 * (F64(semitones) / 12.0).exp2()
}

fn start(context: AudioContext, tone: Tone) {
  starts = context.current_time + tone.delay
  ends = starts + tone.length
  voice = OscillatorNode(context, type: if tone.is_buzzy { :triangle } else { :sine })
  voice.frequency.set_value_at_time(tone.from, starts)
  voice.frequency.exponential_ramp_to_value_at_time(tone.to, ends)

  loudness = GainNode(context, gain: 0.0)
  loudness.gain.set_value_at_time(0.001, starts)
  loudness.gain.exponential_ramp_to_value_at_time(tone.volume, starts + 0.015)
  loudness.gain.exponential_ramp_to_value_at_time(0.001, ends)
  voice.connect(loudness)
  loudness.connect(context.destination)
  voice.start(starts)
  voice.stop(ends)
}
