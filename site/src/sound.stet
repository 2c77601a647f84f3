// The sound effects, each of which is a few sliding tones.
import browser
import storage
import ./rules/cues { Cue }

// Pitches are in hertz, and times are in seconds.
data Tone { from: F64, to: F64, length: F64, delay: F64, is_harsh: Bool }

live saved_muting = storage.slot("candy-aisle-muted", false)
pub live is_muted = @saved_muting.value

// A browser allows sound only after a click or a key press, so this waits for `wake`.
var audio: AudioContext? = none

pub fn wake() {
  if @is_muted { return }
  if @audio is none and window.supports("AudioContext") { @audio = AudioContext() }
}

pub fn toggle_muting() {
  @saved_muting.set(not @is_muted)
  wake()
}

pub fn play(cue: Cue) {
  if @is_muted { return }
  context = @audio else return
  for tone in tones(cue) { play_tone(context, tone) }
}

fn slide(from: F64, to: F64, length: F64, delay: F64 = 0.0, is_harsh: Bool = false) -> Tone {
  Tone { from, to, length, delay, is_harsh }
}

fn chime(pitches: [F64]) -> List<Tone> {
  List.filled_by(pitches.size, i => slide(pitches[i], pitches[i], 0.16, delay: F64(i) * 0.09))
}

fn sobs(count: Size, pitch: F64, length: F64) -> List<Tone> {
  List.filled_by(
    count,
    i => slide(pitch, pitch * 0.75, length, delay: F64(i) * length, is_harsh: true),
  )
}

fn tones(cue: Cue) -> List<Tone> {
  match cue {
    :picked => chime([880.0, 1319.0])
    :craved => [slide(330.0, 700.0, 0.3)]
    :distracted => chime([784.0, 659.0, 784.0, 988.0])
    :crashed => [slide(140.0, 45.0, 0.18, is_harsh: true)]
    :whimpered => sobs(3, 440.0, 0.2)
    :screamed => sobs(2, 680.0, 0.85)
    :paid => chime([523.0, 659.0, 784.0, 1047.0, 1319.0])
  }
}

fn play_tone(context: AudioContext, tone: Tone) {
  start = context.current_time + tone.delay
  end = start + tone.length
  voice = OscillatorNode(context, type: if tone.is_harsh { :sawtooth } else { :triangle })
  voice.frequency.set_value_at_time(tone.from, start)
  voice.frequency.exponential_ramp_to_value_at_time(tone.to, end)

  volume = GainNode(context)
  volume.gain.set_value_at_time(0.0, start)
  volume.gain.linear_ramp_to_value_at_time(if tone.is_harsh { 0.07 } else { 0.15 }, start + 0.02)
  volume.gain.linear_ramp_to_value_at_time(0.0, end)

  voice.connect(volume)
  volume.connect(context.destination)
  voice.start(start)
  voice.stop(end)
}
