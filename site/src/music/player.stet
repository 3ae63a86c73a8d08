// Plays one melody at a time, in something like a fiddle's voice.
import browser
import ../../../share/places { PlayedPlace }
import ./tones { Tone }

// Which staff is being played, and which of its symbols is sounding.
pub data Cursor { staff: Text, symbol: PlayedPlace }

pub var cursor: Cursor? = none

// A browser allows sound only after a click or a key press, so this is made for the first melody.
var audio: AudioContext? = none
var voice: OscillatorNode? = none

pub action play(staff: Text, melody: List<Tone>) {
  restart if running

  silence()
  sound(melody)
  began = Clock.monotonic()
  for tone in melody {
    @cursor = Cursor { staff, symbol: tone.place }
    ends = began + Duration.from_ms((tone.end * 1000.0).to_int() else never)
    await sleep(max(0s, ends - Clock.monotonic()))
  }

  @cursor = none
}

pub fn stop() {
  play.stop()
  silence()
  @cursor = none
}

fn silence() {
  if @voice is some(voice) { voice.disconnect() }
  @voice = none
}

// The whole melody is scheduled at once, so that a busy page can't make it stumble.
fn sound(melody: [Tone]) {
  if @audio is none and window.supports("AudioContext") { @audio = AudioContext() }
  context = @audio else return
  last = melody.last() else return
  string = OscillatorNode(context, type: :sawtooth)
  body = BiquadFilterNode(context, type: :lowpass, frequency: 2200.0)
  bow = GainNode(context, gain: 0.0)
  string.connect(body)
  body.connect(bow)
  bow.connect(context.destination)

  now = context.current_time
  for tone in melody {
    hertz = tone.hertz else continue
    string.frequency.set_value_at_time(hertz, now + tone.start)
    bow.gain.set_target_at_time(0.16, now + tone.start, 0.015)
    bow.gain.set_target_at_time(0.0, now + max(tone.start, tone.end - 0.035), 0.012)
  }

  string.start(now)
  string.stop(now + last.end + 0.1)
  @voice = string
}
