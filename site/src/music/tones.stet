// Turns bars into the sounds that play them.
import ../../../share/places { PlayedPlace }
import ../../../share/score { Bar, Pitch, Symbol, eighth }

// `hertz` is none for a rest. Times are in seconds from the start.
pub data Tone { place: PlayedPlace, hertz: F64?, start: F64, end: F64 }

// This is a learner's pace, which is slower than a session's.
const seconds_per_eighth = 0.2

pub fn tones_of(bars: [Bar]) -> List<Tone> {
  var tones = List<Tone>(), ticks = 0
  for (place, symbol) in symbols_in(bars) {
    (start, end) = (seconds(ticks), seconds(ticks + symbol.length))
    ticks += symbol.length
    if symbol.is_tied and not tones.is_empty() {
      tones[tones.size - 1].end = end
    } else {
      tones.push(Tone {
        place,
        hertz: symbol.note.map(note => frequency(note.pitch())),
        start,
        end,
      })
    }
  }

  tones
}

fn symbols_in(bars: [Bar]) -> List<(PlayedPlace, Symbol)> {
  var symbols = List<(PlayedPlace, Symbol)>()
  for position, bar in bars {
    turn = bar.turn else position  // Bars as they're written are played straight through.
    for symbol in bar.symbols { symbols.push((PlayedPlace { id: symbol.id, turn }, symbol)) }
  }

  symbols
}

fn seconds(ticks: Int) -> F64 { F64(ticks) / F64(eighth) * seconds_per_eighth }

// The A above middle C is 440 Hz.
fn frequency(pitch: Pitch) -> F64 { 440.0 * (2.0).pow(F64(pitch - 9) / 12.0) }
