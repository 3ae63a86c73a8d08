// Cuts bars down to what a card can show. A page has ten cards, and one bar may be a whole tune.
import ../../../share/places { PlayedPlace }
import ../../../share/score { Bar }

const symbols_either_side = 16
const most_symbols = 256  // Enough for the longest fragment, with as many rests and ties.

// `played` runs from the bar of the first note in `matched` to that of the last.
pub fn around(played: [Bar], matched: [PlayedPlace]) -> List<Bar> {
  var bars: List<Bar> = copy played
  edit last = bars[bars.size - 1]
  end = index_of(matched[matched.size - 1], last) + 1 + symbols_either_side
  last.symbols.truncate(min(end, last.symbols.size))
  edit first = bars[0]
  first.symbols.remove_range(0, max(0, index_of(matched[0], first) - symbols_either_side))
  opening(bars)
}

fn index_of(place: PlayedPlace, bar: Bar) -> Int { place.id - bar.symbols[0].id }

pub fn opening(bars: [Bar]) -> List<Bar> {
  var kept = List<Bar>(), room = most_symbols
  for bar in bars {
    if room == 0 { break }
    size = min(room, bar.symbols.size)
    kept.push(Bar { ..bar, symbols: bar.symbols[..size] })
    room -= size
  }

  kept
}
