// A melody as it's played, with its repeats and endings. These are the notes that count toward a
// limit, and that are matched and marked.
import ./places { PlayedPlace }
import ./repeats
import ./score { Bar, Note, Pitch, Score }

pub data PlayedNote { place: PlayedPlace, bar: Int, note: Note }

// The pitch of each note that's played afresh, in order.
pub spec fn melody_of(bars: [Bar]) -> List<Pitch> {
  bars.flat_map(bar => bar.symbols.filter_map(symbol => if symbol.is_tied {
    none
  } else {
    symbol.note?.pitch()
  }))
}

pub fn of_tune(written: Score) -> List<PlayedNote> {
  claim never panics
  claim pitches_of(result) == melody_of(repeats.unfold(written))

  notes_in(repeats.unfold(written))
}

pub fn of_fragment(written: Score) -> List<PlayedNote> {
  notes_in(repeats.unfold_fragment(written))
}

pub fn pitches_of(notes: [PlayedNote]) -> List<Pitch> { notes.map(played => played.note.pitch()) }

fn notes_in(bars: [Bar]) -> List<PlayedNote> {
  proved require every turn, bar in bars { bar.turn == turn }
  claim result.map(played => played.note.pitch()) == melody_of(bars)
  claim every played in result {
    bars.get(played.place.turn) is some(bar)
      and bar.number == played.bar
      and bar.symbols.any(it => it.id == played.place.id and it.note == played.note)
  }

  var notes = List<PlayedNote>()
  for bar in bars {
    turn = bar.turn else panic("a bar that's played has its turn")
    for symbol in bar.symbols {
      if symbol.struck_note() is some(note) {
        notes.push(PlayedNote { place: PlayedPlace { id: symbol.id, turn }, bar: bar.number, note })
      }
    }
  }

  notes
}
