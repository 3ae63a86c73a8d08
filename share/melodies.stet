// A melody as it's played, with its repeats and endings. These are the notes that count toward a
// limit, and that are matched and marked.
import ./repeats
import ./score { Bar, Note, Pitch, Place, Score }

pub data PlayedNote { id: Int, bar: Int, turn: Size, note: Note }

pub fn PlayedNote.place(self) -> Place {
  claim result.id == @id and result.turn == @turn

  Place { id: @id, turn: @turn }
}

// The pitch of each note that's played afresh, in order.
pub spec fn melody_of(bars: [Bar]) -> List<Pitch> {
  bars.flat_map(bar => bar.symbols.filter_map(symbol => if symbol.is_tied {
    none
  } else {
    symbol.note?.pitch()
  }))
}

pub fn of_tune(written: Score) -> List<PlayedNote> {
  claim never panics
  claim pitches_of(result) == melody_of(repeats.unfold(written))

  notes_in(repeats.unfold(written))
}

pub fn of_fragment(written: Score) -> List<PlayedNote> {
  notes_in(repeats.unfold_fragment(written))
}

pub fn pitches_of(notes: [PlayedNote]) -> List<Pitch> { notes.map(played => played.note.pitch()) }

fn notes_in(bars: [Bar]) -> List<PlayedNote> {
  claim result.map(played => played.note.pitch()) == melody_of(bars)
  claim every played in result {
    bars.get(played.turn) is some(bar)
      and bar.number == played.bar
      and bar.symbols.any(it => it.id == played.id and it.note == played.note)
  }

  var notes = List<PlayedNote>()
  for turn, bar in bars {
    for symbol in bar.symbols {
      if symbol.struck_note() is some(note) {
        notes.push(PlayedNote { id: symbol.id, bar: bar.number, turn, note })
      }
    }
  }

  notes
}
