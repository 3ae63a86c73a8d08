// A fiddle's first position, for those whose fingers know a tune better than its letters.
import icons { Icon }
import ../../../share/keys { Key }
import ../../../share/notation
import ../../../share/score { Bar, Note, Symbol, eighth }
import ./player
import ./tones

// The pitches of the E, A, D and G strings.
const open_strings = [16, 9, 2, -5]

pub view Fingerboard(typed: Str, in_key: Key, on.change: Text) {
  fn append(word: Str) { on.change("{typed.trim()} {word}".trim()) }

  fn finger(note: Note) {
    append(spelling(note, in_key, after: typed))
    alone = Bar { number: 1, symbols: [Symbol { id: 0, note, length: 2 * eighth }] }
    player.play("fingerboard", tones.tones_of([alone]))
  }

  <div class="fingerboard" role="group" aria-label="Fingerboard">
    for open in open_strings {
      for stop in 0..=7 {
        note = note_at(open + stop, in_key)
        <button
          type="button"
          class="plain"
          class.in-key={note.alteration == in_key.alteration(note.degree)}
          aria-label="{note.letter()} on the {note_at(open, :unstated).letter()} string"
          on.click={finger(note)}
        >
          <span>{note.letter()}</span>
        </button>
      }
    }
  </div>
  <div class="row">
    <button type="button" class="small" on.click={append("|")}>"Bar line"</button>
    <button type="button" class="small" on.click={on.change(without_last(typed))}>
      <Icon name={icons.delete}/>
      "Take back"
    </button>
  </div>
}

// Names a pitch as a natural if it can, and otherwise with the kind of sign that the key uses.
fn note_at(pitch: Int, key: Key) -> Note {
  for alteration in [0, if key.sharps < 0 { -1 } else { 1 }] {
    for degree in -7..21 {
      note = Note { degree, alteration }
      if note.pitch() == pitch { return note }
    }
  }

  panic("every pitch on the fingerboard has a name")
}

// A bare letter takes its sign from the key, from earlier in its bar or from a tie.
fn spelling(note: Note, key: Key, after: Str) -> Text {
  context = if notation.can_be_read(after, key) { after } else { "" }
  written = notation.parse("{context} {note.letter()}", key) catch _ {
    panic("a note can follow any notes that can be read")
  }

  needs_natural = written.bars.last()?.symbols.last()?.note != note
  if needs_natural { "{note.letter()}♮" } else { note.letter() }
}

// Drops the last note, rest or bar line, with its signs and the marks that follow it. If the notes
// can't be read, it drops one character.
fn without_last(typed: Str) -> Text {
  count = item_count(typed)
  for size in reverse 0..typed.trim().size {
    shorter = typed.trim().first_bytes(size).trim()
    before = count else return shorter
    if item_count(shorter) is some(left) and left < before { return shorter }
  }

  ""
}

// Counts the notes, rests and bars. The extra rest makes a bar after a closing bar line.
fn item_count(typed: Str) -> Int? {
  written = notation.parse("{typed} z", :unstated) catch _ { return none }
  written.bars.sum(bar => 1 + bar.symbols.size)
}
