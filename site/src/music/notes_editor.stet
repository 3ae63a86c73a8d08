// Goes around the field that notes are typed in, and shows them on a staff as they're typed.
import editing { Draft }
import ../../../share/keys { Key }
import ../../../share/notation
import ../../../share/score { Score }
import ./playable_staff { PlayableStaff }
import ./fingerboard { Fingerboard }

type Reading = understood(Score) | mistake(message: Text)

fn read_notes(typed: Str, key: Key) -> Reading {
  :understood(notation.parse(typed, key) catch mistake { return :mistake(mistake.message()) })
}

// A word such as "eb" is two notes in ABC, but whoever typed it may well have meant E flat.
fn doubtful_flat(typed: Str) -> Text? {
  words = typed.replace("|", " ").replace("-", " ").replace("\n", " ")
  for letter in ["e", "b", "a", "d"] {
    if " {words} ".contains(" {letter}b ") { return letter }
  }

  none
}

expect doubtful_flat("c d|eb f") == "e" and doubtful_flat("Eb gab") is none
expect doubtful_flat("d-eb-f") == "e"

// `count` draws a `NoteCount` under the staff, since a tune and a fragment are counted differently.
pub view NotesEditor(
  typed: Str,
  edit in_key: Draft<Key>,
  on.change: Text,
  children: view(),
  count: view(Score),
) {
  live chosen_key = @in_key.value() else :unstated

  <div class="notes-fields">
    <div>children()</div>
    <label>
      "Key"
      <select value={edit @in_key}>
        for choice in Key.all { <option value={choice.name}>{choice.label}</option> }
      </select>
    </label>
  </div>
  <div class="preview stack">
    match read_notes(typed, @chosen_key) {
      :mistake(message) => <p class="alert warning" role="status">{message}</p>
      :understood(written) => <Preview written={written} in_key={@chosen_key}>
        count(written)
      </Preview>
    }
    if doubtful_flat(typed) is some(letter) {
      <small role="status">
        "“{letter}b” was read as two notes. For a flat, type _{letter} instead."
      </small>
    }
  </div>
  <div>
    <details>
      <summary>"Tap it out on the fingerboard"</summary>
      <Fingerboard typed={typed} in_key={@chosen_key} on.change={on.change(value)}/>
    </details>
    <TypingGuide/>
  </div>
}

pub view NoteCount(count: Int) {
  <div class="row"><small class="muted">{count.with_noun("note", "notes")}</small></div>
}

view Preview(written: Score, in_key: Key, children: view()) {
  if written.bars.is_empty() {
    <p class="muted">"The notes will appear on a staff here as you type them."</p>
  } else {
    <PlayableStaff name="these notes" bars={written.bars} in_key={in_key}/>
    children()
    if written.hyphens_separate {
      <small role="status">"These hyphens only separate notes, and aren't read as ties."</small>
    }
    for letter in written.flattened_by_b key "{letter}" {
      <small role="status">
        "“{letter}b” was read as {letter} flat. “{letter} b”, with a space, is two notes."
      </small>
    }
  }
}

const guide: List<(Text, Text)> = [
  ("D E F G A B c d", "Capitals run up from middle C. Small letters are an octave higher."),
  ("G, d'", "A comma goes down an octave, and an apostrophe goes up."),
  (
    "F# Bb Eb'",
    "Sharps and flats. Only after a capital is b a flat, so the high E flat is Eb' or _e.",
  ),
  ("^F _B =C", "ABC's sharp, flat and natural, which last to the end of the bar."),
  ("A2-A  D-E-E-F", "A hyphen is a tie, unless you type them between most of your notes."),
  ("|  |: :|  |1 :|2", "A bar line, a repeat, and first and second endings."),
  (
    "A2 A/ A>B (3ABc z",
    "Longer, shorter, dotted, a triplet and a rest. Rhythm never affects a match.",
  ),
]

view TypingGuide() {
  <details>
    <summary>"How to type notes"</summary>
    <dl class="guide">
      for (example, meaning) in guide key example {
        <dt><code>{example}</code></dt>
        <dd>{meaning}</dd>
      }
    </dl>
  </details>
}
