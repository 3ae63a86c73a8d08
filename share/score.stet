// A melody as it's written: bars of notes and rests.

// Lengths are counted in ticks. This many make an eighth note, so that halves and thirds are whole.
pub const eighth = 48

// Lines and spaces up from middle C, within four octaves either way of its own.
pub type Degree = Int where -28 <= it <= 34

// This is 1 for a sharp, and -1 for a flat.
pub type Alteration = Int where -2 <= it <= 2

pub data Note { degree: Degree, alteration: Alteration = 0 }

const semitones_above_c = [0, 2, 4, 5, 7, 9, 11]

// Semitones up from middle C. The range is wider than any note that can be typed.
pub type Pitch = Int where -120 <= it <= 120

pub fn Note.pitch(self) -> Pitch {
  @degree.floor_div(7) * 12 + semitones_above_c[@degree.floor_mod(7)] + @alteration
}

pub type TripletPart = first | second | third

// A note, or a rest if `note` is none.
pub data Symbol {
  key id: Int,  // Its place in the whole score, from 0.
  note: Note?,
  length: Int,
  is_tied: Bool = false,     // It carries on the note before. ties.stet says how that's decided.
  starts_tie: Bool = false,  // A rest may have one too, which holds nothing.
  follows_space: Bool = false,
  in_triplet: TripletPart? = none,
}

// Only a note that's struck is counted or matched, so this leaves out rests and tied notes.
pub fn Symbol.struck_note(self) -> Note? {
  if @is_tied { none } else { @note }
}

pub type BarLine = single | double | repeat

pub data Bar {
  key number: Int,
  symbols: List<Symbol> = [],
  opens_repeat: Bool = false,
  ending: Int? = none,  // Which time through, if a first or second ending starts here.
  closed_by: BarLine = :single,

  // Its position among the bars as they're played, so a bar that's repeated has two. It's none for
  // a bar as it's written, which stands for every time through.
  turn: Size? = none,
}

pub data Score {
  bars: List<Bar> = [],
  opens_part: Bool = false,         // A repeat sign or a double bar comes before its first bar.
  hyphens_separate: Bool = false,   // Its hyphens weren't read as ties.
  flattened_by_b: List<Char> = [],  // Each letter after which a "b" was read as a flat.
}

// A note in a repeated bar counts once here. melodies.stet has the notes as they're played.
pub fn Score.written_note_count(self) -> Int {
  @bars.sum(bar => bar.symbols.count(symbol => symbol.struck_note() is not none))
}

// The note as it would be typed with no key signature, such as "F♯" or "g".
pub fn Note.letter(self) -> Text {
  octave = @degree.floor_div(7)
  letters = if octave < 1 { "CDEFGAB" } else { "cdefgab" }
  sign = if @alteration < 0 { "♭".repeat(-@alteration) } else { "♯".repeat(@alteration) }
  marks = if octave < 1 { ",".repeat(-octave) } else { "'".repeat(octave - 1) }
  "{Char(letters[@degree.floor_mod(7)])}{sign}{marks}"
}

pub fn Bar.letters(self) -> Text {
  @symbols.map(symbol => symbol.note?.letter() else "rest").join(" ")
}
