// Reads typed notes. It takes plain letters, as in "D E F# | Bb A G", and the ABC notation that
// tunes are usually passed around in, as in "|:~G3 ^FGA|B2d d2B:|".
import ./keys { Key }
import ./scanner { Scanner }
import ./score { Alteration, Bar, Degree, Note, Score, Symbol, TripletPart, eighth }
import ./ties { Ties }

pub type Problem =
  | unknown(Char)
  | unclosed(Char)
  | header
  | lone_sign
  | too_many_signs
  | out_of_range
  | odd_length

pub data Mistake { bar: Int, problem: Problem }

pub fn Mistake.message(self) -> Text {
  match @problem {
    :unknown(char) => "“{char}” in bar {@bar} isn't a note. Use the letters A to G."
    :unclosed(char) => "The {char} in bar {@bar} isn't closed within that bar."
    :header => "ABC's header lines, such as “K:”, don't belong among the notes."
    :lone_sign => "A sharp, flat or natural in bar {@bar} isn't next to a note."
    :too_many_signs => "A note in bar {@bar} has too many sharps or flats."
    :out_of_range => "A note in bar {@bar} has too many octave marks."
    :odd_length => "A note in bar {@bar} has an odd length. Try one such as A2, A/2 or A3/2."
  }
}

pub fn parse(text: Str, key: Key) -> Score fails Mistake {
  claim never panics
  claim terminates
  claim if succeeds {
    every i, bar in result.bars { bar.number == i + 1 }
  }

  // What a hyphen means depends on the whole text.
  with_ties = read_score(text, key, hyphens_separate: false)
  if are_separated(with_ties) { read_score(text, key, hyphens_separate: true) } else { with_ties }
}

pub fn can_be_read(text: Str, key: Key) -> Bool {
  _ = parse(text, key) catch _ { return false }
  true
}

fn read_score(text: Str, key: Key, hyphens_separate: Bool) -> Score fails Mistake {
  var reader = Reader { input: Scanner(text), key, hyphens_separate }
  while reader.input.peek() is some(next) { reader.read_item(next) }
  reader.close_bar()
  Score {
    bars: reader.bars,
    opens_part: reader.opens_part,
    hyphens_separate,
    flattened_by_b: reader.flattened_by_b,
  }
}

// What's between a note and the next one that's written, whatever rests and bar lines that has.
data Gap { has_hyphen: Bool, changes_degree: Bool }

// Ties are few, or else they all join a note to itself. The hyphens in "D-E-E-F" are neither.
fn are_separated(with_ties: Score) -> Bool {
  var gaps = List<Gap>(), previous: Note? = none, has_hyphen = false
  for bar in with_ties.bars {
    for symbol in bar.symbols {
      if symbol.note is some(note) {
        if previous is some(before) {
          gaps.push(Gap { has_hyphen, changes_degree: note.degree != before.degree })
        }

        (previous, has_hyphen) = (note, false)
      }

      if symbol.starts_tie { has_hyphen = true }
    }
  }

  with_hyphens = gaps.filter(gap => gap.has_hyphen)
  2 * with_hyphens.size > gaps.size and with_hyphens.any(gap => gap.changes_degree)
}

const digits = "0123456789"
const spaces = " \t\r\n\\\u{a0}"
pub const never_in_decoration = "|[:] \t\r\n"

type Reader {
  input: Scanner,
  key: Key,
  hyphens_separate: Bool,
  bars: List<Bar> = [],
  bar: Bar = Bar { number: 1 },
  opens_part: Bool = false,
  flattened_by_b: List<Char> = [],
  signs_in_bar: Map<Int, Alteration> = Map(),  // by degree
  symbol_count: Int = 0,

  // What the marks that have been read will do to the next symbol.
  follows_space: Bool = false,
  ties: Ties = Ties(),
  in_triplet: TripletPart? = none,
  halves: Int = 2,
}
  claim every i, bar in @bars { bar.number == i + 1 }
  claim @bar.number == @bars.size + 1
  claim 0 <= @symbol_count <= @input.at and 1 <= @halves <= 3

fn Reader.mistake(self, problem: Problem) -> Mistake { Mistake { bar: @bar.number, problem } }

fn Reader.read_item(edit self, next: Char) {
  proved require @input.peek() == next
  claim if succeeds { @input.at > old @input.at }

  match next {
    'A'..='G' | 'a'..='g' | 'z' | '^' | '_' | '=' => @read_symbol()
    '|' | ':' => @read_bar_line()
    '[' if @input.peek(1) == '|' => @read_bar_line()
    '[' if @input.peek(1) is some('1' | '2') => {
      @input.advance()
      @close_bar()  // An ending may start partway through a bar, whose signs go on.
      @read_ending()
    }
    '(' => {
      @input.advance()
      if @input.accept("3") { @in_triplet = :first }
    }
    '{' => @skip_enclosed(next, '}')   // grace notes
    '"' => @skip_enclosed(next, next)  // a chord
    '!' => {
      // This starts a decoration such as "!trill!", or else it's ABC's older sign for a line break.
      @input.advance()
      _ = @input.skip_past('!', stops: never_in_decoration)
    }
    '#' | '♯' | '♭' | '♮' => fail @mistake(:lone_sign)
    'H'..='Z' if @input.peek(1) == ':' => fail @mistake(:header)
    else => @skip_filler(next)
  }
}

// Rolls, trills, slurs and bowing marks don't change which notes are played.
fn Reader.skip_filler(edit self, next: Char) {
  if @input.accept(spaces) {
    @follows_space = true
  } else if not @input.accept("~.)Tuv") {
    fail @mistake(:unknown(next))
  }
}

fn Reader.skip_enclosed(edit self, opener: Char, closer: Char) {
  proved require @input.peek() == opener

  @input.advance()
  if not @input.skip_past(closer, stops: "|") { fail @mistake(:unclosed(opener)) }
}

// ## Bars

fn Reader.read_bar_line(edit self) {
  is_thick = @input.accept("[")
  line = @input.run_of("|:]")
  if line == ":" { fail @mistake(:unknown(':')) }
  @close_bar()
  @signs_in_bar = Map()
  is_double = is_thick or line.contains("||") or line.contains("]")
  if @bars.is_empty() {
    if is_double or line.contains(":") { @opens_part = true }
  } else {
    edit closed = @bars[@bars.size - 1]
    if line.starts_with(":") {
      closed.closed_by = :repeat
    } else if closed.closed_by is :single and is_double {
      closed.closed_by = :double
    }
  }

  if line.ends_with(":") { @bar.opens_repeat = true }
  @read_ending()
}

fn Reader.read_ending(edit self) {
  if @input.accept("1") {
    @bar.ending = 1
    @ties.begin_first_ending()
  } else if @input.accept("2") {
    @bar.ending = 2
    @ties.begin_second_ending()
  }
}

// A line often ends with a bar line and the next begins with one, which mustn't make an empty bar.
fn Reader.close_bar(edit self) {
  if @bar.symbols.is_empty() { return }
  next = Bar { number: @bar.number + 1 }
  @bars.push(replace(edit @bar, next))
}

// ## Notes

fn Reader.read_symbol(edit self) {
  note: Note? = if @input.accept("z") { none } else { @read_note() }
  written_length = @read_length()
  length = @apply_rhythm(written_length)
  spaces_after = @input.run_of(spaces)
  starts_tie = @input.accept("-") and not @hyphens_separate
  @bar.symbols.push(Symbol {
    id: @symbol_count,
    note,
    length,
    is_tied: @ties.reaches(note),
    starts_tie,
    follows_space: @follows_space,
    in_triplet: @in_triplet,
  })

  @symbol_count += 1
  @follows_space = not spaces_after.is_empty()
  @ties.pass(note, starts_tie)
  @in_triplet = part_after(@in_triplet)
}

// A sign before the letter lasts to the end of the bar, as in ABC. One after it is for that note
// alone, as in a note's spoken name.
fn Reader.read_note(edit self) -> Note {
  sign_before = @input.run_of("^_=")
  letter = @input.peek() else fail @mistake(:lone_sign)
  natural = "CDEFGABcdefgab".bytes.find_bytes("{letter}") else fail @mistake(:lone_sign)
  @input.advance()

  // After a small letter, "b" is nearly always the high B, as in "gab". After a capital, that would
  // be a leap of an octave or more, so it's a flat.
  is_flat = natural < 7 and sign_before.is_empty() and @input.accept("b")
  if is_flat and not @flattened_by_b.has(letter) { @flattened_by_b.push(letter) }
  var sign_after = if is_flat { "♭" } else { "" }, steps_up: Int = natural
  for mark in @input.run_of("#♯♭♮'’,").chars {
    match mark {
      '\'' | '’' => steps_up += 7
      ',' => steps_up -= 7
      else => sign_after.push_char(mark)
    }
  }

  degree = Degree.of(steps_up) else fail @mistake(:out_of_range)
  sign = sign_before + sign_after
  if sign.is_empty() { return Note { degree, alteration: @sign_in_force(degree) } }

  alteration = alteration_of(sign) else fail @mistake(:too_many_signs)
  if sign_after.is_empty() { @signs_in_bar[degree] = alteration }
  Note { degree, alteration }
}

fn Reader.sign_in_force(self, degree: Int) -> Int {
  @ties.held_sign(degree) else @signs_in_bar.get(degree) else @key.alteration(degree)
}

table alteration_of(sign: Str) -> Int? {
  "^^" or "##" or "♯♯" => 2
  "^" or "#" or "♯"    => 1
  "=" or "♮"           => 0
  "_" or "♭"           => -1
  "__" or "♭♭"         => -2
  else                 => none
}

// ## Lengths

fn Reader.read_length(edit self) -> Int {
  multiple = @read_number(usual: 1)
  slashes = @input.run_of("/").size
  divisor = if slashes == 0 { 1 } else { @read_number(usual: slashes * 2) }
  if multiple is not 1..=16 or divisor is not (1 | 2 | 4) { fail @mistake(:odd_length) }
  eighth * multiple / divisor
}

fn Reader.read_number(edit self, usual: Int) -> Int {
  typed = @input.run_of(digits)
  if typed.is_empty() { usual } else { typed.to_int() else fail @mistake(:odd_length) }
}

table part_after(part: TripletPart?) -> TripletPart? {
  some(:first)  => :second
  some(:second) => :third
  else          => none
}

// A triplet fits three notes in the time of two. In "A>B", A takes half of B's time.
fn Reader.apply_rhythm(edit self, written_length: Int) -> Int {
  var length = written_length * @halves / 2
  if @in_triplet is not none { length = length * 2 / 3 }
  own_halves = if @input.accept(">") { 3 } else if @input.accept("<") { 1 } else { 2 }
  @halves = 4 - own_halves
  length * own_halves / 2
}
