// Types the same music in different keys and styles, and expects the same matches from each.
import ../share/fragment { Fragment }
import ../share/keys { Key }
import ../share/tune_details { TuneDetails }
import ./findings

// With only three letters, signs and ties often meet on the same one.
type Letter = Int where 0 <= it <= 2
type Sign = Int where -1 <= it <= 1
type Octaves = Int where -2 <= it <= 2

table Line                | text: Str | ends_bar: Bool {
  single                  | "|"       | true
  double                  | "||"      | true
  open                    | "|:"      | true
  close                   | ":|"      | true
  first_ending            | "|1"      | true
  first_ending_inside_bar | "[1"      | false
  second_ending           | ":|2"     | true
}

// A note in C major, and what follows it. If `is_same`, it has the last one's pitch.
data Step { letter: Letter, sign: Sign, is_same: Bool, is_held: Bool, then: Gap }
type Gap = nothing | rest | line(Line)

// `every_sign` leaves nothing to the key, the bar or a tie. The others type no sign that those
// give.
type Style = every_sign | abc | plain

const naturals = [0, 2, 4, 5, 7, 9, 11]

fn natural_pitch(degree: Int) -> Int { degree.floor_div(7) * 12 + naturals[degree.floor_mod(7)] }

data Setting { key: Key, octaves: Octaves, style: Style }

const as_given = Setting { key: :unstated, octaves: 0, style: :every_sign }

// Each sharp in the signature moves the music up a fifth.
fn Setting.letters_up(self) -> Int { (4 * @key.sharps).floor_mod(7) + 7 * @octaves }
fn Setting.semitones_up(self) -> Int { (7 * @key.sharps).floor_mod(12) + 12 * @octaves }

fn letter_of(degree: Int) -> Text {
  octave = degree.floor_div(7)
  marks = if octave < 0 { ",".repeat(-octave) } else { "'".repeat(octave) }
  "{Char("CDEFGAB"[degree.floor_mod(7)])}{marks}"
}

const signs_before: List<Text> = ["__", "_", "=", "^", "^^"]
const signs_after: List<Text> = ["♭♭", "♭", "♮", "#", "##"]

fn are_hyphens_ties(steps: [Step]) -> Bool {
  var letter = 0, hyphens = 0, joins_two_letters = false
  for i, step in steps {
    previous = letter
    if not step.is_same { letter = step.letter }
    if i > 0 and steps[i - 1].is_held {
      hyphens += 1
      if letter != previous { joins_two_letters = true }
    }
  }

  hyphens <= (steps.size - 1) / 2 or not joins_two_letters
}

fn typed(steps: [Step], setting: Setting) -> Text {
  has_ties = are_hyphens_ties(steps)
  var text = "", letter = 0, sign = 0

  // ABC's signs that are in force, by degree.
  var in_bar = Map<Int, Int>(), by_tie = Map<Int, Int>(), before_endings = Map<Int, Int>()
  for step in steps {
    if not step.is_same { (letter, sign) = (step.letter, step.sign) }
    degree = letter + setting.letters_up()
    alteration = natural_pitch(letter) + sign + setting.semitones_up() - natural_pitch(degree)
    implied = by_tie.get(degree) else in_bar.get(degree) else setting.key.alteration(degree)
    if alteration == implied and setting.style is not :every_sign {
      text.add(letter_of(degree))
    } else if setting.style is :plain {
      text.add(letter_of(degree) + signs_after[alteration + 2])
    } else {
      text.add(signs_before[alteration + 2] + letter_of(degree))
      in_bar[degree] = alteration
    }

    text.add(if step.is_held { "2-" } else { " " })
    by_tie = Map()
    if step.is_held and has_ties { by_tie[degree] = alteration }
    match step.then {
      :nothing => {}
      :rest => {
        text.add("z")
        by_tie = Map()
      }
      :line(line) => {
        text.add(line.text)
        if line.ends_bar { in_bar = Map() }
        if line is :first_ending | :first_ending_inside_bar { before_endings = copy by_tie }
        if line is :second_ending { by_tie = replace(edit before_endings, Map()) }
      }
    }
  }

  text
}

fn tune_of(steps: [Step], setting: Setting) -> TuneDetails {
  TuneDetails { title: "A tune", key: setting.key, notes: typed(steps, setting) }
}

fn fragment_of(steps: [Step], setting: Setting) -> Fragment {
  Fragment { key: setting.key, notes: typed(steps, setting) }
}

test "music that's typed in another key is read as the same pitches, moved" (
  steps: [Step; 24],
  octaves: Octaves,
) {
  played = tune_of(steps, as_given).pitches()
  written = fragment_of(steps, as_given).pitches()
  for key in Key.all {
    for style in Style.all {
      setting = Setting { key, octaves, style }
      up = setting.semitones_up()
      expect tune_of(steps, setting).pitches().map(it => it - up) == played.map(it => Int(it))
      expect fragment_of(steps, setting).pitches().map(it => it - up) == written.map(it => Int(it))
    }
  }
}

test "moving a tune and a fragment leaves the same bars and notes marked" (
  steps: [Step; 24],
  odd_note: Step?,
  tune_setting: Setting,
  fragment_setting: Setting,
) {
  var remembered: List<Step> = copy steps[..8]
  if odd_note is some(wrong) { remembered[4] = wrong }
  given = findings.find(tune_of(steps, as_given), fragment_of(remembered, as_given))
  moved = findings.find(tune_of(steps, tune_setting), fragment_of(remembered, fragment_setting))
  expect moved?.closeness == given?.closeness
  found = given else return
  expect moved?.bars == found.bars and moved?.marks == found.marks
  var due =
    found.first.semitones_above + tune_setting.semitones_up() - fragment_setting.semitones_up()

  // A loose match ignores octaves, and gives its change of key by the shorter way.
  if found.closeness is :loose(_) {
    while due > 6 { due -= 12 }
    while due <= -6 { due += 12 }
  }

  expect moved?.first.semitones_above == due
}

test "whatever signs it has, a tune is found by its own notes" (
  steps: [Step; 24],
  setting: Setting,
) {
  scrap = fragment_of(steps, setting)
  if not scrap.is_acceptable() { return }
  expect findings.find(tune_of(steps, setting), scrap)?.closeness is some(:exact)
}

test "a tune with both endings and no sign before them is found by its own notes" (
  steps: [Step; 16],
  setting: Setting,
) {
  var shaped: List<Step> = copy steps
  for edit step in shaped[..8] {
    if step.then is :line(_) { step.then = :line(:single) }
  }

  (shaped[4].then, shaped[7].then) = (:line(:first_ending), :line(:second_ending))
  scrap = fragment_of(shaped, setting)
  if not scrap.is_acceptable() { return }
  expect findings.find(tune_of(shaped, setting), scrap)?.closeness is some(:exact)
}

test "a tie over a bar line matches, whether its sign is the key's or its own" {
  (key, notes) = each((Key.f_major, "G A B2-|B A G F"), (Key.d_major, "A B =c2-|c B A G"))
  found =
    findings.find(TuneDetails { title: "A tune", key, notes }, Fragment { notes: "A B c B A G" })
  expect found is some(it) and it.closeness is :exact and it.bars == [1, 2]
}
