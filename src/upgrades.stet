// The rows that earlier releases saved, and how they become today's. The server won't start on any
// whose notes can't be read.
import server/store
import ../share/fragment { FragmentNotes }
import ../share/keys { Key }
import ../share/melodies
import ../share/notation
import ../share/score { Pitch }
import ../share/search_details { SearchDetails }
import ../share/tune_details { TuneDetails, TuneNotes }
import ./state { Answer, Search, Tune }

// ## Tunes

pub fn tune_from(take old: TuneV3) -> Tune {
  claim never panics

  TuneV3 { poster_id, posted_at, details, pitches } = take old
  var tune = Tune { poster_id, posted_at, details, pitches }

  // If its notes can't be read, `State.invariants` stops the release from starting.
  readable = made_readable(tune.details.notes, tune.details.key)
  tune.details.notes = TuneNotes.of(readable) else return tune
  written = notation.parse(tune.details.notes, tune.details.key) catch _ { return tune }
  tune.pitches = melodies.pitches_of(melodies.of_tune(written))
  tune
}

// Earlier releases read some texts as other pitches. Only the latest upgrade has to read them
// afresh.
pub data TuneV3 { poster_id: Text, posted_at: Moment, details: TuneDetails, pitches: List<Pitch> }

pub TuneV3 is store.Row {
  version = 3
  fn upgrade(take old: TuneV2) -> TuneV3 {
    TuneV2 { poster_id, posted_at, details, pitches } = take old
    TuneV3 { poster_id, posted_at, details, pitches }
  }
}

data TuneV2 { poster_id: Text, posted_at: Moment, details: TuneDetails, pitches: List<Pitch> }

pub TuneV2 is store.Row {
  version = 2
  fn upgrade(take old: TuneV1) -> TuneV2 {
    TuneV1 { poster_id, posted_at, details, pitches } = take old
    TuneV2 { poster_id, posted_at, details, pitches }
  }
}

data TuneV1 { poster_id: Text, posted_at: Moment, details: TuneDetails, pitches: List<Pitch> }
pub TuneV1 is store.Row

// ## Searches

pub fn search_from(take old: SearchV1) -> Search {
  claim never panics

  SearchV1 { seeker_id, posted_at, details, answer } = take old
  var search = Search { seeker_id, posted_at, details, answer }
  readable = made_readable(search.details.scrap.notes, search.details.scrap.key)
  search.details.scrap.notes = FragmentNotes.of(readable) else return search
  search
}

pub data SearchV1 {
  seeker_id: Text,
  posted_at: Moment,
  details: SearchDetails,
  answer: Answer? = none,
}

pub SearchV1 is store.Row

// ## Their notes

// Earlier releases skipped all that was between a pair of marks, such as "!slow down!" or "{a |
// g}". If that's now refused, this puts "_" for its spaces and bar lines, so that it's still
// skipped.
fn made_readable(text: Str, key: Key) -> Text {
  if notation.can_be_read(text, key) { return text }
  var mended = "", closer: Char? = none
  for char in text.chars {
    is_in_the_way = closer is not none and notation.never_in_decoration.contains("{char}")
    mended.push_char(if is_in_the_way { '_' } else { char })
    if closer == char {
      closer = none
    } else if closer is none and char is '{' | '"' | '!' {
      closer = if char == '{' { '}' } else { char }
    }
  }

  mended
}
