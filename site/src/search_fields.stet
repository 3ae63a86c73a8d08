// The fields for a search, whether it's new or being edited.
import editing { Draft }
import ../../share/fragment { Fragment }
import ../../share/melodies
import ../../share/notation
import ../../share/outlines
import ../../share/repeats
import ../../share/search_details { SearchDetails }
import ./layout { Field }
import ./music/notes_editor { NoteCount, NotesEditor }

pub view FragmentField(edit scrap: Draft<Fragment>) {
  live counts = if @scrap.value() is some(typed) { count_notes(typed) } else { none }

  <NotesEditor
    typed={@scrap.notes.text()}
    in_key={edit @scrap.key}
    on.change={editing.enter(edit @scrap.notes, value)}
  >
    <label>
      "The notes you remember"
      <input
        class="typed-notes"
        value={edit @scrap.notes}
        placeholder="D E D D E F# | E F# E E F# A"
        spellcheck="false"
        autocapitalize="off"
        autocomplete="off"
        autocorrect="off"
        required
      />
    </label>
    if @counts is some(counts) {
      if counts.skips_ending {
        <small role="status">
          "The first ending was left out, since there's no telling where its part began. Type |: at the start to bring it back."
        </small>
      } else if counts.played > counts.written {
        <small role="status">
          "As it's played, with its repeats, that's {counts.played} notes."
        </small>
      }
      if counts.is_acceptable { <OutlineRemark size={counts.in_outline}/> }
    }
    view count(written) {
      if @counts is some(counts) and counts.skips_ending {
        <NoteCount count={counts.played}/>
      } else {
        <NoteCount count={written.written_note_count()}/>
      }
    }
  </NotesEditor>
}

view OutlineRemark(size: Size) {
  if outlines.slips_allowed(size) is none {
    <small role="status">
      "That's too short for loose matches. They need {outlines.fewest_fragment_notes} notes, and this has {size} once repeated notes and octaves are set aside."
    </small>
  } else if size > outlines.most_fragment_notes {
    <small role="status">
      "Only the opening is used for loose matches: the first {outlines.most_fragment_notes} notes, once repeated notes and octaves are set aside."
    </small>
  }
}

// The notes that are played are the ones that are looked for, and that count toward the limit.
data Counts { written: Int, played: Int, in_outline: Size, skips_ending: Bool, is_acceptable: Bool }

fn count_notes(scrap: Fragment) -> Counts? {
  written = notation.parse(scrap.notes, scrap.key) catch _ { return none }
  played = melodies.of_fragment(written)
  Counts {
    written: written.written_note_count(),
    played: played.size,
    in_outline: outlines.of(melodies.pitches_of(played)).size,
    skips_ending: not repeats.skipped_ending(written).is_empty(),
    is_acceptable: scrap.is_acceptable(),
  }
}

pub view DescriptionFields(edit search: Draft<SearchDetails>) {
  <Field
    label="In a few words"
    value={edit @search.headline}
    placeholder="A jig from a session in Doolin"
    required
  />
  <div>
    <label>
      "What else you remember (optional)" <textarea value={edit @search.story}></textarea>
    </label>
  </div>
}
