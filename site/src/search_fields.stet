// The fields for a search, whether it's new or being edited.
import editing { Draft }
import ../../share/fragment { Fragment }
import ../../share/notation
import ../../share/repeats
import ../../share/score { Score }
import ../../share/search_details { SearchDetails }
import ./layout { Field }
import ./music/notes_editor { NotesEditor }

pub view FragmentField(edit scrap: Draft<Fragment>) {
  <NotesEditor
    typed={@scrap.notes.text()}
    in_key={edit @scrap.key}
    on.change={editing.enter(edit @scrap.notes, value)}
  >
    <label>
      "The notes you remember"
      <input
        class="typed-notes"
        value={edit @scrap.notes}
        placeholder="D E D D E F# | E F# E E F# A"
        spellcheck="false"
        autocapitalize="off"
        autocomplete="off"
        autocorrect="off"
        required
      />
    </label>
    if @scrap.value() is some(typed) and count_with_repeats(typed) is some(count) {
      <small role="status">"As it's played, with its repeats, that's {count} notes."</small>
    }
  </NotesEditor>
}

// Returns none unless repeats add to the notes that are looked for, which count toward the limit.
fn count_with_repeats(scrap: Fragment) -> Int? {
  written = notation.parse(scrap.notes, scrap.key) catch _ { return none }
  count = Score { bars: repeats.unfold_fragment(written) }.note_count()
  if count > written.note_count() { count } else { none }
}

pub view DescriptionFields(edit search: Draft<SearchDetails>) {
  <Field
    label="In a few words"
    value={edit @search.headline}
    placeholder="A jig from a session in Doolin"
    required
  />
  <div>
    <label>
      "What else you remember (optional)" <textarea value={edit @search.story}></textarea>
    </label>
  </div>
}
