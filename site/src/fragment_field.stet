// Where a fragment is typed.
import editing { Draft }
import ../../share/fragment { Fragment }
import ./music/notes_editor { NotesEditor }

pub view FragmentField(edit scrap: Draft<Fragment>) {
  <NotesEditor typed={@scrap.notes.text()} in_key={edit @scrap.key}>
    <label>
      "The notes you remember"
      <input
        class="typed-notes"
        value={edit @scrap.notes}
        placeholder="D E D D E F# | E F# E E F# A"
        spellcheck="false"
        autocapitalize="off"
        autocomplete="off"
        autocorrect="off"
        required
      />
    </label>
  </NotesEditor>
}
