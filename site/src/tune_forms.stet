// Posting a tune, and editing one.
import drafts
import editing { Draft }
import router
import widgets/combobox { MultiSelect, Option }
import ../../share/tune_details { Rhythm, TuneDetails }
import ../../src/tunes { ShownTune }
import ./layout { Field, Shell }
import ./music/notes_editor { NoteCount, NotesEditor }
import ./music/abc_headers

view NewTuneScreen() at "/tunes/new" in Shell {
  var draft = Draft<TuneDetails>.blank()

  <title>"Post a tune"</title>
  <hgroup>
    <h1>"Post a tune"</h1>
    <p>
      "Type it, tap it out or paste it as ABC. Every search on the board is checked against it."
    </p>
  </hgroup>
  <form
    class="card full-width"
    edits={edit @draft}
    key={1}
    on.submit={
      id = await Server.tunes.post(form)
      form.reset()
      router.push("/tunes/{id}")
    }
  >
    <TuneFields tune={edit @draft}/>
    <drafts.Autosave name="new tune"/>
    <footer><button class="primary">"Post this tune"</button></footer>
  </form>
}

view EditTuneScreen(id: Text) at "/tunes/{id}/edit" in Shell {
  live page = await Server.tunes.one(id)

  <title>"Edit a tune"</title>
  <h1>"Edit {@page.tune.details.title}"</h1>
  if @page.may_change {
    <EditTuneForm tune={@page.tune}/>
  } else {
    <p class="alert">"Only the person who posted a tune can change it."</p>
  }
}

view EditTuneForm(tune: ShownTune) {
  var draft = Draft.of(tune.details)

  <form
    class="card full-width"
    edits={edit @draft}
    key={tune.id}
    on.submit={
      await Server.tunes.update(tune.id, form)
      router.push("/tunes/{tune.id}")
    }
  >
    <TuneFields tune={edit @draft}/>
    <drafts.Autosave name="tune"/>
    <footer>
      <button class="primary">"Save"</button>
      <button
        type="button"
        on.click={
          form.reset()
          router.push("/tunes/{tune.id}")
        }
      >
        "Cancel"
      </button>
    </footer>
  </form>
}

view TuneFields(edit tune: Draft<TuneDetails>) {
  fn fill_from(pasted: abc_headers.Pasted) {
    editing.enter(edit @tune.notes, pasted.notes)
    @tune.key.set(pasted.key)
    if pasted.rhythm is some(rhythm) { @tune.rhythm.set(rhythm) }
    for title in pasted.titles {
      if @tune.title.text().is_blank() {
        editing.enter(edit @tune.title, title)
      } else if title != @tune.title.text()
          and not @tune.other_names.any(it => it.text() == title) {
        editing.enter(edit @tune.other_names.add(), title)
      }
    }
  }

  <div class="notes-fields">
    <Field label="Name" value={edit @tune.title} placeholder="Gan Ainm, if it has none" required/>
    <label>
      "Rhythm"
      <select value={edit @tune.rhythm}>
        for rhythm in Rhythm.all { <option value={rhythm.name}>{rhythm.label}</option> }
      </select>
    </label>
  </div>
  <OtherNamesField tune={edit @tune}/>
  <NotesEditor
    typed={@tune.notes.text()}
    in_key={edit @tune.key}
    on.change={editing.enter(edit @tune.notes, value)}
  >
    <label>
      "Notes"
      <textarea
        class="typed-notes"
        value={edit @tune.notes}
        placeholder="|: GAG GAB | ABA ABd | edd gdd | edB dBA :|"
        spellcheck="false"
        autocapitalize="off"
        autocorrect="off"
        required
      ></textarea>
    </label>
    if abc_headers.split(@tune.notes.text()) is some(pasted) {
      <p class="notice">
        "That's ABC, with its header lines."
        <button type="button" on.click={fill_from(pasted)}>"Fill in the form from them"</button>
      </p>
    }
    view count(written) { <NoteCount count={written.written_note_count()}/> }
  </NotesEditor>
  <div>
    <label>"Where you got it (optional)" <textarea value={edit @tune.story}></textarea></label>
  </div>
}

view OtherNamesField(edit tune: Draft<TuneDetails>) {
  live chosen = @tune.other_names.map(name => Option { value: name.text(), label: name.text() })

  fn choose(names: [Option]) {
    @tune.other_names.clear()
    for name in names { editing.enter(edit @tune.other_names.add(), name.value) }
  }

  <div class="labeled" form-part={edit @tune.other_names}>
    <label for="other-names">"Other names"</label>
    <MultiSelect
      id="other-names"
      placeholder="Press Enter after each"
      allows_custom={true}
      options={[]}
      chosen={@chosen}
      on.change={choose(value)}
    />
  </div>
}
