// Picking a tune for a lead, by any of its names.
import calls
import editing { Draft }
import icons { Icon }
import widgets/combobox { Combobox }
import ../../src/tunes { ListedTune }

const batch_size = 50

// Only a pick chooses a tune, and never what was typed, since namesakes may be alike in all that's
// shown. What's still typed is the form's `tune_name`.
pub view TunePicker(edit picked: Draft<ListedTune?>) {
  var typed = ""
  var count: Size = batch_size
  live is_looking = not @typed.is_blank()
  live latest = Server.tunes.by_name(@typed, @count)
  live shown = calls.keep_previous(@latest)
  live offered = if @is_looking and @latest.failure is none { @shown.value } else { none }

  fn look_for(name: Str) {
    @typed = name
    @count = batch_size
  }

  fn choose(tune: ListedTune?) {
    @picked.set(tune)
    look_for("")
  }

  // The name puts a message after the list, where it doesn't come between that and its field.
  <fieldset name="tune_name" class="labeled tune-picker">
    <label for="lead-tune">"Name a tune (optional)"</label>
    <Combobox
      id="lead-tune"
      name="tune_name"
      placeholder="Part of any of its names"
      spellcheck="false"
      autocorrect="off"
      mode={:always_open}
      popup_label="Tunes"
      no_options={if @latest is none { "" } else { "No tune goes by that name here." }}
      text={@typed}
      options={@offered?.tunes else []}
      on.input={look_for(value)}
      on.pick={choose(value)}
      on.reset={look_for("")}
    >
      view row(tune) { <TuneChoice tune={tune}/> }
    </Combobox>
    if @latest.failure is some(failure) { <p class="alert danger">{failure.message}</p> }
    if @offered is some(found) and found.more_count > 0 {
      <button type="button" class="link" on.click={@count += batch_size}>
        "Show more ({found.more_count.with_commas()} left)"
      </button>
    }
    if @picked.value() is some(tune) {
      <div class="picked">
        <TuneChoice tune={tune}/>
        <button
          type="button"
          class="ghost icon"
          aria-label="Drop {tune.title}"
          data-tip="Drop this tune"
          on.click={
            choose(none)
            Window.focus("lead-tune")
          }
        >
          <Icon name={icons.x}/>
        </button>
      </div>
    }
  </fieldset>
}

view TuneChoice(tune: ListedTune) {
  <div class="tune-choice">
    <strong>{tune.title}</strong>
    <small class="muted">"{tune.rhythm} · {tune.key_name} · Posted by {tune.poster}"</small>
    if not tune.other_names.is_empty() { <small class="muted">"Also {tune.other_names}"</small> }
  </div>
}
