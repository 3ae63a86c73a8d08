// The conversation under a fragment.
import calls
import drafts
import editing { Draft }
import icons { Icon }
import widgets/dialog
import ../../src/leads { LeadText, ShownLead }
import ../../src/searches { SearchPage }
import ../../src/tunes { ListedTune, ShownTune }
import ./answer_views { Verdict }
import ./music/excerpts
import ./music/playable_staff { PlayableStaff }
import ./time_ago { TimeAgo }
import ./tune_picker { TunePicker }

pub view LeadList(about: SearchPage, listed: List<ShownLead>) {
  fn delete(id: Str) {
    if await dialog.confirm("Delete this lead?", accept: "Delete it", is_destructive: true) {
      await Server.leads.delete(about.search.id, id)
    }
  }

  <h2>"Leads"</h2>
  if not listed.is_empty() {
    <ul class="list leads" tabindex="-1">
      for lead in listed {
        <li>
          <div>
            <p class="story">{lead.text}</p>
            match lead.tune {
              some(:listed(tune, is_match)) => {
                <LeadTune about={about} tune={tune} is_match={is_match}/>
              }
              some(:gone) => {
                <p class="named-tune muted">"This lead's tune has left the tunebook."</p>
              }
              none => {}
            }
            <small>"{lead.author} · " <TimeAgo at={lead.posted_at}/></small>
          </div>
          if lead.may_delete {
            <button
              class="ghost icon"
              aria-label="Delete {lead.author}'s lead"
              on.click={await delete(lead.id)}
            >
              <Icon name={icons.trash}/>
            </button>
          }
        </li>
      }
    </ul>
  }
  <LeadForm search_id={about.search.id}/>
}

data NewLead { text: LeadText, tune: ListedTune? }

// This is a draft, since a page can't put a plain form's words back once a tune has been picked.
view LeadForm(search_id: Str) {
  var draft = Draft<NewLead>.blank()

  fn send(lead: NewLead, tune_name: Text) {
    // A lead can't be edited, so it mustn't go without the tune that its author meant to pick.
    if not tune_name.is_blank() {
      fail calls.invalid("Pick one of the tunes, or clear this.", field: "tune_name")
    }

    await Server.leads.post(search_id, lead.text, lead.tune?.id)
  }

  <form
    edits={edit @draft}
    key={search_id}
    on.submit={
      await send(form)
      form.reset()
    }
  >
    <div>
      <textarea
        value={edit @draft.text}
        aria-label="Your lead"
        placeholder="Heard it somewhere? Say where, or who would know."
        required
      ></textarea>
    </div>
    <TunePicker picked={edit @draft.tune}/>
    <drafts.Autosave name="lead"/>
    <div class="row">
      <button>"Leave a lead"</button>
      <a class="end" href="/tunes/new">"Know it? Post the tune"</a>
    </div>
  </form>
}

view LeadTune(about: SearchPage, tune: ShownTune, is_match: Bool) {
  live details = tune.details
  live bars = @details.score().bars

  <div class="named-tune stack">
    <div class="row">
      <a class="tune-name" href="/tunes/{tune.id}">{@details.title}</a>
      <small class="muted">"{@details.rhythm.label} · {@details.key.label}"</small>
    </div>
    <PlayableStaff
      name={@details.title}
      bars={excerpts.opening(@bars[..min(2, @bars.size)])}
      in_key={@details.key}
    />
    if is_match {
      <div class="row"><Verdict about={about} tune={tune}/></div>
    } else if about.may_solve {
      <p class="muted">
        "Only a match can be accepted, and this isn't one. If it's the tune, edit your notes to fit it."
      </p>
    }
  </div>
}
