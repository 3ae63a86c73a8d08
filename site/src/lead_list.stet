// The conversation under a fragment.
import icons { Icon }
import widgets/dialog
import ../../src/leads { ShownLead }
import ../../src/tunes { ShownTune }
import ./music/excerpts
import ./music/playable_staff { PlayableStaff }
import ./time_ago { TimeAgo }

pub view LeadList(search_id: Str, listed: List<ShownLead>) {
  fn delete(id: Str) {
    if await dialog.confirm("Delete this lead?", accept: "Delete it", is_destructive: true) {
      await Server.leads.delete(search_id, id)
    }
  }

  <h2>"Leads"</h2>
  if not listed.is_empty() {
    <ul class="list leads" tabindex="-1">
      for lead in listed {
        <li>
          <div>
            <p class="story">{lead.text}</p>
            match lead.tune {
              some(:listed(tune)) => <TunePreview tune={tune}/>
              some(:gone) => <p class="named-tune muted">"This lead's tune has left the tunebook."</p>
              none => {}
            }
            <small>"{lead.author} · " <TimeAgo at={lead.posted_at}/></small>
          </div>
          if lead.may_delete {
            <button
              class="ghost icon"
              aria-label="Delete {lead.author}'s lead"
              on.click={await delete(lead.id)}
            >
              <Icon name={icons.trash}/>
            </button>
          }
        </li>
      }
    </ul>
  }
  <form
    on.submit={
      await Server.leads.post(search_id, form)
      form.reset()
    }
  >
    <div>
      <textarea
        name="text"
        aria-label="Your lead"
        placeholder="Heard it somewhere? Say where, or who would know."
        required
      ></textarea>
    </div>
    <div class="row">
      <button>"Leave a lead"</button>
      <a class="end" href="/tunes/new">"Know it? Post the tune"</a>
    </div>
  </form>
}

view TunePreview(tune: ShownTune) {
  live details = tune.details
  live bars = @details.score().bars

  <div class="named-tune stack">
    <div class="row">
      <a class="tune-name" href="/tunes/{tune.id}">{@details.title}</a>
      <small class="muted">"{@details.rhythm.label} · {@details.key.label}"</small>
    </div>
    <PlayableStaff
      name={@details.title}
      bars={excerpts.opening(@bars[..min(2, @bars.size)])}
      in_key={@details.key}
    />
  </div>
}
