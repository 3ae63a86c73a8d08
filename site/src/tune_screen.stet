// One tune, in full.
import calls
import icons { Icon }
import router
import widgets/dialog
import ../../src/tunes { ShownTune }
import ./layout { Shell }
import ./music/playable_staff { PlayableStaff }
import ./curation_views { RemovalNotice, RemoveButton, ReportButton }
import ./time_ago { TimeAgo }

view TuneScreen(id: Text) at "/tunes/{id}" in Shell {
  live page = await Server.tunes.one(id)
  live details = @page.tune.details

  <title>{@details.title}</title>
  <header>
    <hgroup>
      <h1>{@details.title}</h1>
      if not @details.other_names.is_empty() {
        <p>"Also known as {@details.other_names.join(" · ")}"</p>
      }
    </hgroup>
    if @page.may_change { <PosterButtons tune={@page.tune}/> }
  </header>
  if @page.removal is some(removal) {
    <RemovalNotice tune={@page.tune} removal={removal} may_restore={@page.may_restore}/>
  }
  <div class="card stack">
    <div class="row">
      <span class="badge">{@details.rhythm.label}</span>
      <span class="badge">{@details.key.label}</span>
      <small class="muted">
        "Posted by {@page.poster} " <TimeAgo at={@page.posted_at}/>
      </small>
    </div>
    <PlayableStaff
      name={@details.title}
      is_whole={true}
      bars={@details.score().bars}
      in_key={@details.key}
    />
  </div>
  if not @details.story.is_blank() { <p class="story">{@details.story}</p> }
  <details>
    <summary>"The notes as they were typed"</summary>
    <pre class="typed-notes">{@details.notes}</pre>
  </details>
  if @page.may_remove {
    <div class="row"><RemoveButton tune={@page.tune}/></div>
  } else if not @page.may_change and @page.removal is none {
    <div class="row"><ReportButton tune={@page.tune}/></div>
  }
}

view PosterButtons(tune: ShownTune) {
  live decision = calls.deciding_on(tune)

  fn delete() {
    detail = "It will stop matching anyone's search. This can't be undone."
    if await dialog.confirm(
      "Delete {tune.details.title}?",
      detail,
      accept: "Delete it",
      is_destructive: true,
    ) {
      await Server.tunes.delete(@decision.seen)
      router.replace("/tunes")
    }
  }

  <a class="button" href="/tunes/{tune.id}/edit"><Icon name={icons.pencil}/>"Edit"</a>
  <button class="ghost" on.click={await delete()}>"Delete"</button>
}
