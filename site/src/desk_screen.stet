// The curators' desk.
import calls
import ../../src/desk { ListedReport, RemovedTune }
import ./layout { Shell }
import ./time_ago { TimeAgo }

view DeskScreen() at "/desk" in Shell {
  live waiting = await Server.desk.list()

  <title>"Curator's desk"</title>
  <hgroup>
    <h1>"Curator's desk"</h1>
    <p>"Open a tune to look it over, and then remove it or put it back."</p>
  </hgroup>
  <div class="card stack">
    <h2>"Reported"</h2>
    if @waiting.reports.is_empty() { <p class="empty">"No reports are waiting."</p> }
    <ul class="list reports">
      for listed in @waiting.reports key (listed.report.tune_id, listed.report.reporter_id) {
        <ReportRow listed={listed}/>
      }
    </ul>
  </div>
  <div class="card stack">
    <h2>"Removed"</h2>
    if @waiting.removed.is_empty() { <p class="empty">"Every tune is in the tunebook."</p> }
    <ul class="list removed">
      for tune in @waiting.removed { <RemovedRow tune={tune}/> }
    </ul>
  </div>
}

view ReportRow(listed: ListedReport) {
  live decision = calls.deciding_on(listed.report)

  <li>
    <div>
      <a class="tune-name" href="/tunes/{listed.report.tune_id}">{listed.title}</a>
      <p class="story">{listed.report.reason}</p>
      <small>
        "{listed.reporter} · " <TimeAgo at={listed.report.sent_at}/>
      </small>
    </div>
    <button
      aria-label="Dismiss {listed.reporter}'s report of {listed.title}"
      on.click={await Server.desk.dismiss(@decision.seen)}
    >
      "Dismiss"
    </button>
  </li>
}

view RemovedRow(tune: RemovedTune) {
  <li>
    <div>
      <a class="tune-name" href="/tunes/{tune.id}">{tune.title}</a>
      <p class="story">{tune.removal.reason}</p>
      <small>
        "{tune.removal.curator} · " <TimeAgo at={tune.removal.removed_at}/>
      </small>
    </div>
    if tune.removal.is_edited_since { <span class="badge primary">"Edited since"</span> }
  </li>
}
