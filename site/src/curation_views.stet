// Reporting or removing a tune, and what its poster and the curators then see.
import calls
import icons { Icon }
import widgets/dialog
import widgets/toasts
import ../../src/curation { Reason }
import ../../src/reports
import ../../src/tunes { ShownRemoval, ShownTune }
import ./time_ago { TimeAgo }

pub view ReportButton(tune: ShownTune) {
  var is_asking = false

  <button on.click={@is_asking = true}><Icon name={icons.flag}/>"Report a fault"</button>
  if @is_asking {
    <ReasonDialog
      title="Report {tune.details.title}"
      detail="Only the curators will see this."
      verb="Tell the curators"
      on.send={
        await Server.reports.send(tune.id, value)
        toasts.show("Thank you. A curator will take a look.", kind: :success)
      }
      on.close={@is_asking = false}
    />
  }
}

pub view RemoveButton(tune: ShownTune) {
  live decision = calls.deciding_on(tune)
  var is_asking = false

  <button on.click={@is_asking = true}><Icon name={icons.book_x}/>"Remove"</button>
  if @is_asking {
    <ReasonDialog
      title="Remove {tune.details.title}?"
      detail="It will stop matching searches. Its poster will see your reason, and can correct it."
      verb="Remove it"
      on.send={await Server.curation.remove(@decision.seen, value)}
      on.close={@is_asking = false}
    />
  }
}

view ReasonDialog(title: Str, detail: Str, verb: Str, on.send: Reason, on.close) {
  fn send(reason: Reason) { await on.send(reason) }

  <dialog.Dialog aria-label={title} on.close={on.close()}>
    <form
      on.submit={
        await send(form)
        on.close()
      }
    >
      <h2>{title}</h2>
      <p class="muted">{detail}</p>
      <div>
        <label>
          "What's wrong with it?" <textarea name="reason" required autofocus></textarea>
        </label>
      </div>
      <footer>
        <button type="button" on.click={on.close()}>"Cancel"</button>
        <button class="primary">{verb}</button>
      </footer>
    </form>
  </dialog.Dialog>
}

pub view RemovalNotice(tune: ShownTune, removal: ShownRemoval, may_restore: Bool) {
  live decision = calls.deciding_on(tune)

  <div class="notice removal">
    <div>
      <strong>
        "{removal.curator} removed this from the tunebook "
        <TimeAgo at={removal.removed_at}/>
      </strong>
      <p class="story">"“{removal.reason}”"</p>
      <small>
        if removal.is_edited_since {
          "It has been edited since, and is waiting for a curator to look again."
        } else {
          "Once its poster has corrected it, a curator can put it back."
        }
      </small>
    </div>
    if may_restore {
      <button on.click={await Server.curation.restore(@decision.seen)}>"Put it back"</button>
    }
  </div>
}

// A removed tune isn't listed anywhere, so this is how its poster finds out.
pub view MyRemovedTunes() {
  live removed = Server.tunes.my_removed()

  for tune in @removed else [] {
    <p class="notice">
      <span>"A curator removed your tune " <strong>{tune.details.title}</strong> "."</span>
      <a href="/tunes/{tune.id}">"See why"</a>
    </p>
  }
}
