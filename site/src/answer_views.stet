// Accepting a match, and the answer that a solved search then shows.
import calls
import icons { Icon }
import ../../src/answers
import ../../src/searches { SearchPage, ShownAnswer, ShownSearch }
import ../../src/tunes { ShownTune }

// What goes under a tune that matches, whether that's in the list or in a lead.
pub view Verdict(about: SearchPage, tune: ShownTune) {
  if about.may_solve {
    <AcceptButton search={about.search} tune={tune}/>
  } else if about.answer?.tune_id == tune.id {
    <span class="badge success end">"Accepted by {about.seeker}"</span>
  }
}

view AcceptButton(search: ShownSearch, tune: ShownTune) {
  live on_search = calls.deciding_on(search)
  live on_tune = calls.deciding_on(tune.details)

  <button
    class="primary end"
    aria-label="That's the one: {tune.details.title}"
    on.click={await Server.answers.accept(@on_search.seen, tune.id, @on_tune.seen)}
  >
    <Icon name={icons.check}/>
    "That's the one"
  </button>
}

pub view AnswerBanner(search: ShownSearch, answer: ShownAnswer, may_reopen: Bool) {
  live decision = calls.deciding_on(search)

  <div class="answer">
    <Icon name={icons.circle_check}/>
    <div>
      <strong>"Solved: it's {answer.title}"</strong>
      <p>
        match answer.standing {
          :matches => <a href="/tunes/{answer.tune_id}">"Go to the tune"</a>
          :rewritten => "That tune no longer has this fragment. It has been edited, or the notes are now read differently."
          :gone => "That tune has since left the tunebook."
        }
      </p>
    </div>
    if may_reopen {
      <button on.click={await Server.answers.reopen(@decision.seen)}>"Reopen"</button>
    }
  </div>
}
