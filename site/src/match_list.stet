// The tunes that contain a fragment, each with its matching bars marked.
import extra/data_table/pagination { Pagination }
import ../../share/repeats
import ../../src/finder { Match, Results }
import ./music/excerpts
import ./music/playable_staff { PlayableStaff }
import ./time_ago { TimeAgo }
import ./wording

// `verdict` draws whatever goes at the foot of a match, such as a button to accept it.
pub view MatchList(results: Results, on.turn: Int, verdict: view(Match)) {
  <h2 id="matches" class="tally" aria-live="polite">{wording.tally(results.tally)}</h2>
  if results.matches.is_empty() {
    <p class="empty">
      "No tune here has these notes so far. A saved search picks up tunes that are posted later."
    </p>
  }
  for found in results.matches key found.tune.id {
    <MatchCard found={found}>verdict(found)</MatchCard>
  }
  if results.page_count > 1 {
    <Pagination
      page={results.page}
      page_count={results.page_count}
      on.change={
        on.turn(value)
        Window.scroll_to("matches")
      }
    />
  }
}

view MatchCard(found: Match, children: view()) {
  live details = found.tune.details
  live finding = found.finding
  live written = @details.score()
  var is_whole = false
  live bars = if @is_whole {
    @written.bars
  } else {
    passage = @finding.first
    played = repeats.unfold(@written)
    excerpts.around(played[passage.first_turn..=passage.last_turn], passage.marks.matched)
  }

  <article class="card stack match">
    <div class="row">
      <h3><a class="tune-name" href="/tunes/{found.tune.id}">{@details.title}</a></h3>
      match @finding.closeness {
        :exact => <span class="badge success">"Exact"</span>
        :variation => <span class="badge warning">"Variation"</span>
        :loose(_) => <span class="badge hue-1">"Loose match"</span>
      }
    </div>
    <small class="muted">
      if not @details.other_names.is_empty() { "Also {@details.other_names.join(", ")} · " }
      "{@details.rhythm.label} · {@details.key.label} · Posted by {found.poster} "
      <TimeAgo at={found.posted_at}/>
    </small>
    <PlayableStaff
      name={@details.title}
      is_whole={@is_whole}
      bars={@bars}
      in_key={@details.key}
      marks={if @is_whole { :written(@finding.marks) } else { :played(@finding.first.marks) }}
    />
    <p class="finding">{wording.finding(@finding)}</p>
    <div class="row">
      <button class="link" aria-expanded={@is_whole} on.click={@is_whole = not @is_whole}>
        if @is_whole { "Show just the match" } else { "Show the whole tune" }
      </button>
      children()
    </div>
  </article>
}
