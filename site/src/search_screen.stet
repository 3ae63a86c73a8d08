// One search, with every tune that matches it.
import calls
import icons { Icon }
import router
import widgets/dialog
import ../../src/finder
import ../../src/leads
import ../../src/searches { SearchPage }
import ./layout { Shell }
import ./match_list { MatchList }
import ./music/playable_staff { PlayableStaff }
import ./answer_views { AnswerBanner, Verdict }
import ./lead_list { LeadList }
import ./time_ago { TimeAgo }

view SearchScreen(id: Text, edit page: Int = 1) at "/searches/{id}" in Shell {
  live about = await Server.searches.one(id)
  live results = await Server.finder.matches_for_search(id, @page)
  live conversation = await Server.leads.list(id)
  live details = @about.search.details

  <title>{@details.headline}</title>
  <header>
    <hgroup>
      <h1>{@details.headline}</h1>
      <p>"Asked by {@about.seeker} " <TimeAgo at={@about.posted_at}/></p>
    </hgroup>
    <SearchButtons about={@about}/>
  </header>
  if @about.answer is some(answer) {
    <AnswerBanner search={@about.search} answer={answer} may_reopen={@about.may_reopen}/>
  }
  <div class="hunt">
    <div class="stack">
      <div class="card stack fragment">
        <PlayableStaff
          name="the fragment"
          bars={@details.scrap.score().bars}
          in_key={@details.scrap.key}
        />
        if not @details.scrap.is_acceptable() {
          <p class="alert warning">
            "This needs from 4 to 128 notes, and tied notes count as one."
          </p>
        }
        if not @details.story.is_blank() { <p class="story">{@details.story}</p> }
      </div>
    </div>
    <div class="stack results">
      <MatchList results={@results} on.turn={@page = value}>
        view verdict(found) { <Verdict about={@about} tune={found.tune}/> }
      </MatchList>
    </div>
    <div class="stack"><LeadList about={@about} listed={@conversation}/></div>
  </div>
}

view SearchButtons(about: SearchPage) {
  live decision = calls.deciding_on(about.search)

  fn take_down() {
    question = "Take this search down for good?"
    if await dialog.confirm(question, accept: "Take it down", is_destructive: true) {
      await Server.searches.delete(@decision.seen)
      router.replace("/")
    }
  }

  if about.may_change {
    <a class="button" href="/searches/{about.search.id}/edit"><Icon name={icons.pencil}/>"Edit"</a>
  }
  if about.may_delete {
    <button class.ghost={about.may_change} on.click={await take_down()}>"Take down"</button>
  }
}
