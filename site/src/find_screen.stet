// Shows a fragment's matches as it's typed, and lets the seeker leave it on the board.
import calls
import drafts
import editing { Draft }
import icons { Icon }
import router
import ../../share/fragment { Fragment }
import ../../share/search_details { SearchDetails }
import ../../src/finder
import ../../src/searches
import ./layout { Shell }
import ./match_list { MatchList }
import ./search_fields { DescriptionFields, FragmentField }

view FindScreen() at "/find" in Shell {
  var draft = Draft<SearchDetails>.blank()
  var is_saving = false

  <title>"Find a tune"</title>
  <hgroup>
    <h1>"How does it go?"</h1>
    <p>
      "Four notes will do, and two bars are better. Any key is fine, and one note may be wrong. "
      "From six notes on, don't worry about octaves, or how often a note is struck. "
      "From eight, a note may also be missing or extra, and a longer scrap is forgiven up to three such slips."
    </p>
  </hgroup>
  <div class="hunt">
    <form
      class="card full-width"
      edits={edit @draft}
      key={1}
      on.submit={
        if not @is_saving {
          @is_saving = true
          return
        }

        id = await Server.searches.post(form)
        form.reset()
        router.push("/searches/{id}")
      }
    >
      <FragmentField scrap={edit @draft.scrap}/>
      if @is_saving { <DescriptionFields search={edit @draft}/> }
      <drafts.Autosave name="new search"/>
      <footer>
        <button class="primary">
          <Icon name={icons.pin}/>
          if @is_saving { "Pin it to the board" } else { "Save this search" }
        </button>
      </footer>
    </form>
    <div class="stack results">
      if @draft.scrap.value() is some(scrap) and scrap.is_acceptable() {
        <LiveMatches scrap={scrap}/>
      } else {
        <p class="empty">
          "Matching tunes will appear here once there are 4 to 128 notes to go on."
        </p>
      }
    </div>
  </div>
}

view LiveMatches(scrap: Fragment) {
  var asked = copy scrap
  var page = 1
  live latest = Server.finder.matches(@asked, @page)
  live shown = calls.keep_previous(@latest)

  // This waits for a pause in the typing, so that the server isn't asked at every key.
  task ask {
    restart on scrap

    await sleep(250ms)
    @asked = scrap
    @page = 1
  }

  if @latest.failure is some(failure) {
    <p class="alert danger">{failure.message}</p>
  } else if @shown.value is some(results) {
    <MatchList results={results} on.turn={@page = value}/>
  }
}
