// Shows a fragment's matches as it's typed.
import calls
import editing { Draft }
import ../../share/fragment { Fragment }
import ../../src/finder
import ./fragment_field { FragmentField }
import ./layout { Shell }
import ./match_list { MatchList }

view FindScreen() at "/find" in Shell {
  var draft = Draft<Fragment>.blank()

  <title>"Find a tune"</title>
  <hgroup>
    <h1>"How does it go?"</h1>
    <p>
      "Four notes will do, and two bars are better. Any key is fine, and one note may be wrong."
    </p>
  </hgroup>
  <form class="card" edits={edit @draft} key={1}>
    <FragmentField scrap={edit @draft}/>
  </form>
  if @draft.value() is some(scrap) { <LiveMatches scrap={scrap}/> }
}

view LiveMatches(scrap: Fragment) {
  var asked = copy scrap
  var page = 1
  live latest = Server.finder.matches(@asked, @page)
  live shown = calls.keep_previous(@latest)

  // This waits for a pause in the typing, so that the server isn't asked at every key.
  task ask {
    restart on scrap

    await sleep(250ms)
    @asked = scrap
    @page = 1
  }

  if @latest.failure is some(failure) {
    <p class="alert danger">{failure.message}</p>
  } else if @shown.value is some(results) {
    <MatchList results={results} on.turn={@page = value}/>
  }
}
