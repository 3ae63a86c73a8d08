// Where a seeker corrects their fragment, or adds to it as more comes back to them.
import drafts
import editing { Draft }
import router
import ../../src/searches { ShownSearch }
import ./layout { Shell }
import ./search_fields { DescriptionFields, FragmentField }

view EditSearchScreen(id: Text) at "/searches/{id}/edit" in Shell {
  live about = await Server.searches.one(id)

  <title>"Edit your search"</title>
  <h1>"Edit your search"</h1>
  if @about.may_change {
    <EditSearchForm search={@about.search}/>
  } else {
    <p class="alert">"Only the seeker can edit a search, and only while it's open."</p>
  }
}

view EditSearchForm(search: ShownSearch) {
  var draft = Draft.of(search.details)

  <form
    class="card full-width"
    edits={edit @draft}
    key={search.id}
    on.submit={
      await Server.searches.update(search.id, form)
      router.push("/searches/{search.id}")
    }
  >
    <FragmentField scrap={edit @draft.scrap}/>
    <DescriptionFields search={edit @draft}/>
    <drafts.Autosave name="search"/>
    <footer>
      <button class="primary">"Save"</button>
      <button
        type="button"
        on.click={
          form.reset()
          router.push("/searches/{search.id}")
        }
      >
        "Cancel"
      </button>
    </footer>
  </form>
}
