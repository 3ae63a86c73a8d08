// Every tune, to look up by any of its names.
import icons { Icon }
import extra/data_table
import ../../src/account
import ../../src/standards
import ../../src/tunes { ListedTune }
import ./layout { Shell }
import ./curation_views { MyRemovedTunes }

view TunebookScreen() at "/tunes" in Shell {
  live listed = await Server.tunes.list()
  live is_curator = await Server.account.is_curator()

  <title>"Tunebook"</title>
  <header>
    <hgroup>
      <h1>"Tunebook"</h1>
      <p>"{@listed.size.with_noun("tune", "tunes")} to check each fragment against"</p>
    </hgroup>
    <a class="button primary" href="/tunes/new"><Icon name={icons.plus}/>"Post a tune"</a>
  </header>
  <MyRemovedTunes/>
  if @listed.is_empty() {
    <div class="empty">
      <p>"Nobody has posted a tune yet."</p>
      if @is_curator {
        <button on.click={await Server.standards.post_all()}>
          "Start with ten session standards"
        </button>
      }
    </div>
  } else {
    <div class="card stack"><TuneTable listed={@listed}/></div>
  }
}

view TuneTable(listed: List<ListedTune>) {
  live columns = [
    data_table.column("title", "Name", also_shows: ["other_names"]),
    data_table.column("rhythm", "Rhythm", filter: true),
    data_table.column("key_name", "Key", filter: true),
    data_table.column("poster", "Posted by", filter: true),
  ]
  live table = data_table.table(listed, tune => tune.id, @columns, default_sort: "title")

  <data_table.Toolbar table={@table}/>
  <data_table.Table table={@table} label="Tunes" empty="No tune goes by that name here.">
    view cell(tune, field) {
      if field == "title" {
        <a class="row-link tune-name" href="/tunes/{tune.id}">{tune.title}</a>
        <small class="other-names muted">{tune.other_names}</small>
      } else {
        "{@table.cell_text(tune, field)}"
      }
    }
  </data_table.Table>
  <data_table.Footer table={@table}/>
}
