// What a member does in a scene by calling the server, with no tab open.
import calls { Edit, ExportCall, Seen }
import server/scenarios { TestClient }
import ../../share/keys { Key }
import ../../share/tune_details { TuneDetails }
import ../account { joined }
import ../answers
import ../searches { ShownSearch }
import ../tunes { ShownTune }
import ./samples { doolin_jig, kesh }

// Returns the new tune's id.
pub fn post_tune(
  member: TestClient,
  notes: Str,
  title: Str = "A tune",
  key: Key = :unstated,
) -> Text {
  member.send(Server.tunes.post(TuneDetails { title, key, notes }))
}

pub fn seen_tune(member: TestClient, id: Str) -> Seen<ShownTune> {
  Seen.of(member.send(Server.tunes.one(id)).tune)
}

pub fn rewrite(poster: TestClient, id: Str, notes: Str) {
  saved = seen_tune(poster, id).value.details
  _ = poster.send(Server.tunes.update(id, Edit.of(saved, TuneDetails { ..saved, notes })))
}

pub fn seen_search(member: TestClient, id: Str) -> Seen<ShownSearch> {
  Seen.of(member.send(Server.searches.one(id)).search)
}

pub fn accepting(member: TestClient, search_id: Str, tune_id: Str) -> ExportCall<()> {
  tune = Seen.of(seen_tune(member, tune_id).value.details)
  Server.answers.accept(seen_search(member, search_id), tune_id, tune)
}

pub fn solve(member: TestClient, search_id: Str, tune_id: Str) {
  member.send(accepting(member, search_id, tune_id))
}

// Ann has posted The Kesh, and Bo is searching for it.
pub data Hunt { ann: TestClient, bo: TestClient, tune_id: Text, search_id: Text }

pub fn start_hunt() -> Hunt {
  (ann, bo) = (joined("ann"), joined("bo"))
  tune_id = ann.send(Server.tunes.post(kesh))
  search_id = bo.send(Server.searches.post(doolin_jig))
  Hunt { ann, bo, tune_id, search_id }
}
