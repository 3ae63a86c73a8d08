// The tunebook, which every member reads and adds to.
import fields
import server/backend { User }
import ./access
import ./account
import ./state { State }

pub data ListedTune {
  key id: Text,
  title: Text,
  other_names: Text,
  rhythm: Text,
  key_name: Text,
  poster: Text,
}

pub ListedTune is fields.Fields

export query list(_user: User, db: State) -> List<ListedTune> {
  access.tunebook(db).map(((id, tune)) => ListedTune {
    id,
    title: tune.details.title,
    other_names: tune.details.other_names.join(", "),
    rhythm: tune.details.rhythm.label,
    key_name: tune.details.key.label,
    poster: account.name_of(db, tune.poster_id),
  })
}
