// Starting plays, and listing them.
import server/backend { Tx, User }
import ./access
import ./state { Play, State }

pub type Title = state.Title

pub data ListedPlay { key id: Text, title: Title }

export query mine(user: User, db: State) -> List<ListedPlay> {
  access.own_play_ids(db, user)
    .filter_map(id => ListedPlay { id, title: (try db.plays.get(id)).title })
}

export mutation start(edit db: State, edit tx: Tx, title: Title) -> Text {
  id = tx.new_id()
  db.plays.insert(id, Play { title, director_id: tx.user_id })
  id
}
