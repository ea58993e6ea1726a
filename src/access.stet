// Who may see and do what. Queries and mutations get their rows from these functions, and don't
// test the user themselves.
import server/backend { User }
import ./state { State }

pub fn own_play_ids(db: State, user: User) -> List<Text> {
  db.plays.all().keys().filter(id => db.directs(user.id, id))
}
