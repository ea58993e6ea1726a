// What the server saves. rules.stet has the rules that every change to it has to follow.
part rules

import server/members
import server/saved_state
import server/store
import ../share/script
import ../share/script { Speech }
import ./roles { Role }

// A form shows the message that follows each `where`.
pub type UserName = Text
  where not it.is_blank() and it.char_count() <= 100, "Enter a name of up to 100 characters."

pub type Title = Text
  where not it.is_blank() and it.char_count() <= 100, "Enter a title of up to 100 characters."

// `scene_ids` is the running order.
pub data Play { title: Title, director_id: Text, join_code: Text, scene_ids: List<Text> = [] }
pub data PlayIndexes { join_code: store.Index<Text> }

pub PlayIndexes is store.Indexes<Text, Play> {
  fn add_keys(edit self, _id: Text, play: Play) { @join_code.add_unique(play.join_code) }
}

// Someone's place in a play's company. The director has one too, so she can take a part.
pub data Membership { parts: List<Text> = [] }
pub data CompanyIndexes { user: store.Index<Text> }

pub CompanyIndexes is store.Indexes<(Text, Text), Membership> {
  fn add_keys(edit self, key: (Text, Text), _membership: Membership) { @user.add(key.1) }
}

// A cue never crosses scenes, so all that an edit can reset is in this one row.
pub data Scene { title: Title, speeches: List<Speech> = [] }

pub type State {
  // By user id. Show these to others, and not email addresses.
  pub names: store.Table<Text, UserName> = store.Table(),
  pub plays: store.Table<Text, Play, store.InMemory, PlayIndexes> = store.Table(),

  // By play and user.
  pub company: store.Table<(Text, Text), Membership, store.InMemory, CompanyIndexes> =
    store.Table(),

  // By play and scene.
  pub scenes: store.Table<(Text, Text), Scene> = store.Table(),
}

pub State is store.Tables

pub const database = saved_state.Database<State>.new()

// Users sign in with an email address that they've shown is theirs. Their session is in a cookie.
pub const store_options: saved_state.Options = saved_state.Options {
  members: members.Options {
    token_transport: :cookie,
    names: :confirmed_emails,
    top_role: Role.admin.rank(),  // This lets an admin who leaves be removed by another.
  },
}

pub fn State.directs(self, user_id: Str, play_id: Str) -> Bool {
  @plays.get(play_id) is some(play) and play.director_id == user_id
}

pub fn State.parts_of(self, user_id: Str, play_id: Str) -> List<Text> {
  @company.get((play_id, user_id))?.parts else []
}

pub fn State.remove_player(edit self, play_id: Str, user_id: Str) {
  @company.remove((play_id, user_id))
}
