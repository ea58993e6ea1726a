// Who may see and do what. Queries and mutations get their rows from these functions, and don't
// test the user themselves.
import calls
import server/backend { User }
import server/private_rows
import ../share/script { Speech }
import ./progress { Progress }
import ./runs { Runs }
import ./state { Membership, Place, Play, Scene, State }

// A caller who is in a play's company. Only this module can make one, so nothing can skip the
// check.
pub check Member {
  pub readonly play_id: Text,
  pub readonly user_id: Text,
  pub readonly is_director: Bool,
}

// The same for a caller who directs the play.
pub check Director { pub readonly member: Member } where member.is_director

// A stranger can't tell a play that exists from one that doesn't.
pub fn member(db: State, user: User, play_id: Str) -> Member {
  claim succeeds == db.company.has((play_id, user.id))
  claim if succeeds {
    result.play_id == play_id
      and result.user_id == user.id
      and result.is_director == db.directs(user.id, play_id)
  }

  if not db.company.has((play_id, user.id)) {
    fail calls.not_found("That play has been deleted, or you aren't in its company.")
  }

  Member { play_id, user_id: user.id, is_director: db.directs(user.id, play_id) }
}

pub fn director(db: State, user: User, play_id: Str) -> Director {
  claim succeeds == (db.company.has((play_id, user.id)) and db.directs(user.id, play_id))
  claim if succeeds {
    db.directs(user.id, play_id) and result.member.play_id == play_id
  }

  caller = member(db, user, play_id)
  if not caller.is_director {
    fail calls.forbidden("Only the play's director can do that.")
  }

  Director { member: caller }
}

// The user's place in each of their plays, newest first.
pub fn memberships(db: State, user: User) -> List<Member> {
  keys = db.company.all_with_key(it => it.user, user.id).keys()
  keys.reversed().map(((play_id, _)) => member(db, user, play_id))
}

// A director can remove anyone else from her company, and anyone else can remove himself.
pub fn check_may_remove(db: State, user: User, play_id: Str, leaver_id: Str) {
  if leaver_id != user.id { _ = director(db, user, play_id) }
  if member(db, user, play_id).is_director and leaver_id == user.id {
    fail calls.forbidden("A director can't leave the play, but can delete it.")
  }
}

// ## What the whole company may see

pub fn Member.title(self, db: State) -> Text { @play(db).title }
pub fn Member.director_id(self, db: State) -> Text { @play(db).director_id }

// By user id.
pub fn Member.company(self, db: State) -> Map<Text, Membership> {
  claim every id: Text { result.get(id) == db.company.row((@play_id, id)) }

  var company = Map<Text, Membership>()
  keys = db.company.keys_in(:under(@play_id))
  for done, key in keys {
    invariant every id, membership in company { db.company.row((@play_id, id)) == membership }
    invariant every i in 0..done { company.has(keys[i].1) }

    if db.company.get(key) is some(membership) { company[key.1] = membership }
  }

  company
}

// By id, in their running order.
pub fn Member.scenes(self, db: State) -> Map<Text, Scene> {
  claim if succeeds {
    every id, scene in result { db.scenes.row((@play_id, id)) == scene }
  }

  Map.of(@play(db).scene_ids, id => (id, @scene(db, id)))
}

pub fn Member.scene(self, db: State, scene_id: Str) -> Scene {
  claim succeeds == db.scenes.has((@play_id, scene_id))
  claim if succeeds { db.scenes.row((@play_id, scene_id)) == result }

  db.scenes.get((@play_id, scene_id)) else fail calls.not_found("That scene has been cut.")
}

// This copies no scene, so a change can afford it.
pub fn Member.is_in_script(self, db: State, part: Str) -> Bool {
  @play(db).scene_ids.any(id => {
    db.scenes.read((@play_id, id), scene => scene.speeches.any(it => it.content.part == part))
      else panic("a play lists only its scenes")
  })
}

pub fn position_of(speeches: [Speech], speech_id: Str) -> Size {
  speeches.find_where(speech => speech.id == speech_id)
    else fail calls.not_found("That speech has been cut.")
}

fn Member.play(self, db: State) -> Play {
  db.plays.get(@play_id) else panic("a company is deleted with its play")
}

// ## What only the director may see

// This has the code to join.
pub fn Director.play(self, db: State) -> Play { @member.play(db) }

// ## Practice

// The only way to show anyone a student's progress.
pub fn Member.progress(self, db: State, place: Place, student_id: Str) -> Progress? {
  claim if result is not none {
    place.play_id == @play_id and (student_id == @user_id or @is_director)
  }

  claim if place.play_id == @play_id and (student_id == @user_id or @is_director) {
    result == db.saved_progress(place.key_for(student_id))
  }

  if place.play_id != @play_id or (student_id != @user_id and not @is_director) { return none }
  row = try db.progress_row(place.key_for(student_id))
  copy (row.read(private_rows.read_as(student_id)) else panic("a student owns his rows"))
}

// The only way to show anyone a student's runs. To anyone else, he has none.
pub fn Member.runs(self, db: State, scene_id: Str, student_id: Str) -> Runs {
  claim result
    == if student_id == @user_id or @is_director {
      db.saved_runs((@play_id, Text(scene_id), Text(student_id)))
    } else {
      Runs {}
    }

  if student_id != @user_id and not @is_director { return Runs {} }
  row = db.runs_row((@play_id, Text(scene_id), Text(student_id))) else return Runs {}
  copy (row.read(private_rows.read_as(student_id)) else panic("a student owns his rows"))
}

// A speech in a part that the caller is cast in.
pub check OwnSpeech {
  pub readonly member: Member,
  pub readonly place: Place,
  pub readonly scene: Scene,
  pub readonly position: Int,
}

pub spec fn may_practice(db: State, user_id: Str, place: Place) -> Bool {
  db.speech_at(place.key_for(user_id)) is some(speech)
    and db.is_cast(user_id, place.play_id, speech.content.part)
}

pub fn own_speech(db: State, user: User, place: Place) -> OwnSpeech {
  claim succeeds == may_practice(db, user.id, place)
  claim if succeeds {
    result.member.user_id == user.id and result.place == place and result.is_in(db)
  }

  caller = member(db, user, place.play_id)
  scene = caller.scene(db, place.scene_id)
  position = position_of(scene.speeches, place.speech_id)
  part = scene.speeches[position].content.part
  if not db.parts_of(user.id, place.play_id).has(part) {
    fail calls.forbidden("You aren't cast as {part}.")
  }

  OwnSpeech { member: caller, place, scene, position }
}

pub spec fn OwnSpeech.is_in(self, db: State) -> Bool {
  @member.play_id == @place.play_id
    and db.scenes.row((@place.play_id, @place.scene_id)) == @scene
    and @scene.speeches.find_where(speech => speech.id == @place.speech_id) == @position
}

pub fn OwnSpeech.speech(self) -> Speech { @scene.speeches[@position] }
