// What the server saves. rules.stet has the rules that every change to it has to follow.
part rules, rules/plays, rules/scripts, rules/progress, rules/runs

import server/members
import server/private_rows
import server/private_rows { Private }
import server/saved_state
import server/store
import ../share/script
import ../share/script { Content, Speech }
import ../share/words
import ./progress { Progress }
import ./roles { Role }
import ./runs
import ./runs { Run, Runs }

// A form shows the message that follows each `where`.
pub type UserName = Text
  where not it.is_blank() and it.char_count() <= 100, "Enter a name of up to 100 characters."

pub type Title = Text
  where not it.is_blank() and it.char_count() <= 100, "Enter a title of up to 100 characters."

// `scene_ids` is the running order.
pub data Play { title: Title, director_id: Text, join_code: Text, scene_ids: List<Text> = [] }
pub data PlayIndexes { join_code: store.Index<Text>, director: store.Index<Text> }

pub PlayIndexes is store.Indexes<Text, Play> {
  fn add_keys(edit self, _id: Text, play: Play) {
    @join_code.add_unique(play.join_code)
    @director.add(play.director_id)
  }
}

// These keep one account from filling the server. Rows that are older than them may be over them.
pub const max_plays_directed = 50
pub const max_play_length = 1_000_000

// Someone's place in a play's company. The director has one too, so she can take a part.
pub data Membership { parts: List<Text> = [] }
pub data CompanyIndexes { user: store.Index<Text> }

pub CompanyIndexes is store.Indexes<(Text, Text), Membership> {
  fn add_keys(edit self, key: (Text, Text), _membership: Membership) {
    (_, user_id) = key
    @user.add(user_id)
  }
}

// A cue never crosses scenes, so all that an edit can reset is in this one row.
pub data Scene { title: Title, speeches: List<Speech> = [] }

// In characters.
pub fn Scene.length(self) -> Int {
  @speeches.sum(speech => {
    Content { part, text, direction } = speech.content
    part.char_count() + text.char_count() + direction.char_count()
  })
}

// The store keeps each play's total, so an edit needn't read the other scenes.
pub data SceneIndexes { play: store.Index<Text> }

pub SceneIndexes is store.Indexes<(Text, Text), Scene> {
  fn add_keys(edit self, key: (Text, Text), scene: Scene) {
    (play_id, _) = key
    @play.add_amount(play_id, scene.length())
  }
}

// Where to find a speech.
pub data Place { play_id: Text, scene_id: Text, speech_id: Text }

// The ids of a play, a scene, a speech and a student. Keys are tuples so that the store can find
// all the rows of a play or a scene. Take one apart by name, and not by number.
pub type ProgressKey = (Text, Text, Text, Text)

pub fn Place.key_for(self, student_id: Str) -> ProgressKey {
  (@play_id, @scene_id, @speech_id, Text(student_id))
}

// The ids of a play, a scene and a student.
pub type RunKey = (Text, Text, Text)

pub fn run_key_of(key: ProgressKey) -> RunKey {
  (play_id, scene_id, _, student_id) = key
  (play_id, scene_id, student_id)
}

pub fn progress_key_of(key: RunKey, speech_id: Str) -> ProgressKey {
  (play_id, scene_id, student_id) = key
  (play_id, scene_id, Text(speech_id), student_id)
}

pub fn scene_key_of(key: RunKey) -> (Text, Text) {
  (play_id, scene_id, _) = key
  (play_id, scene_id)
}

pub fn company_key_of(key: RunKey) -> (Text, Text) {
  (play_id, _, student_id) = key
  (play_id, student_id)
}

pub type State {
  // By user id. Show these to others, and not email addresses.
  pub names: store.Table<Text, UserName> = store.Table(),
  pub plays: store.Table<Text, Play, store.InMemory, PlayIndexes> = store.Table(),

  // By play and user.
  pub company: store.Table<(Text, Text), Membership, store.InMemory, CompanyIndexes> =
    store.Table(),

  // By play and scene.
  pub scenes: store.Table<(Text, Text), Scene, store.InMemory, SceneIndexes> = store.Table(),

  // Each row is private to its student. access.stet lets his director read it too. The table isn't
  // public, since a count of its rows would tell who has practiced.
  progress: store.Table<ProgressKey, Private<Progress>> = store.Table(),

  // These are private in the same way.
  run_throughs: store.Table<RunKey, Private<Runs>> = store.Table(),
}

pub State is store.Tables

pub const database = saved_state.Database<State>.new()

// Users sign in with an email address that they've shown is theirs. Their session is in a cookie.
pub const store_options: saved_state.Options = saved_state.Options {
  members: members.Options {
    token_transport: :cookie,
    names: :confirmed_emails,
    top_role: Role.admin.rank(),  // This lets an admin who leaves be removed by another.
  },
}

pub fn State.directs(self, user_id: Str, play_id: Str) -> Bool {
  // The rules and the code both call this, so only this claim would notice a mistake in it.
  claim result == (@plays.row(play_id)?.director_id == user_id)

  @plays.get(play_id) is some(play) and play.director_id == user_id
}

pub fn State.count_directed(self, user_id: Str) -> Int {
  @plays.count_by(it => it.director, user_id)
}

pub fn State.play_length(self, play_id: Str) -> Int { @scenes.sum_by(it => it.play, play_id) }

pub spec fn State.is_cast(self, user_id: Str, play_id: Str, part: Str) -> Bool {
  @company.row((play_id, user_id)) is some(membership) and membership.parts.has(part)
}

pub fn State.parts_of(self, user_id: Str, play_id: Str) -> List<Text> {
  claim result == (@company.row((play_id, user_id))?.parts else [])

  @company.get((play_id, user_id))?.parts else []
}

// The saved speech that a student's progress is about.
pub spec fn State.speech_at(self, key: ProgressKey) -> Speech? {
  (play_id, scene_id, speech_id, _) = key
  speeches = (try @scenes.row((play_id, scene_id))).speeches
  speeches[try speeches.find_where(speech => speech.id == speech_id)]
}

pub spec fn State.saved_progress(self, key: ProgressKey) -> Progress? {
  unseal(try @progress.row(key))
}

// The same, unless the speech has since been reset.
pub spec fn State.current_progress(self, key: ProgressKey) -> Progress? {
  saved = try @saved_progress(key)
  if saved.revision == (try @speech_at(key)).revision { saved } else { none }
}

pub spec fn State.has_learned(self, key: ProgressKey) -> Bool {
  @current_progress(key) is some(saved) and saved.recital is not none
}

pub spec fn State.is_rusty(self, key: ProgressKey) -> Bool {
  @current_progress(key) is some(saved) and saved.is_rusty
}

// When he last tried the speech, in any wording.
pub spec fn State.last_attempt(self, key: ProgressKey) -> Moment? {
  (try @saved_progress(key)).last_attempt
}

pub spec fn State.saved_runs(self, key: RunKey) -> Runs {
  row = @run_throughs.row(key) else return Runs {}
  unseal(row)
}

// Whether a run has all of its student's speeches in the scene, in order, as they now stand.
pub spec fn State.is_whole(self, key: RunKey, run: Run) -> Bool {
  @scenes.row(scene_key_of(key)) is some(scene)
    and run.speeches
      == runs.versions(scene.speeches, @company.row(company_key_of(key))?.parts else [])
}

// The same, except that a run from part way needs only those from its first to the scene's end.
pub spec fn State.is_up_to_date(self, key: RunKey, run: Run) -> Bool {
  if not run.is_from_part_way { return @is_whole(key, run) }
  scene = @scenes.row(scene_key_of(key)) else return false
  own = runs.versions(scene.speeches, @company.row(company_key_of(key))?.parts else [])
  run.speeches.size <= own.size and run.speeches == own[own.size - run.speeches.size..]
}

fn State.find_speech(self, key: ProgressKey) -> Speech? {
  claim result == @speech_at(key)

  (play_id, scene_id, speech_id, _) = key

  // The rules call this for each row of progress, so it mustn't copy the scene, as `get` would.
  try @scenes.read((play_id, scene_id), scene => scene.find_speech(speech_id))
}

fn Scene.find_speech(self, id: Str) -> Speech? {
  @speeches[try @speeches.find_where(speech => speech.id == id)]
}

pub fn State.progress_row(self, key: ProgressKey) -> Private<Progress>? { @progress.get(key) }

pub fn State.save_progress(edit self, place: Place, student_id: Str, take saved: Progress) {
  @progress.put(place.key_for(student_id), Private(student_id, saved))
}

// Whether this is `before` with one student's progress at one speech saved, and no other change
// but to his runs of its scene.
pub spec fn State.has_only_saved(self, before: State, key: ProgressKey) -> Bool {
  (_, _, _, student_id) = key
  identical(self, State { ..before, progress: @progress, run_throughs: @run_throughs })
    and @has_only_run(before, run_key_of(key))
    and @progress.differs_only_at(before.progress, key)
    and @progress.row(key)?.owner == student_id
    and @current_progress(key) is not none
}

// Whether no row of runs has changed but this one, which is then its student's.
pub spec fn State.has_only_run(self, before: State, key: RunKey) -> Bool {
  (_, _, student_id) = key
  @run_throughs.differs_only_at(before.run_throughs, key)
    and (@run_throughs.row(key) == before.run_throughs.row(key)
      or @run_throughs.row(key)?.owner == student_id)
}

// For a play, a scene or a speech that has gone.
pub fn State.remove_progress(edit self, range: store.Range<ProgressKey>) {
  _ = @progress.remove_range(range)
}

pub fn State.runs_row(self, key: RunKey) -> Private<Runs>? { @run_throughs.get(key) }

pub fn State.save_runs(edit self, key: RunKey, take saved: Runs) {
  (_, _, student_id) = key
  @run_throughs.put(key, Private(student_id, saved))
}

// For a play or a scene that has gone.
pub fn State.remove_runs(edit self, range: store.Range<RunKey>) {
  _ = @run_throughs.remove_range(range)
}

pub fn State.remove_player(edit self, play_id: Str, user_id: Str) {
  @company.remove((play_id, user_id))
  for key in @progress.keys_in(:under(play_id)) {
    (_, _, _, student_id) = key
    if student_id == user_id { @progress.remove(key) }
  }

  remove_runs_by(edit @run_throughs, play_id, user_id)
}

fn remove_runs_by(edit rows: store.Table<RunKey, Private<Runs>>, play_id: Str, user_id: Str) {
  claim every key: RunKey {
    (in_play, _, student_id) = key
    rows.row(key)
      == if in_play == play_id and student_id == user_id { none } else { (old rows).row(key) }
  }

  keys = rows.keys_in(:under(play_id))
  for done, key in keys {
    invariant every other: RunKey {
      (_, _, other_id) = other
      rows.row(other)
        == if other_id == user_id and keys[..done].has(other) {
          none
        } else {
          (old rows).row(other)
        }
    }

    (_, _, student_id) = key
    if student_id == user_id { rows.remove(key) }
  }
}
