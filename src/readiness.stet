// What a director sees of her company's progress.
import server/backend { User }
import ../share/script { Speech }
import ./access
import ./access { Director }
import ./account
import ./progress
import ./progress { Standing }
import ./runs { Run, RunResult }
import ./state { Membership, Place, RunKey, Scene, State, scene_key_of }

// One student's work on one speech.
pub data Effort {
  key student_id: Text,
  name: Text,
  standing: Standing,
  misses: Int = 0,
  last_attempt: Moment? = none,
  is_rusty: Bool = false,
}

// It has an effort for each student who is cast in the speech's part.
pub data SpeechReport {
  key id: Text,
  part: Text,
  opening: Text,
  efforts: List<Effort>,
  status: Status,
}

// `reset` means that someone has yet to come back to the speech since it changed.
pub type Status = learned | learning | reset | unstarted | uncast

// Someone who is cast in a scene, and his last finished run of it. That may be from part way, so
// `has_said_all` says whether he has got all his speeches right in one run.
pub data Runner { key student_id: Text, name: Text, result: RunResult?, has_said_all: Bool }

pub data SceneReport {
  key id: Text,
  title: Text,
  speeches: List<SpeechReport>,
  runners: List<Runner>,
  is_ready: Bool,
  is_run_clean: Bool,
}

export query of_play(user: User, db: State, play_id: Text) -> List<SceneReport> {
  claim if succeeds { db.directs(user.id, play_id) }
  claim if succeeds and db.is_valid() {
    every scene in result { scene.is_ready == is_ready_to_play(db, play_id, scene.id) }
  }

  claim if succeeds and db.is_valid() {
    every scene in result { scene.is_run_clean == has_run_clean(db, play_id, scene.id) }
  }

  report_play(db, access.director(db, user, play_id))
}

export query of_scene(user: User, db: State, play_id: Text, scene_id: Text) -> SceneReport {
  claim if succeeds { db.directs(user.id, play_id) }
  claim if succeeds and db.is_valid() { result.is_ready == is_ready_to_play(db, play_id, scene_id) }
  claim if succeeds and db.is_valid() {
    result.is_run_clean == has_run_clean(db, play_id, scene_id)
  }

  director = access.director(db, user, play_id)
  report_scene(db, director, scene_id, director.member.scene(db, scene_id))
}

// A director never calls a ready scene to find that a speech has nobody to say it, or that someone
// who might say it doesn't know it.
spec fn is_ready_to_play(db: State, play_id: Text, scene_id: Text) -> Bool {
  scene = db.scenes.row((play_id, scene_id)) else return false
  scene.speeches.size > 0
    and every speech in scene.speeches { is_known(db, play_id, scene_id, speech) }
}

spec fn is_known(db: State, play_id: Text, scene_id: Text, speech: Speech) -> Bool {
  (any id: Text { db.is_cast(id, play_id, speech.content.part) }) and every id: Text {
    if db.is_cast(id, play_id, speech.content.part) {
      db.has_learned((play_id, scene_id, speech.id, id))
    }
  }
}

spec fn has_run_clean(db: State, play_id: Text, scene_id: Text) -> Bool {
  scene = db.scenes.row((play_id, scene_id)) else return false
  is_ready_to_play(db, play_id, scene_id)
    and have_clean_results(db, play_id, scene_id, scene)
    and every speech in scene.speeches { is_fresh(db, play_id, scene_id, speech) }
}

spec fn have_clean_results(db: State, play_id: Text, scene_id: Text, scene: Scene) -> Bool {
  every id: Text {
    if any speech in scene.speeches { db.is_cast(id, play_id, speech.content.part) } {
      has_clean_result(db, (play_id, scene_id, id))
    }
  }
}

// Nobody who is cast in the speech is rusty in it.
spec fn is_fresh(db: State, play_id: Text, scene_id: Text, speech: Speech) -> Bool {
  every id: Text {
    if db.is_cast(id, play_id, speech.content.part) {
      not db.is_rusty((play_id, scene_id, speech.id, id))
    }
  }
}

spec fn has_clean_result(db: State, key: RunKey) -> Bool {
  saved = db.saved_runs(key)
  saved.latest() is some(run)
    and db.is_up_to_date(key, run)
    and (every is_right in run.answers { is_right })
    and (is_perfect(db, key, run) or saved.last_whole is some(whole) and is_perfect(db, key, whole))
}

spec fn is_perfect(db: State, key: RunKey, run: Run) -> Bool {
  db.is_whole(key, run) and every is_right in run.answers { is_right }
}

// A director never trusts a scene in which someone's run skipped a speech, missed it, or had it in
// an older wording, or in which it took him two runs to get them all right.
pub proof fn clean_means_said(db: State, play_id: Text, scene_id: Text, speech: Speech, id: Text) {
  require has_run_clean(db, play_id, scene_id) and db.is_cast(id, play_id, speech.content.part)
  require db.scenes.row((play_id, scene_id)) is some(scene) and scene.speeches.has(speech)

  claim fullest_run(db, (play_id, scene_id, id)) is some(run) and any at, said in run.speeches {
    said.speech_id == speech.id and said.revision == speech.revision and run.answers[at]
  }
}

// This is one run, whichever speech is asked about.
spec fn fullest_run(db: State, key: RunKey) -> Run? {
  saved = db.saved_runs(key)
  if saved.last_from_part_way is some(run) and db.is_whole(key, run) {
    saved.last_from_part_way
  } else {
    saved.last_whole
  }
}

pub fn report_play(db: State, director: Director) -> List<SceneReport> {
  claim if succeeds and db.is_valid() {
    every scene in result {
      scene.is_ready == is_ready_to_play(db, director.member.play_id, scene.id)
        and scene.is_run_clean == has_run_clean(db, director.member.play_id, scene.id)
    }
  }

  director.member.scenes(db).map((id, scene) => report_scene(db, director, id, scene))
}

fn report_scene(db: State, director: Director, scene_id: Str, scene: Scene) -> SceneReport {
  spec play_id = director.member.play_id
  claim result.id == scene_id
  claim if db.is_valid() and db.scenes.row((play_id, scene_id)) == scene {
    result.is_ready == is_ready_to_play(db, play_id, scene_id)
      and result.is_run_clean == has_run_clean(db, play_id, scene_id)
  }

  company = director.member.company(db)
  speeches = scene.speeches.map(speech => report_speech(db, director, company, scene_id, speech))
  prove if db.is_valid() and db.scenes.row((play_id, scene_id)) == scene {
    every speech in scene.speeches {
      every id: Text { db.speech_at((play_id, scene_id, speech.id, id)) == speech }
    }
  }

  prove if db.is_valid() and db.scenes.row((play_id, scene_id)) == scene {
    every at, speech in scene.speeches {
      are_all_learned(speeches[at].efforts) == is_known(db, play_id, scene_id, speech)
        and speeches[at].efforts.all(it => not it.is_rusty)
          == is_fresh(db, play_id, scene_id, speech)
    }
  }

  runners = runners_in(db, director, company, scene_id, scene)
  SceneReport {
    id: scene_id,
    title: scene.title,
    is_ready: is_ready(speeches),
    is_run_clean: is_run_clean(speeches, runners),
    speeches,
    runners,
  }
}

fn runners_in(
  db: State,
  director: Director,
  company: Map<Text, Membership>,
  scene_id: Str,
  scene: Scene,
) -> List<Runner> {
  spec play_id = director.member.play_id
  proved require every id: Text { company.get(id) == db.company.row((play_id, id)) }
  claim if db.scenes.row((play_id, scene_id)) == scene {
    result.all(it => it.is_clean()) == have_clean_results(db, play_id, scene_id, scene)
  }

  players = company.keys()
    .filter(id => scene.speeches.any(speech => company[id].parts.has(speech.content.part)))
  prove every id: Text {
    players.has(id) == any speech in scene.speeches { db.is_cast(id, play_id, speech.content.part) }
  }

  runners = players.map(id => runner(db, director, scene_id, scene, id))
  prove if db.scenes.row((play_id, scene_id)) == scene {
    every at, id in players {
      runners[at].is_clean() == has_clean_result(db, (play_id, scene_id, id))
    }
  }

  runners
}

fn Runner.is_clean(self) -> Bool {
  @result is some(last) and last.is_up_to_date and last.right == last.total and @has_said_all
}

fn runner(db: State, director: Director, scene_id: Str, scene: Scene, student_id: Str) -> Runner {
  spec key = (director.member.play_id, Text(scene_id), Text(student_id))
  claim if db.scenes.row(scene_key_of(key)) == scene {
    result.is_clean() == has_clean_result(db, key)
  }

  parts = db.parts_of(student_id, director.member.play_id)
  his_runs = director.member.runs(db, scene_id, student_id)
  Runner {
    student_id,
    name: account.name_of(db, student_id),
    result: his_runs.latest().map(run => run.result(scene.speeches, parts)),
    has_said_all: his_runs.has_said_all(scene.speeches, parts),
  }
}

fn report_speech(
  db: State,
  director: Director,
  company: Map<Text, Membership>,
  scene_id: Str,
  speech: Speech,
) -> SpeechReport {
  spec play_id = director.member.play_id
  proved require every id: Text { company.get(id) == db.company.row((play_id, id)) }
  claim if every id: Text { db.speech_at((play_id, scene_id, speech.id, id)) == speech } {
    are_all_learned(result.efforts) == is_known(db, play_id, scene_id, speech)
      and result.efforts.all(it => not it.is_rusty) == is_fresh(db, play_id, scene_id, speech)
  }

  players = players_of(company, speech.content.part)
  efforts = players.map(id => effort(db, director, scene_id, speech, id))
  prove every id: Text {
    players.has(id) == db.is_cast(id, play_id, speech.content.part)
  }

  prove if players.size > 0 { db.is_cast(players[0], play_id, speech.content.part) }

  SpeechReport {
    id: speech.id,
    part: speech.content.part,
    opening: speech.opening(),
    status: status_of(efforts),
    efforts,
  }
}

spec fn are_all_learned(efforts: [Effort]) -> Bool {
  efforts.size > 0 and every it in efforts { it.standing is :learned }
}

fn players_of(company: Map<Text, Membership>, part: Str) -> List<Text> {
  claim every id: Text {
    result.has(id) == (company.get(id) is some(it) and it.parts.has(part))
  }

  company.keys().filter(id => company[id].parts.has(part))
}

fn effort(db: State, director: Director, scene_id: Str, speech: Speech, student_id: Str) -> Effort {
  spec key = (director.member.play_id, Text(scene_id), speech.id, Text(student_id))
  claim if db.speech_at(key) == speech { (result.standing is :learned) == db.has_learned(key) }
  claim if db.speech_at(key) == speech { result.is_rusty == db.is_rusty(key) }
  claim if db.speech_at(key) == speech { result.last_attempt == db.last_attempt(key) }

  place = Place { play_id: director.member.play_id, scene_id, speech_id: speech.id }
  saved = director.member.progress(db, place, student_id)
  standing = progress.standing(saved, speech.revision)
  Effort {
    student_id,
    name: account.name_of(db, student_id),
    standing,
    misses: if standing is :reset { 0 } else { saved?.misses else 0 },
    last_attempt: if saved is some(it) { it.last_attempt } else { none },
    is_rusty: progress.is_rusty(saved, speech.revision),
  }
}

fn status_of(efforts: [Effort]) -> Status {
  claim (result is :learned) == are_all_learned(efforts)

  if efforts.is_empty() { return :uncast }
  if efforts.all(it => it.standing is :learned) { return :learned }
  if efforts.any(it => it.standing is :reset) { return :reset }
  if efforts.all(it => it.standing is :unstarted) { :unstarted } else { :learning }
}

fn is_ready(speeches: [SpeechReport]) -> Bool {
  claim result == (speeches.size > 0 and every it in speeches { are_all_learned(it.efforts) })

  not speeches.is_empty() and speeches.all(speech => status_of(speech.efforts) is :learned)
}

fn is_run_clean(speeches: [SpeechReport], runners: [Runner]) -> Bool {
  is_ready(speeches)
    and runners.all(it => it.is_clean())
    and speeches.all(speech => speech.efforts.all(it => not it.is_rusty))
}
