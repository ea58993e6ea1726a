// What a director sees of her company's progress.
import server/backend { User }
import ../share/script { Speech }
import ./access
import ./access { Director }
import ./account
import ./progress
import ./progress { Standing }
import ./state { Membership, Place, Scene, State }

// One student's work on one speech.
pub data Effort {
  key student_id: Text,
  name: Text,
  standing: Standing,
  misses: Int = 0,
  last_attempt: Moment? = none,
}

// It has an effort for each student who is cast in the speech's part.
pub data SpeechReport {
  key id: Text,
  part: Text,
  opening: Text,
  efforts: List<Effort>,
  status: Status,
}

// `reset` means that someone has yet to come back to the speech since it changed.
pub type Status = learned | learning | reset | unstarted | uncast

pub data SceneReport { key id: Text, title: Text, speeches: List<SpeechReport>, is_ready: Bool }

export query of_play(user: User, db: State, play_id: Text) -> List<SceneReport> {
  report_play(db, access.director(db, user, play_id))
}

export query of_scene(user: User, db: State, play_id: Text, scene_id: Text) -> SceneReport {
  director = access.director(db, user, play_id)
  report_scene(db, director, scene_id, director.member.scene(db, scene_id))
}

pub fn report_play(db: State, director: Director) -> List<SceneReport> {
  director.member.scenes(db).map((id, scene) => report_scene(db, director, id, scene))
}

fn report_scene(db: State, director: Director, scene_id: Str, scene: Scene) -> SceneReport {
  company = director.member.company(db)
  speeches = scene.speeches.map(speech => {
    efforts =
      players_of(company, speech.content.part).map(id => effort(db, director, scene_id, speech, id))
    SpeechReport {
      id: speech.id,
      part: speech.content.part,
      opening: speech.opening(),
      status: status_of(efforts),
      efforts,
    }
  })

  SceneReport { id: scene_id, title: scene.title, is_ready: is_ready(speeches), speeches }
}

fn players_of(company: Map<Text, Membership>, part: Str) -> List<Text> {
  company.keys().filter(id => company[id].parts.has(part))
}

fn effort(db: State, director: Director, scene_id: Str, speech: Speech, student_id: Str) -> Effort {
  place = Place { play_id: director.member.play_id, scene_id, speech_id: speech.id }
  saved = director.member.progress(db, place, student_id)
  standing = progress.standing(saved, speech.revision)
  Effort {
    student_id,
    name: account.name_of(db, student_id),
    standing,
    misses: if standing is :reset { 0 } else { saved?.misses else 0 },
    last_attempt: if saved is some(it) { it.last_attempt } else { none },
  }
}

fn status_of(efforts: [Effort]) -> Status {
  claim (result is :learned)
    == (efforts.size > 0 and every it in efforts { it.standing is :learned })

  if efforts.is_empty() { return :uncast }
  if efforts.all(it => it.standing is :learned) { return :learned }
  if efforts.any(it => it.standing is :reset) { return :reset }
  if efforts.all(it => it.standing is :unstarted) { :unstarted } else { :learning }
}

fn is_ready(speeches: [SpeechReport]) -> Bool {
  // A director never calls a ready scene to find that a speech has nobody to say it, or that
  // someone who might say it doesn't know it.
  claim result
    == (speeches.size > 0 and every speech in speeches {
      speech.efforts.size > 0 and every it in speech.efforts { it.standing is :learned }
    })

  not speeches.is_empty() and speeches.all(speech => status_of(speech.efforts) is :learned)
}
