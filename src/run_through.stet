// A student running a scene. The server keeps his place, and sends him one cue at a time.
import calls
import server/backend { Tx, User }
import ../share/script
import ../share/script { Speech }
import ./access
import ./lines
import ./lines { SceneLines }
import ./marking
import ./marking { Mark }
import ./rehearsal
import ./rehearsal { Attempt }
import ./runs
import ./runs { Run, Runs }
import ./state { Place, State }

// Which speech of which run is on the student's screen. The first is at position 0.
pub data Turn { run_id: Text, position: Int }

// All that he's given to say a speech by.
pub data CueCard {
  turn: Turn,
  total: Int,
  part: Text,
  direction: Text,
  cue: Text,
  cue_part: Text?,  // This is none if the speech opens its scene.
}

// It has one or the other, since a list of his cues could give away the speech that he's asked for.
pub data RunScreen { scene_title: Text, card: CueCard? = none, stopped: SceneLines? = none }

export query screen(user: User, db: State, play_id: Text, scene_id: Text) -> RunScreen {
  member = access.member(db, user, play_id)
  scene = member.scene(db, scene_id)
  if member.runs(db, scene_id, user.id).open is some(run)
      and run.is_up_to_date(scene.speeches, db.parts_of(user.id, play_id)) {
    return RunScreen { scene_title: scene.title, card: next_card(run, scene.speeches) }
  }

  RunScreen { scene_title: scene.title, stopped: SceneLines(db, member, scene_id, scene) }
}

fn next_card(run: Run, speeches: [Speech]) -> CueCard {
  at = access.position_of(speeches, run.next_id())
  CueCard {
    turn: Turn { run_id: run.id, position: run.answers.size },
    total: run.speeches.size,
    part: speeches[at].content.part,
    direction: speeches[at].content.direction,
    cue: script.cue(speeches, at),
    cue_part: speeches.get(at - 1)?.content.part,
  }
}

// This abandons any run of the scene that he has open.
export mutation start(user: User, edit db: State, edit tx: Tx, play_id: Text, scene_id: Text) {
  member = access.member(db, user, play_id)
  scene = member.scene(db, scene_id)
  speeches = runs.versions(scene.speeches, db.parts_of(user.id, play_id))
  if speeches.is_empty() { fail calls.forbidden("You have no speech in that scene.") }
  if lines.in_scene(db, member, scene_id, scene).any(line => line.standing is :reset) {
    fail calls.invalid("Your director has changed one of your speeches. Practice it first.")
  }

  open = Run { id: tx.new_id(), began: tx.now, speeches }
  finished = member.runs(db, scene_id, user.id).finished
  db.save_runs((play_id, scene_id, user.id), Runs { open, finished })
}

pub type Outcome = right(List<Mark>) | wrong(List<Mark>) | prompted(speech: Text)

// `typed` is none if he calls "Line!".
export mutation answer(
  user: User,
  edit db: State,
  edit tx: Tx,
  play_id: Text,
  scene_id: Text,
  turn: Turn,
  typed: Attempt?,
) -> Outcome {
  member = access.member(db, user, play_id)
  speeches = member.scene(db, scene_id).speeches
  his_runs = member.runs(db, scene_id, user.id)
  run = run_awaiting(his_runs, turn)
  if not run.is_up_to_date(speeches, db.parts_of(user.id, play_id)) {
    fail calls.invalid("{run.why_out_of_date(speeches)} That answer doesn't count.")
  }

  place = Place { play_id, scene_id, speech_id: run.next_id() }
  own = access.own_speech(db, user, place)
  text = own.speech().content.text
  var current = rehearsal.current_progress(db, own)
  is_right = current.record_in_run(text, typed, tx.now)
  db.save_progress(place, user.id, current)
  db.save_runs((play_id, scene_id, user.id), his_runs.after_answer(is_right))

  marks = marking.mark(text, typed else return :prompted(text))
  if is_right { :right(marks) } else { :wrong(marks) }
}

// His open run, if it has got to just this turn.
fn run_awaiting(his_runs: Runs, turn: Turn) -> Run {
  if his_runs.open is some(run) and run.id == turn.run_id {
    if turn.position == run.answers.size { return run }
    fail calls.invalid(
      if turn.position < run.answers.size {
        "You've already answered that speech, and a run takes only one answer."
      } else {
        "Your run hasn't got to that speech yet."
      }
    )
  }

  fail calls.invalid("That run has been finished or abandoned, so that answer doesn't count.")
}
