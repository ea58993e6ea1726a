// A student running a scene. The server keeps his place, and sends him one cue at a time.
import calls
import server/backend { Tx, User }
import ../share/script
import ../share/script { Speech }
import ../share/words
import ./access
import ./access { Member }
import ./briefing { Briefing }
import ./lines { SceneLines }
import ./marking
import ./marking { Mark }
import ./progress
import ./rehearsal
import ./rehearsal { Attempt }
import ./runs
import ./runs { Run, Runs, Version }
import ./state {
  Place, ProgressKey, RunKey, Scene, State, company_key_of, progress_key_of, scene_key_of,
}

// Which speech of which run is on the student's screen. The first is at position 0.
pub data Turn { run_id: Text, position: Int }

// All that he's given to say a speech by.
pub data CueCard { turn: Turn, total: Int, briefing: Briefing }

// It has one or the other, since a list of his cues could give away the speech that he's asked for.
pub data RunScreen { scene_title: Text, card: CueCard? = none, stopped: SceneLines? = none }

export query screen(user: User, db: State, play_id: Text, scene_id: Text) -> RunScreen {
  spec key = (play_id, scene_id, user.id)
  claim succeeds == (db.company.has((play_id, user.id)) and db.scenes.has((play_id, scene_id)))
  claim if succeeds {
    (result.card is not none)
      == (db.saved_runs(key).open is some(run) and db.is_up_to_date(key, run))
  }

  // While he's asked for a speech, he's sent nothing of the script but its cue, part and direction.
  claim if succeeds and result.card is some(card) {
    result.stopped is none
      and db.saved_runs(key).open is some(run)
      and db.scenes.row((play_id, scene_id)) is some(saved)
      and result.scene_title == saved.title
      and is_card_for(card, run, saved.speeches)
  }

  member = access.member(db, user, play_id)
  scene = member.scene(db, scene_id)
  if member.runs(db, scene_id, user.id).open is some(run)
      and run.is_up_to_date(scene.speeches, db.parts_of(user.id, play_id)) {
    return RunScreen { scene_title: scene.title, card: next_card(run, scene.speeches) }
  }

  RunScreen { scene_title: scene.title, stopped: SceneLines(db, member, scene_id, scene) }
}

spec fn is_card_for(card: CueCard, run: Run, speeches: [Speech]) -> Bool {
  told = card.briefing
  card.turn == Turn { run_id: run.id, position: run.answers.size }
    and card.total == run.speeches.size
    and any at, speech in speeches {
      speech.id == run.speeches[card.turn.position].speech_id
        and (told.part, told.direction) == (speech.content.part, speech.content.direction)
        and told.cue == script.cue(speeches, at)
        and told.cue_part == if at == 0 { none } else { some(speeches[at - 1].content.part) }
    }
}

fn next_card(run: Run, speeches: [Speech]) -> CueCard {
  CueCard {
    turn: Turn { run_id: run.id, position: run.answers.size },
    total: run.speeches.size,
    briefing: Briefing(speeches, access.position_of(speeches, run.next_id())),
  }
}

// This abandons any run of the scene that he has open. With no `speech_id`, he begins at his first.
export mutation start(
  user: User,
  edit db: State,
  edit tx: Tx,
  play_id: Text,
  scene_id: Text,
  speech_id: Text? = none,
) {
  spec key = (play_id, scene_id, user.id)
  claim succeeds == may_start(old db, key, speech_id)
  claim if fails { identical(db, old db) }
  claim if succeeds {
    db.saved_runs(key).open is some(run)
      and run.answers.is_empty()
      and run.began == tx.now
      and db.is_up_to_date(key, run)
      and begins_at(db, key, speech_id, run)
      and db.saved_runs(key).has_results_of((old db).saved_runs(key))
  }

  claim every other: ProgressKey { db.saved_progress(other) == (old db).saved_progress(other) }

  member = access.member(db, user, play_id)
  scene = member.scene(db, scene_id)
  at = match speech_id {
    some(id) => access.own_speech(db, user, Place { play_id, scene_id, speech_id: id }).position
    none => 0
  }

  check_may_run(db, member, scene_id, scene.speeches[at..])
  open = Run(tx.new_id(), tx.now, scene.speeches, db.parts_of(user.id, play_id), at)
  db.save_runs((play_id, scene_id, user.id), Runs { ..member.runs(db, scene_id, user.id), open })
}

spec fn may_start(db: State, key: RunKey, speech_id: Text?) -> Bool {
  (play_id, scene_id, user_id) = key
  scene = db.scenes.row((play_id, scene_id)) else return false
  id = speech_id else return may_run(db, key, scene.speeches)
  scene.speeches.find_where(speech => speech.id == id) is some(at)
    and db.is_cast(user_id, play_id, scene.speeches[at].content.part)
    and may_run(db, key, scene.speeches[at..])
}

// The run has the chosen speech and his later ones. It's from part way unless that's all of his.
spec fn begins_at(db: State, key: RunKey, speech_id: Text?, run: Run) -> Bool {
  id = speech_id else return not run.is_from_part_way
  parts = db.company.row(company_key_of(key))?.parts else []
  db.scenes.row(scene_key_of(key)) is some(scene)
    and scene.speeches.find_where(speech => speech.id == id) is some(at)
    and run.speeches == runs.versions(scene.speeches[at..], parts)
    and run.speeches[0].speech_id == id
    and run.is_from_part_way == not db.is_whole(key, run)
}

// Some of these speeches are his, and none of those says "Changed".
spec fn may_run(db: State, key: RunKey, speeches: [Speech]) -> Bool {
  (play_id, scene_id, user_id) = key
  (any speech in speeches { db.is_cast(user_id, play_id, speech.content.part) })
    and every speech in speeches {
      if db.is_cast(user_id, play_id, speech.content.part)
          and db.saved_progress((play_id, scene_id, speech.id, user_id)) is some(saved) {
        saved.revision == speech.revision
      }
    }
}

fn check_may_run(db: State, member: Member, scene_id: Text, speeches: [Speech]) {
  claim succeeds == may_run(db, (member.play_id, scene_id, member.user_id), speeches)

  own = runs.versions(speeches, db.parts_of(member.user_id, member.play_id))
  if own.is_empty() { fail calls.forbidden("You have no speech in that scene.") }
  if own.any(it => is_changed(db, member, scene_id, it)) {
    fail calls.invalid("Your director has changed one of your speeches. Practice it first.")
  }
}

fn is_changed(db: State, member: Member, scene_id: Str, speech: Version) -> Bool {
  place = Place { play_id: member.play_id, scene_id, speech_id: speech.speech_id }
  progress.standing(member.progress(db, place, member.user_id), speech.revision) is :reset
}

pub type Outcome = right(List<Mark>) | wrong(List<Mark>) | prompted(speech: Text)

// `typed` is none if he calls "Line!".
export mutation answer(
  user: User,
  edit db: State,
  edit tx: Tx,
  play_id: Text,
  scene_id: Text,
  turn: Turn,
  typed: Attempt?,
) -> Outcome {
  spec run_key = (play_id, scene_id, user.id)
  spec earlier = (old db).saved_runs(run_key)
  claim if succeeds { is_due(old db, run_key, turn) }
  claim if (old db).is_valid() and is_due(old db, run_key, turn) { succeeds }
  claim if fails { identical(db, old db) }
  claim identical(tx, old tx)
  claim if succeeds {
    db.saved_runs(run_key) == earlier.after_answer(result is :right(_))
  }

  claim if succeeds and earlier.open is some(asking) {
    key = (play_id, scene_id, asking.next_id(), user.id)
    db.has_only_saved(old db, key)
      and db.speech_at(key) is some(speech)
      and db.is_cast(user.id, play_id, speech.content.part)
      and is_fair(result, speech.content.text, typed)
      and has_counted(old db, db, key, if result is :right(_) { typed } else { none })
      and db.last_attempt(key) == tx.now
  }

  member = access.member(db, user, play_id)
  speeches = member.scene(db, scene_id).speeches
  his_runs = member.runs(db, scene_id, user.id)
  run = run_awaiting(his_runs, turn)
  if not run.is_up_to_date(speeches, db.parts_of(user.id, play_id)) {
    fail calls.invalid("{run.why_out_of_date(speeches)} That answer doesn't count.")
  }

  place = Place { play_id, scene_id, speech_id: run.next_id() }
  own = access.own_speech(db, user, place)
  text = own.speech().content.text
  var current = rehearsal.progress_or_fresh(db, own)
  is_right = current.record_in_run(text, typed, tx.now)
  spec recorded = current
  db.save_progress(place, user.id, current)
  db.save_runs((play_id, scene_id, user.id), his_runs.after_answer(is_right))

  // These steps save a long search.
  spec answered = place.key_for(user.id)
  prove earlier.open is some(asking) and answered == (play_id, scene_id, asking.next_id(), user.id)
  prove db.saved_progress(answered) == recorded and db.current_progress(answered) == recorded
  prove has_counted(old db, db, answered, if is_right { typed } else { none })

  marks = marking.mark(text, typed else return :prompted(text))
  if is_right { :right(marks) } else { :wrong(marks) }
}

// What `answer` claims is enough to leave his progress with the speeches before his run as it was.
pub proof fn earlier_speeches_are_spared(
  before: State,
  after: State,
  key: RunKey,
  run: Run,
  scene: Scene,
  first: Size,
) {
  require before.is_valid() and before.scenes.row(scene_key_of(key)) == scene
  require before.saved_runs(key).open == run and before.is_up_to_date(key, run)
  require first < scene.speeches.size and scene.speeches[first].id == run.speeches[0].speech_id
  require after.has_only_saved(before, progress_key_of(key, run.next_id()))

  claim every speech in scene.speeches[..first] {
    earlier = progress_key_of(key, speech.id)
    after.saved_progress(earlier) == before.saved_progress(earlier)
  }

  (play_id, _, student_id) = key
  runs.runs_to_end(run, scene.speeches, before.parts_of(student_id, play_id), first)
}

spec fn is_due(db: State, key: RunKey, turn: Turn) -> Bool {
  db.saved_runs(key).open is some(run)
    and turn == Turn { run_id: run.id, position: run.answers.size }
    and db.is_up_to_date(key, run)
}

spec fn is_fair(outcome: Outcome, speech: Str, typed: Text?) -> Bool {
  match outcome {
    :right(marks) =>
      typed is some(said) and words.are_same(speech, said) and marks == marking.mark(speech, said)
    :wrong(marks) => typed is some(said)
      and not words.are_same(speech, said)
      and marks == marking.mark(speech, said)
    :prompted(given) => typed is none and given == speech
  }
}

// `recital` is what he typed if he was right, and none for a miss.
spec fn has_counted(before: State, after: State, key: ProgressKey, recital: Text?) -> Bool {
  earlier = before.current_progress(key)
  later = after.current_progress(key) else return false
  if recital is not none {
    later.recital == recital
      and later.prompt is :off_book
      and not later.is_rusty
      and later.misses == (earlier?.misses else 0)
  } else {
    later.recital == (if earlier is some(it) { it.recital } else { none })
      and later.prompt == (earlier?.prompt else :whole)
      and later.is_rusty == before.has_learned(key)
      and later.misses == (earlier?.misses else 0) + 1
  }
}

// His open run, if it has got to just this turn.
fn run_awaiting(his_runs: Runs, turn: Turn) -> Run {
  if his_runs.open is some(run) and run.id == turn.run_id {
    if turn.position == run.answers.size { return run }
    fail calls.invalid(
      if turn.position < run.answers.size {
        "You've already answered that speech, and a run takes only one answer."
      } else {
        "Your run hasn't got to that speech yet."
      }
    )
  }

  fail calls.invalid("That run has been finished or abandoned, so that answer doesn't count.")
}
