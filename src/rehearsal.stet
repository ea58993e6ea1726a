// A student practicing one speech. The server keeps his prompt and sends only what that shows, so a
// page can't claim that an attempt had less help than it did.
import calls
import server/backend { Tx, User }
import ../share/prompts { Prompt }
import ../share/script
import ../share/words
import ./access
import ./access { OwnSpeech }
import ./briefing { Briefing }
import ./lines
import ./marking
import ./marking { Mark }
import ./progress
import ./progress { Progress, Standing, Wording }
import ./runs { Runs }
import ./state { State, run_key_of }

pub type Place = state.Place

pub type Attempt = Text
  where not it.is_blank() and it.char_count() <= 6_000,
    "Type your speech, in up to 6,000 characters."

// What was on the student's screen while he typed.
pub data Conditions { revision: Int, prompt: Prompt }

pub data Card {
  scene_title: Text,
  briefing: Briefing,
  conditions: Conditions,
  prompt_text: Text,
  is_learned: Bool,
  earlier_wording: Wording?,         // After a reset, this is what he'd been working on.
  own_speeches: List<ListedSpeech>,  // These are all that he has in the scene.
  has_open_run: Bool,                // Practicing here would abandon it.
}

pub data ListedSpeech { key speech_id: Text, standing: Standing }

pub data Verdict { is_right: Bool, marks: List<Mark>, prompt: Prompt, next_prompt: Prompt }

export query card(user: User, db: State, place: Place) -> Card {
  spec key = place.key_for(user.id)
  claim succeeds == access.may_practice(db, user.id, place)
  claim if succeeds {
    conditions_of(db, key) == result.conditions and result.is_learned == db.has_learned(key)
  }

  // He's shown no more of the speech than his prompt allows, unless that's the full text anyway.
  claim if succeeds and db.speech_at(key) is some(saved) {
    result.prompt_text == result.conditions.prompt.show(saved.content.text)
      and (result.earlier_wording is none or result.conditions.prompt is :whole)
  }

  claim if succeeds { is_cue_for(result.briefing.cue, db, place) }
  claim if succeeds {
    result.has_open_run == (db.saved_runs(run_key_of(key)).open is not none)
  }

  own = access.own_speech(db, user, place)
  (speech, current) = (own.speech(), progress_or_fresh(db, own))
  Card {
    scene_title: own.scene.title,
    briefing: Briefing(own.scene.speeches, own.position),
    conditions: Conditions { revision: speech.revision, prompt: current.prompt },
    prompt_text: current.prompt.show(speech.content.text),
    is_learned: current.is_learned(),
    earlier_wording: match own.member.progress(db, place, user.id) {
      some(saved) if saved.revision != speech.revision => saved.wording
      else => none
    },
    own_speeches: list_speeches(db, own),
    has_open_run: own.member.runs(db, place.scene_id, user.id).open is not none,
  }
}

// What an attempt would be made under now. After a reset, he starts again with the full text.
spec fn conditions_of(db: State, key: state.ProgressKey) -> Conditions? {
  revision = (try db.speech_at(key)).revision
  Conditions { revision, prompt: db.current_progress(key)?.prompt else :whole }
}

spec fn is_cue_for(cue: Str, db: State, place: Place) -> Bool {
  db.scenes.row((place.play_id, place.scene_id)) is some(scene)
    and scene.speeches.find_where(speech => speech.id == place.speech_id) is some(at)
    and cue == script.cue(scene.speeches, at)
}

// The cues are left out, since one of them may be the end of the speech that he's being tested on.
fn list_speeches(db: State, own: OwnSpeech) -> List<ListedSpeech> {
  in_scene = lines.in_scene(db, own.member, own.place.scene_id, own.scene)
  in_scene.map(line => ListedSpeech { speech_id: line.speech_id, standing: line.standing })
}

export mutation attempt(
  user: User,
  edit db: State,
  edit tx: Tx,
  place: Place,
  seen: Conditions,
  typed: Attempt,
) -> Verdict {
  spec key = place.key_for(user.id)
  claim succeeds
    == (access.may_practice(old db, user.id, place) and conditions_of(old db, key) == seen)
  claim if succeeds and db.speech_at(key) is some(speech) {
    is_fair(result, speech.content.text, typed, seen.prompt)
  }

  // What's saved agrees with the verdict. The rules' proofs go by these claims.
  claim identical(tx, old tx)
  claim if succeeds {
    db.has_only_saved(old db, key)
      and db.current_progress(key) is some(saved)
      and saved.prompt == result.next_prompt
      and if result.is_right and seen.prompt is :off_book {
        saved.recital == Text(typed)
      } else {
        saved.recital == recital_of(old db, key)
      }
  }

  claim if succeeds {
    is_ordinary_practice(old db, db, key) and db.last_attempt(key) == tx.now
  }

  own = access.own_speech(db, user, place)
  var current = progress_or_fresh(db, own)
  check_conditions(seen, current)

  text = own.speech().content.text
  is_right = current.record(text, typed, tx.now)
  db.save_progress(place, user.id, current)
  abandon_run(edit db, own)
  Verdict {
    is_right,
    marks: marking.mark(text, typed),
    prompt: seen.prompt,
    next_prompt: current.prompt,
  }
}

spec fn is_fair(verdict: Verdict, speech: Str, typed: Str, prompt: Prompt) -> Bool {
  moves_on = verdict.is_right and prompt is not :off_book
  verdict.is_right == words.are_same(speech, typed)
    and verdict.is_right == verdict.marks.all(it => it is :right(_))
    and verdict.marks == marking.mark(speech, typed)
    and verdict.prompt == prompt
    and verdict.next_prompt == if moves_on { prompt.after_success(speech) } else { prompt }
}

spec fn recital_of(db: State, key: state.ProgressKey) -> Text? {
  (try db.current_progress(key)).recital
}

// It abandons his open run, and leaves his result and "Rusty" as they were.
spec fn is_ordinary_practice(before: State, after: State, key: state.ProgressKey) -> Bool {
  after.is_rusty(key) == before.is_rusty(key)
    and after.saved_runs(run_key_of(key))
      == Runs { ..before.saved_runs(run_key_of(key)), open: none }
}

fn check_conditions(seen: Conditions, current: Progress) {
  claim succeeds == (seen.revision == current.revision and seen.prompt == current.prompt)

  if seen.revision != current.revision {
    fail calls.invalid(
      "Your director has just changed this speech or its cue, so that try doesn't count."
    )
  }

  if seen.prompt != current.prompt {
    fail calls.invalid("Your prompt has changed since you began, so that try doesn't count.")
  }
}

// For a student who is stuck, or who knows the speech already. `revision` is the one on his screen.
export mutation choose_prompt(
  user: User,
  edit db: State,
  place: Place,
  revision: Int,
  prompt: Prompt,
) {
  spec key = place.key_for(user.id)
  claim succeeds
    == (access.may_practice(old db, user.id, place)
      and (old db).speech_at(key)?.revision == revision)
  claim if fails { identical(db, old db) }
  claim if succeeds {
    db.has_only_saved(old db, key)
      and db.current_progress(key) is some(saved)
      and saved.prompt == prompt
      and saved.recital == recital_of(old db, key)
  }

  claim if succeeds { is_ordinary_practice(old db, db, key) }
  claim db.last_attempt(key) == (old db).last_attempt(key)

  own = access.own_speech(db, user, place)
  var current = progress_or_fresh(db, own)
  if revision != current.revision {
    fail calls.invalid(
      "Your director has just changed this speech or its cue. Read it, and then choose a prompt."
    )
  }

  current.prompt = prompt
  db.save_progress(place, user.id, current)
  abandon_run(edit db, own)
}

// Otherwise he could practice each speech just before his run asks for it.
fn abandon_run(edit db: State, own: OwnSpeech) {
  (member, scene_id) = (own.member, own.place.scene_id)
  his_runs = member.runs(db, scene_id, member.user_id)
  if his_runs.open is none { return }
  db.save_runs((member.play_id, scene_id, member.user_id), Runs { ..his_runs, open: none })
}

// His progress with the speech as it now stands, or a fresh start if he has none, as after a reset.
// Only the time of his last attempt carries over from an earlier revision.
pub fn progress_or_fresh(db: State, own: OwnSpeech) -> Progress {
  spec key = own.place.key_for(own.member.user_id)
  proved require own.is_in(db)
  claim conditions_of(db, key) == Conditions { revision: result.revision, prompt: result.prompt }
  claim result.last_attempt == db.last_attempt(key)
  claim if db.current_progress(key) is some(saved) {
    result == saved
  } else {
    result.recital is none
      and result.prompt is :whole
      and result.misses == 0
      and not result.is_rusty
  }

  (speech, earlier) = (own.speech(), own.member.progress(db, own.place, own.member.user_id))
  if earlier is some(saved) and saved.revision == speech.revision { return saved }

  wording = Wording { cue: script.cue(own.scene.speeches, own.position), text: speech.content.text }
  last_attempt = if earlier is some(saved) { saved.last_attempt } else { none }
  Progress { revision: speech.revision, wording, last_attempt }
}
