// Who may save a student's progress, how a speech is learned, and what may take that away.
part of state

fn check_practice(before: State, after: State, edit tx: saved_state.Tx) {
  only_own_practice = after.progress.all_changes(before.progress, (key, _, row) => {
    (_, _, _, student_id) = key
    written = row else return true
    student_id == tx.user_id and is_own_practice(before, key, written)
  })

  kept_practice =
    tx.keeps_rule("a student practices only his own part, as it's now worded", only_own_practice)
  proved require kept_practice
}

fn is_own_practice(db: State, key: ProgressKey, row: Private<Progress>) -> Bool {
  (play_id, _, _, student_id) = key
  speech = db.find_speech(key) else return false
  row.owner == student_id
    and db.parts_of(student_id, play_id).has(speech.content.part)
    and unseal(row).revision == speech.revision
}

fn check_learning(before: State, after: State, edit tx: saved_state.Tx) {
  learning_is_earned = after.progress.all_changes(before.progress, (key, old_row, new_row) => {
    written = new_row else return true
    is_earned(before, key, old_row, written)
      or (is_answered(before, after, key, true) and is_recital(before, key, unseal(written)))
  })

  kept_learning = tx.keeps_rule(
    "a speech is learned by typing it right with no prompt, and then stays learned",
    learning_is_earned,
  )
  proved require kept_learning
}

fn is_earned(
  db: State,
  key: ProgressKey,
  old_row: Private<Progress>?,
  new_row: Private<Progress>,
) -> Bool {
  later = unseal(new_row)
  earlier = unseal(old_row else return not later.is_learned())
  if earlier.revision != later.revision { return not later.is_learned() }
  if later.recital == earlier.recital { return true }

  earlier.prompt is :off_book and is_recital(db, key, later)
}

fn is_recital(db: State, key: ProgressKey, saved: Progress) -> Bool {
  saved.recital is some(typed)
    and db.find_speech(key) is some(speech)
    and words.are_same(speech.content.text, typed)
}

fn check_progress_is_kept(before: State, after: State, edit tx: saved_state.Tx) {
  progress_is_kept = after.progress.all_changes(before.progress, (key, _, row) => {
    (play_id, _, _, student_id) = key
    row is not none
      or after.find_speech(key) is none
      or not after.company.has((play_id, student_id))
  })

  kept_progress = tx.keeps_rule(
    "progress is only deleted with its speech, or when its student leaves",
    progress_is_kept,
  )
  proved require kept_progress

  time_is_kept = after.progress.all_changes(before.progress, (_, old_row, new_row) => {
    (some(earlier), some(later)) = (old_row, new_row) else return true
    time = unseal(later).last_attempt
    time == unseal(earlier).last_attempt or time == tx.now
  })

  kept_time = tx.keeps_rule(
    "the time of a student's last attempt is kept, unless it becomes the present",
    time_is_kept,
  )
  proved require kept_time
}

// ## What counts as learned, whichever rows have changed

// No edit, recasting or reset makes a speech count as learned. Only its student does, by typing it.
spec fn nothing_is_learned_unfairly(before: State, after: State, user_id: Str) -> Bool {
  every key: ProgressKey {
    (_, _, _, student_id) = key
    if after.has_learned(key) {
      is_not_reset(before, after, key)
        and (before.has_learned(key) or (student_id == user_id and has_recited(before, after, key)))
    }
  }
}

spec fn nothing_is_lost_unfairly(before: State, after: State) -> Bool {
  every key: ProgressKey {
    (play_id, _, _, student_id) = key
    if before.has_learned(key) and is_not_reset(before, after, key) {
      after.has_learned(key) or not after.company.has((play_id, student_id))
    }
  }
}

spec fn is_not_reset(before: State, after: State, key: ProgressKey) -> Bool {
  before.speech_at(key) is some(earlier)
    and after.speech_at(key) is some(later)
    and later.revision == earlier.revision
}

spec fn has_recited(before: State, after: State, key: ProgressKey) -> Bool {
  (before.current_progress(key)?.prompt is some(:off_book) or is_answered(before, after, key, true))
    and after.current_progress(key)?.recital is some(typed)
    and after.speech_at(key) is some(speech)
    and words.are_same(speech.content.text, typed)
}
