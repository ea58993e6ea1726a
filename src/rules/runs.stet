// How a student's runs of a scene may change.
part of state

fn check_runs(before: State, after: State, edit tx: saved_state.Tx) {
  runs_are_fair = after.run_throughs.all_changes(before.run_throughs, (key, _, row) => {
    (_, _, student_id) = key
    written = row else return true
    student_id == tx.user_id and written.owner == student_id and is_fair_step(before, after, key)
  })

  kept_order = tx.keeps_rule(
    "a run takes one answer to each of its own student's speeches, in order, as they now stand",
    runs_are_fair,
  )
  proved require kept_order

  runs_are_kept = after.run_throughs.all_changes(before.run_throughs, (key, _, row) => {
    row is not none or not after.has_place_for(key)
  })

  kept_runs = tx.keeps_rule(
    "a result is only deleted with its scene, or when its student leaves",
    runs_are_kept,
  )
  proved require kept_runs
}

// Whether his open run asked for this speech, and the change moves it on with this answer.
fn is_answered(before: State, after: State, key: ProgressKey, is_right: Bool) -> Bool {
  (_, _, speech_id, _) = key
  run_key = run_key_of(key)
  earlier = before.runs_at(run_key)
  earlier.open is some(run)
    and run.next_id() == speech_id
    and before.has_speeches_of(run_key, run)
    and after.runs_at(run_key) == earlier.after_answer(is_right)
}

// A run is begun, abandoned, or moved on by one answer. Nothing else makes or changes a result.
fn is_fair_step(before: State, after: State, key: RunKey) -> Bool {
  (earlier, later) = (before.runs_at(key), after.runs_at(key))
  if later.has_results_of(earlier) {
    begun = later.open else return true
    if begun.answers.is_empty() { return before.has_speeches_of(key, begun) }
  }

  asked = progress_key_of(key, (earlier.open else return false).next_id())
  is_answered(before, after, asked, false)
    or (is_answered(before, after, asked, true)
      and after.progress.get(asked) is some(row)
      and is_recital(before, asked, unseal(row)))
}

fn State.has_speeches_of(self, key: RunKey, run: Run) -> Bool {
  claim result == @is_up_to_date(key, run)

  (play_id, scene_id, student_id) = key
  parts = @parts_of(student_id, play_id)
  @scenes.read((play_id, scene_id), scene => run.is_up_to_date(scene.speeches, parts)) else false
}

fn State.runs_at(self, key: RunKey) -> Runs {
  claim result == @saved_runs(key)

  row = @run_throughs.get(key) else return Runs {}
  unseal(row)
}
