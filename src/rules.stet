// The rules run after every change, whichever mutation made it. If one is broken, nothing is saved.
// A `proved require` also has `stet prove` show that no mutation can break that rule.
part of state

pub State is saved_state.Stored {
  keeps_members = true
  keeps_jobs = true
  staff_role = Role.staff.rank()  // The lowest rank for an export that takes `Staff`.

  fn rules(before: State, after: State, edit tx: saved_state.Tx) {
    State { names, plays, company, scenes, progress, run_throughs } = after

    only_own_name = names.all_changes(before.names, (user_id, _, _) => user_id == tx.user_id)
    tx.guard_rule(
      "only staff can set someone else's name",
      only_own_name or tx.role >= Role.staff.rank(),
    )

    only_own_plays = plays.all_old_rows(before.plays, play => play.director_id == tx.user_id)
      and plays.all_new_values(before.plays, play => play.director_id, id => id == tx.user_id)
    kept_plays = tx.keeps_rule("only its director can change a play", only_own_plays)
    proved require kept_plays

    has_few_plays = plays.all_new_values(
      before.plays,
      play => play.director_id,
      id => after.count_directed(id) <= max_plays_directed,
    )

    kept_count = tx.keeps_rule("a new play leaves its director within her limit", has_few_plays)
    proved require kept_count

    // Anyone else can only join with no parts, or leave.
    only_director_casts = company.all_changes(
      before.company,
      ((play_id, user_id), _, membership) => {
        before.directs(tx.user_id, play_id)
          or (user_id == tx.user_id and (membership?.parts.is_empty() else true))
      },
    )
    kept_casting = tx.keeps_rule("only the director casts a play", only_director_casts)
    proved require kept_casting

    only_director_edits =
      scenes.all_changes(before.scenes, ((play_id, _), _, _) => before.directs(tx.user_id, play_id))
    kept_script = tx.keeps_rule("only the director changes the script", only_director_edits)
    proved require kept_script

    growth_fits = scenes.all_changes(before.scenes, ((play_id, _), old_scene, new_scene) => {
      (new_scene?.length() else 0) <= (old_scene?.length() else 0)
        or after.play_length(play_id) <= max_play_length
    })

    kept_length =
      tx.keeps_rule("a scene grows only if its play is then within its limit", growth_fits)
    proved require kept_length

    resets_are_exact = scenes.all_changes(before.scenes, (_, old_scene, new_scene) => {
      (some(earlier), some(later)) = (old_scene, new_scene) else return true
      later.speeches == earlier.speeches
        or script.has_due_revisions(earlier.speeches, later.speeches)
    })

    kept_resets = tx.keeps_rule(
      "an edit resets just the speeches whose words or cues it changes",
      resets_are_exact,
    )
    proved require kept_resets

    only_own_practice = progress.all_changes(before.progress, (key, _, row) => {
      written = row else return true
      key.3 == tx.user_id and is_own_practice(before, key, written)
    })

    kept_practice =
      tx.keeps_rule("a student practices only his own part, as it's now worded", only_own_practice)
    proved require kept_practice

    learning_is_earned = progress.all_changes(before.progress, (key, old_row, new_row) => {
      written = new_row else return true
      is_earned(before, key, old_row, written)
        or (is_answered(before, after, key, true) and is_recital(before, key, unseal(written)))
    })

    kept_learning = tx.keeps_rule(
      "a speech is learned by typing it right with no prompt, and then stays learned",
      learning_is_earned,
    )
    proved require kept_learning

    progress_is_kept = progress.all_changes(before.progress, (key, _, row) => {
      row is not none or after.find_speech(key) is none or not company.has((key.0, key.3))
    })

    kept_progress = tx.keeps_rule(
      "progress is only deleted with its speech, or when its student leaves",
      progress_is_kept,
    )
    proved require kept_progress

    time_is_kept = progress.all_changes(before.progress, (_, old_row, new_row) => {
      (some(earlier), some(later)) = (old_row, new_row) else return true
      time = unseal(later).last_attempt
      time == unseal(earlier).last_attempt or time == tx.now
    })

    kept_time = tx.keeps_rule(
      "the time of a student's last attempt is kept, unless it becomes the present",
      time_is_kept,
    )
    proved require kept_time

    runs_are_fair = run_throughs.all_changes(before.run_throughs, (key, _, row) => {
      written = row else return true
      key.2 == tx.user_id and written.owner == key.2 and is_fair_step(before, after, key)
    })

    kept_order = tx.keeps_rule(
      "a run takes one answer to each of its own student's speeches, in order, as they now stand",
      runs_are_fair,
    )
    proved require kept_order

    runs_are_kept = run_throughs.all_changes(before.run_throughs, (key, _, row) => {
      row is not none or not scenes.has((key.0, key.1)) or not company.has((key.0, key.2))
    })

    kept_runs = tx.keeps_rule(
      "a result is only deleted with its scene, or when its student leaves",
      runs_are_kept,
    )
    proved require kept_runs

    // The rules above are about the rows that change. These are about what then counts as learned.
    if not tx.skips_proof {
      proved require if before.is_valid() { nothing_is_learned_unfairly(before, after, tx.user_id) }
      proved require if before.is_valid() { nothing_is_lost_unfairly(before, after) }
    }
  }

  fn invariants(before: State, after: State, edit checks: saved_state.Checks) {
    State { plays, company, scenes, progress, run_throughs, .. } = after
    nothing_is_left = plays.all_changes(before.plays, (id, _, play) => {
      play is not none
        or (company.count_under(id) == 0
          and scenes.count_under(id) == 0
          and progress.count_under(id) == 0
          and run_throughs.count_under(id) == 0)
    })

    kept_tidy = checks.keeps_rule("a deleted play leaves nothing behind", nothing_is_left)
    proved require kept_tidy

    ids_differ = scenes.all_new_values(
      before.scenes,
      scene => scene.speeches,
      speeches => script.has_distinct_ids(speeches),
    )

    kept_ids = checks.keeps_rule("no two speeches in a scene have the same id", ids_differ)
    proved require kept_ids

    // A new release starts by testing all the rows, and the proof shows that they then stay valid.
    checks.guard_rule(
      "the saved rows are valid",
      before.scenes.size() > 0 or after.has_valid_rows(),
    )
    proved require if before.is_valid() and checks.have_passed() { after.is_valid() }

    runs_have_place = run_throughs.all_changes(
      before.run_throughs,
      (key, _, row) => row is none or after.has_place_for(key),
    )
    checks.guard_rule("a run is of a scene in the play, by someone in its company", runs_have_place)
    proved require if before.has_no_stray_runs() and checks.have_passed() {
      after.has_no_stray_runs()
    }
  }
}

// No edit, recasting or reset makes a speech count as learned. Only its student does, by typing it.
spec fn nothing_is_learned_unfairly(before: State, after: State, user_id: Str) -> Bool {
  every key: ProgressKey {
    if after.has_learned(key) {
      is_not_reset(before, after, key)
        and (before.has_learned(key) or (key.3 == user_id and has_recited(before, after, key)))
    }
  }
}

spec fn nothing_is_lost_unfairly(before: State, after: State) -> Bool {
  every key: ProgressKey {
    if before.has_learned(key) and is_not_reset(before, after, key) {
      after.has_learned(key) or not after.company.has((key.0, key.3))
    }
  }
}

spec fn is_not_reset(before: State, after: State, key: ProgressKey) -> Bool {
  before.speech_at(key) is some(earlier)
    and after.speech_at(key) is some(later)
    and later.revision == earlier.revision
}

spec fn has_recited(before: State, after: State, key: ProgressKey) -> Bool {
  (before.current_progress(key)?.prompt is some(:off_book) or is_answered(before, after, key, true))
    and after.current_progress(key)?.recital is some(typed)
    and after.speech_at(key) is some(speech)
    and words.are_same(speech.content.text, typed)
}

// Progress that outlived its speech, or was ahead of it, could come to count after a later edit.
pub spec fn State.is_valid(self) -> Bool {
  (every key: (Text, Text) {
    if @scenes.row(key) is some(scene) { scene.speeches.all_distinct(speech => speech.id) }
  })
    and every key: ProgressKey {
      if @progress.row(key) is some(row) {
        @speech_at(key) is some(speech) and unseal(row).revision <= speech.revision
      }
    }
}

// A run that outlived its student's place in the company would count if he joined again.
spec fn State.has_no_stray_runs(self) -> Bool {
  every key: RunKey {
    if @run_throughs.row(key) is not none { @has_place_for(key) }
  }
}

fn State.has_place_for(self, key: RunKey) -> Bool {
  @scenes.has((key.0, key.1)) and @company.has((key.0, key.2))
}

pub proof fn new_state_is_valid() { claim State {}.is_valid() and State {}.has_no_stray_runs() }

fn State.has_valid_rows(self) -> Bool {
  claim if result { @is_valid() }

  for key in @scenes.keys_in(:all) {
    if @scenes.get(key) is some(scene) and not script.has_distinct_ids(scene.speeches) {
      return false
    }
  }

  for key in @progress.keys_in(:all) {
    row = @progress.get(key) else continue
    speech = @find_speech(key) else return false
    if unseal(row).revision > speech.revision { return false }
  }

  true
}

fn is_own_practice(db: State, key: ProgressKey, row: Private<Progress>) -> Bool {
  (play_id, _, _, student_id) = key
  speech = db.find_speech(key) else return false
  row.owner == student_id
    and db.parts_of(student_id, play_id).has(speech.content.part)
    and unseal(row).revision == speech.revision
}

fn is_earned(
  db: State,
  key: ProgressKey,
  old_row: Private<Progress>?,
  new_row: Private<Progress>,
) -> Bool {
  later = unseal(new_row)
  earlier = unseal(old_row else return not later.is_learned())
  if earlier.revision != later.revision { return not later.is_learned() }
  if later.recital == earlier.recital { return true }

  earlier.prompt is :off_book and is_recital(db, key, later)
}

fn is_recital(db: State, key: ProgressKey, saved: Progress) -> Bool {
  saved.recital is some(typed)
    and db.find_speech(key) is some(speech)
    and words.are_same(speech.content.text, typed)
}

// Whether his open run asked for this speech, and the change moves it on with this answer.
fn is_answered(before: State, after: State, key: ProgressKey, is_right: Bool) -> Bool {
  run_key = run_key_of(key)
  earlier = before.runs_at(run_key)
  earlier.open is some(run)
    and run.next_id() == key.2
    and before.has_speeches_of(run_key, run)
    and after.runs_at(run_key) == earlier.after_answer(is_right)
}

// A run is begun, abandoned, or moved on by one answer. Nothing else makes or changes a result.
fn is_fair_step(before: State, after: State, key: RunKey) -> Bool {
  (earlier, later) = (before.runs_at(key), after.runs_at(key))
  if later.has_results_of(earlier) {
    begun = later.open else return true
    if begun.answers.is_empty() { return before.has_speeches_of(key, begun) }
  }

  asked = (key.0, key.1, (earlier.open else return false).next_id(), key.2)
  is_answered(before, after, asked, false)
    or (is_answered(before, after, asked, true)
      and after.progress.get(asked) is some(row)
      and is_recital(before, asked, unseal(row)))
}

fn State.has_speeches_of(self, key: RunKey, run: Run) -> Bool {
  claim result == @is_up_to_date(key, run)

  parts = @parts_of(key.2, key.0)
  @scenes.read((key.0, key.1), scene => run.is_up_to_date(scene.speeches, parts)) else false
}

fn State.runs_at(self, key: RunKey) -> Runs {
  claim result == @saved_runs(key)

  row = @run_throughs.get(key) else return Runs {}
  unseal(row)
}

// The rules may look at anyone's progress and runs, since they show them to nobody.
fn unseal<T: Copy + Owned>(row: Private<T>) -> T {
  row.read(private_rows.read_as(row.owner)) else panic("a row's owner can read it")
}
