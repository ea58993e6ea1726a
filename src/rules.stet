// The rules run after every change, whichever mutation made it. If one is broken, nothing is saved.
// A `proved require` also has `stet prove` show that no mutation can break that rule.
part of state

pub State is saved_state.Stored {
  keeps_members = true
  keeps_jobs = true
  staff_role = Role.staff.rank()  // The lowest rank for an export that takes `Staff`.

  fn rules(before: State, after: State, edit tx: saved_state.Tx) {
    State { names, plays, company, scenes, progress } = after

    only_own_name = names.all_changes(before.names, (user_id, _, _) => user_id == tx.user_id)
    tx.guard_rule(
      "only staff can set someone else's name",
      only_own_name or tx.role >= Role.staff.rank(),
    )

    only_own_plays = plays.all_old_rows(before.plays, play => play.director_id == tx.user_id)
      and plays.all_new_values(before.plays, play => play.director_id, id => id == tx.user_id)
    kept_plays = tx.keeps_rule("only its director can change a play", only_own_plays)
    proved require kept_plays

    // Anyone else can only join with no parts, or leave.
    only_director_casts = company.all_changes(
      before.company,
      ((play_id, user_id), _, membership) => {
        before.directs(tx.user_id, play_id)
          or (user_id == tx.user_id and (membership?.parts.is_empty() else true))
      },
    )
    kept_casting = tx.keeps_rule("only the director casts a play", only_director_casts)
    proved require kept_casting

    only_director_edits =
      scenes.all_changes(before.scenes, ((play_id, _), _, _) => before.directs(tx.user_id, play_id))
    kept_script = tx.keeps_rule("only the director changes the script", only_director_edits)
    proved require kept_script

    resets_are_exact = scenes.all_changes(before.scenes, (_, old_scene, new_scene) => {
      (some(earlier), some(later)) = (old_scene, new_scene) else return true
      later.speeches == earlier.speeches
        or script.has_due_revisions(earlier.speeches, later.speeches)
    })

    kept_resets = tx.keeps_rule(
      "an edit resets just the speeches whose words or cues it changes",
      resets_are_exact,
    )
    proved require kept_resets

    only_own_practice = progress.all_changes(before.progress, (key, _, row) => {
      written = row else return true
      key.3 == tx.user_id and is_own_practice(before, key, written)
    })

    kept_practice =
      tx.keeps_rule("a student practices only his own part, as it's now worded", only_own_practice)
    proved require kept_practice

    learning_is_earned = progress.all_changes(before.progress, (key, old_row, new_row) => {
      written = new_row else return true
      is_earned(before, key, old_row, written)
    })

    kept_learning = tx.keeps_rule(
      "a speech is learned by typing it right with no prompt, and then stays learned",
      learning_is_earned,
    )
    proved require kept_learning

    progress_is_kept = progress.all_changes(before.progress, (key, _, row) => {
      row is not none or after.find_speech(key) is none or not company.has((key.0, key.3))
    })

    kept_progress = tx.keeps_rule(
      "progress is only deleted with its speech, or when its student leaves",
      progress_is_kept,
    )
    proved require kept_progress
  }

  fn invariants(before: State, after: State, edit checks: saved_state.Checks) {
    State { plays, company, scenes, progress, .. } = after
    nothing_is_left = plays.all_changes(before.plays, (id, _, play) => {
      play is not none
        or (company.count_under(id) == 0
          and scenes.count_under(id) == 0
          and progress.count_under(id) == 0)
    })

    kept_tidy = checks.keeps_rule("a deleted play leaves nothing behind", nothing_is_left)
    proved require kept_tidy

    ids_differ = scenes.all_new_values(
      before.scenes,
      scene => scene.speeches,
      speeches => script.has_distinct_ids(speeches),
    )

    kept_ids = checks.keeps_rule("no two speeches in a scene have the same id", ids_differ)
    proved require kept_ids
  }
}

fn is_own_practice(db: State, key: ProgressKey, row: Private<Progress>) -> Bool {
  (play_id, _, _, student_id) = key
  speech = db.find_speech(key) else return false
  row.owner == student_id
    and db.parts_of(student_id, play_id).has(speech.content.part)
    and unseal(row).revision == speech.revision
}

fn is_earned(
  db: State,
  key: ProgressKey,
  old_row: Private<Progress>?,
  new_row: Private<Progress>,
) -> Bool {
  later = unseal(new_row)
  earlier = unseal(old_row else return not later.is_learned())
  if earlier.revision != later.revision { return not later.is_learned() }
  if later.recital == earlier.recital { return true }

  earlier.prompt is :off_book
    and later.recital is some(typed)
    and db.find_speech(key) is some(speech)
    and words.are_same(speech.content.text, typed)
}

// The rules may look at anyone's progress, since they show it to nobody.
fn unseal(row: Private<Progress>) -> Progress {
  row.read(private_rows.read_as(row.owner)) else panic("a row's owner can read it")
}
