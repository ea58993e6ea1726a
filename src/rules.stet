// The rules run after every change, whichever mutation made it. If one is broken, nothing is saved.
// A `proved require` also has `stet prove` show that no mutation can break that rule.
part of state

pub State is saved_state.Stored {
  keeps_members = true
  keeps_jobs = true
  staff_role = Role.staff.rank()  // The lowest rank for an export that takes `Staff`.

  fn rules(before: State, after: State, edit tx: saved_state.Tx) {
    State { names, plays, company, scenes } = after

    only_own_name = names.all_changes(before.names, (user_id, _, _) => user_id == tx.user_id)
    tx.guard_rule(
      "only staff can set someone else's name",
      only_own_name or tx.role >= Role.staff.rank(),
    )

    only_own_plays = plays.all_old_rows(before.plays, play => play.director_id == tx.user_id)
      and plays.all_new_values(before.plays, play => play.director_id, id => id == tx.user_id)
    kept_plays = tx.keeps_rule("only its director can change a play", only_own_plays)
    proved require kept_plays

    // Anyone else can only join with no parts, or leave.
    only_director_casts = company.all_changes(
      before.company,
      ((play_id, user_id), _, membership) => {
        before.directs(tx.user_id, play_id)
          or (user_id == tx.user_id and (membership?.parts.is_empty() else true))
      },
    )
    kept_casting = tx.keeps_rule("only the director casts a play", only_director_casts)
    proved require kept_casting

    only_director_edits =
      scenes.all_changes(before.scenes, ((play_id, _), _, _) => before.directs(tx.user_id, play_id))
    kept_script = tx.keeps_rule("only the director changes the script", only_director_edits)
    proved require kept_script

    resets_are_exact = scenes.all_changes(before.scenes, (_, old_scene, new_scene) => {
      (some(earlier), some(later)) = (old_scene, new_scene) else return true
      later.speeches == earlier.speeches
        or script.has_due_revisions(earlier.speeches, later.speeches)
    })

    kept_resets = tx.keeps_rule(
      "an edit resets just the speeches whose words or cues it changes",
      resets_are_exact,
    )
    proved require kept_resets
  }
}
