// Who may change a script, how long it may grow, and what an edit resets.
part of state

fn check_scripts(before: State, after: State, edit tx: saved_state.Tx) {
  only_director_edits = after.scenes.all_changes(
    before.scenes,
    ((play_id, _), _, _) => before.directs(tx.user_id, play_id),
  )
  kept_script = tx.keeps_rule("only the director changes the script", only_director_edits)
  proved require kept_script

  growth_fits = after.scenes.all_changes(before.scenes, ((play_id, _), old_scene, new_scene) => {
    (new_scene?.length() else 0) <= (old_scene?.length() else 0)
      or after.play_length(play_id) <= max_play_length
  })

  kept_length =
    tx.keeps_rule("a scene grows only if its play is then within its limit", growth_fits)
  proved require kept_length

  resets_are_exact = after.scenes.all_changes(before.scenes, (_, old_scene, new_scene) => {
    (some(earlier), some(later)) = (old_scene, new_scene) else return true
    later.speeches == earlier.speeches or script.has_due_revisions(earlier.speeches, later.speeches)
  })

  kept_resets = tx.keeps_rule(
    "an edit resets just the speeches whose words or cues it changes",
    resets_are_exact,
  )
  proved require kept_resets
}
