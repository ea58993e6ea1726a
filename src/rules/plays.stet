// Who may change a name, a play or its company.
part of state

fn check_names(before: State, after: State, edit tx: saved_state.Tx) {
  only_own_name = after.names.all_changes(before.names, (user_id, _, _) => user_id == tx.user_id)
  tx.guard_rule(
    "only staff can set someone else's name",
    only_own_name or tx.role >= Role.staff.rank(),
  )
}

fn check_plays(before: State, after: State, edit tx: saved_state.Tx) {
  only_own_plays = after.plays.all_old_rows(before.plays, play => play.director_id == tx.user_id)
    and after.plays.all_new_values(before.plays, play => play.director_id, id => id == tx.user_id)
  kept_plays = tx.keeps_rule("only its director can change a play", only_own_plays)
  proved require kept_plays

  has_few_plays = after.plays.all_new_values(
    before.plays,
    play => play.director_id,
    id => after.count_directed(id) <= max_plays_directed,
  )

  kept_count = tx.keeps_rule("a new play leaves its director within her limit", has_few_plays)
  proved require kept_count

  // Anyone else can only join with no parts, or leave.
  only_director_casts = after.company.all_changes(
    before.company,
    ((play_id, user_id), _, membership) => {
      before.directs(tx.user_id, play_id)
        or (user_id == tx.user_id and (membership?.parts.is_empty() else true))
    },
  )
  kept_casting = tx.keeps_rule("only the director casts a play", only_director_casts)
  proved require kept_casting
}
