// The rules run after every change, whichever mutation made it. If one is broken, nothing is saved.
// A `proved require` also has `stet prove` show that no mutation can break that rule.
//
// The files in rules/ have those about how rows may change. This one has the invariants, which are
// true of all the rows.
part of state

pub State is saved_state.Stored {
  keeps_members = true
  keeps_jobs = true
  staff_role = Role.staff.rank()  // The lowest rank for an export that takes `Staff`.

  fn rules(before: State, after: State, edit tx: saved_state.Tx) {
    // A new table won't compile until it's listed here, so that it isn't left with no rules.
    State { names: _, plays: _, company: _, scenes: _, progress: _, run_throughs: _ } = after

    check_names(before, after, edit tx)
    check_plays(before, after, edit tx)
    check_scripts(before, after, edit tx)
    check_practice(before, after, edit tx)
    check_learning(before, after, edit tx)
    check_progress_is_kept(before, after, edit tx)
    check_runs(before, after, edit tx)

    // The rules above are about the rows that change. These are about what then counts as learned.
    if not tx.skips_proof {
      proved require if before.is_valid() { nothing_is_learned_unfairly(before, after, tx.user_id) }
      proved require if before.is_valid() { nothing_is_lost_unfairly(before, after) }
    }
  }

  fn invariants(before: State, after: State, edit checks: saved_state.Checks) {
    State { plays, company, scenes, progress, run_throughs, .. } = after
    nothing_is_left = plays.all_changes(before.plays, (id, _, play) => {
      play is not none
        or (company.count_under(id) == 0
          and scenes.count_under(id) == 0
          and progress.count_under(id) == 0
          and run_throughs.count_under(id) == 0)
    })

    kept_tidy = checks.keeps_rule("a deleted play leaves nothing behind", nothing_is_left)
    proved require kept_tidy

    ids_differ = scenes.all_new_values(
      before.scenes,
      scene => scene.speeches,
      speeches => script.has_distinct_ids(speeches),
    )

    kept_ids = checks.keeps_rule("no two speeches in a scene have the same id", ids_differ)
    proved require kept_ids

    // A new release starts by testing all the rows, and the proof shows that they then stay valid.
    checks.guard_rule(
      "the saved rows are valid",
      before.scenes.size() > 0 or after.has_valid_rows(),
    )
    proved require if before.is_valid() and checks.have_passed() { after.is_valid() }

    runs_have_place = run_throughs.all_changes(
      before.run_throughs,
      (key, _, row) => row is none or after.has_place_for(key),
    )
    checks.guard_rule("a run is of a scene in the play, by someone in its company", runs_have_place)
    proved require if before.has_no_stray_runs() and checks.have_passed() {
      after.has_no_stray_runs()
    }
  }
}

// Progress that outlived its speech, or was ahead of it, could come to count after a later edit.
pub spec fn State.is_valid(self) -> Bool {
  (every key: (Text, Text) {
    if @scenes.row(key) is some(scene) { scene.speeches.all_distinct(speech => speech.id) }
  })
    and every key: ProgressKey {
      if @progress.row(key) is some(row) {
        @speech_at(key) is some(speech) and unseal(row).revision <= speech.revision
      }
    }
}

// A run that outlived its student's place in the company would count if he joined again.
spec fn State.has_no_stray_runs(self) -> Bool {
  every key: RunKey {
    if @run_throughs.row(key) is not none { @has_place_for(key) }
  }
}

fn State.has_place_for(self, key: RunKey) -> Bool {
  @scenes.has(scene_key_of(key)) and @company.has(company_key_of(key))
}

pub proof fn new_state_is_valid() { claim State {}.is_valid() and State {}.has_no_stray_runs() }

fn State.has_valid_rows(self) -> Bool {
  claim if result { @is_valid() }

  for key in @scenes.keys_in(:all) {
    if @scenes.get(key) is some(scene) and not script.has_distinct_ids(scene.speeches) {
      return false
    }
  }

  for key in @progress.keys_in(:all) {
    row = @progress.get(key) else continue
    speech = @find_speech(key) else return false
    if unseal(row).revision > speech.revision { return false }
  }

  true
}

// The rules may look at anyone's progress and runs, since they show them to nobody.
fn unseal<T: Copy + Owned>(row: Private<T>) -> T {
  row.read(private_rows.read_as(row.owner)) else panic("a row's owner can read it")
}
