// Starting, listing, renaming and deleting plays.
import calls { Edit, Seen }
import server/backend { After, Tx, User }
import ./access
import ./access { Member }
import ./account
import ./join_codes
import ./lines
import ./readiness
import ./state { Membership, Play, State, max_plays_directed }

pub type Title = state.Title

// What's shown at the top of a play's screens. `parts` are those that the user plays.
pub data Billing {
  key id: Text,
  title: Title,
  director: Text,
  is_directing: Bool,
  parts: List<Text>,
}

fn Billing.new(db: State, member: Member) -> Billing {
  Billing {
    id: member.play_id,
    title: member.title(db),
    director: account.name_of(db, member.director_id(db)),
    is_directing: member.is_director,
    parts: db.parts_of(member.user_id, member.play_id),
  }
}

pub data Tally { done: Int, total: Int }

// `speeches` counts those that the user has learned, and `scenes` those that are ready. Only the
// director is told that, since it gives away how the others are doing.
pub data ListedPlay { billing: Billing, speeches: Tally, scenes: Tally? = none }

export query mine(user: User, db: State) -> List<ListedPlay> {
  access.memberships(db, user).map(member => {
    own_lines = lines.in_play(db, member).flat_map(scene => scene.lines)
    speeches = Tally {
      done: own_lines.count(line => line.standing is :learned),
      total: own_lines.size,
    }

    var listed = ListedPlay { billing: Billing(db, member), speeches }
    if member.is_director {
      reports = readiness.report_play(db, access.director(db, user, member.play_id))
      listed.scenes = Tally { done: reports.count(scene => scene.is_ready), total: reports.size }
    }

    listed
  })
}

export query billing(user: User, db: State, play_id: Text) -> Billing {
  Billing(db, access.member(db, user, play_id))
}

// Returns the play's id. A transaction can't draw random numbers, so the code is made first.
export mutation start(_user: User, title: Title) -> After<NewPlay, Text> {
  After(NewPlay { title, join_code: join_codes.random() })
}

data NewPlay { title: Title, join_code: Text }

NewPlay is backend.Change {
  fn save(self, user: User, edit db: State, edit tx: Tx) -> Text {
    if db.count_directed(user.id) >= max_plays_directed {
      fail calls.invalid(
        "You can direct up to {max_plays_directed} plays. Delete one to make room."
      )
    }

    id = tx.new_id()
    db.plays.insert(id, Play { title: @title, director_id: user.id, join_code: @join_code })
    db.company.insert((id, user.id), Membership {})
    id
  }
}

export mutation rename(user: User, edit db: State, play_id: Text, title: Edit<Title>) -> Title {
  var play = access.director(db, user, play_id).play(db)
  play.title = title.over(play.title)
  db.plays.put(play_id, play)
  play.title
}

export mutation delete(user: User, edit db: State, play_id: Text, title: Seen<Title>) {
  title.check_unchanged(access.director(db, user, play_id).play(db).title)
  _ = db.company.remove_range(:under(play_id))
  _ = db.scenes.remove_range(:under(play_id))
  db.remove_progress(:under(play_id))
  db.remove_runs(:under(play_id))
  db.plays.remove(play_id)
}
