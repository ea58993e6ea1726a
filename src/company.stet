// Who is in a play's company, and the parts that they're cast in.
import calls
import server/backend { After, Tx, User }
import ../share/words
import ./access
import ./access { Member }
import ./account
import ./join_codes
import ./state { Membership, State }

pub data Player { key id: Text, name: Text, parts: List<Text>, is_director: Bool }
pub data Part { key name: Text, speech_count: Int = 0, word_count: Int = 0 }
pub data CastList { join_code: Text, players: List<Player>, parts: List<Part> }

export query cast_list(user: User, db: State, play_id: Text) -> CastList {
  director = access.director(db, user, play_id)
  play = director.play(db)
  players = director.member.company(db).map((id, membership) => Player {
    id,
    name: account.name_of(db, id),
    parts: membership.parts,
    is_director: id == play.director_id,
  })

  CastList {
    join_code: play.join_code,
    players: players.sorted_by(player => player.name[..]),
    parts: parts_in(db, director.member),
  }
}

// In order of appearance. A part whose speeches have all been cut comes last, while anyone has it.
fn parts_in(db: State, member: Member) -> List<Part> {
  var parts = Map<Text, Part>()
  for _, scene in member.scenes(db) {
    for speech in scene.speeches {
      edit part = parts.get_or_insert(speech.content.part, Part { name: speech.content.part })
      part.speech_count += 1
      part.word_count += words.find_all(speech.content.text).size
    }
  }

  for _, membership in member.company(db) {
    for name in membership.parts {
      if not parts.has(name) { parts[name] = Part { name } }
    }
  }

  parts.values()
}

// Whether `parts_in` has this part, without counting the words of the whole play.
fn is_listed(db: State, member: Member, part: Str) -> Bool {
  member.is_in_script(db, part) or member.company(db).any((_, it) => it.parts.has(part))
}

// Several students may share a part, and one may have several parts.
export mutation set_cast(
  user: User,
  edit db: State,
  play_id: Text,
  part: Text,
  player_id: Text,
  is_cast: Bool,
) {
  director = access.director(db, user, play_id)
  var membership = db.company.get((play_id, player_id))
    else fail calls.invalid("That student has left the company.")
  if is_cast and not is_listed(db, director.member, part) {
    fail calls.invalid("That part is no longer in the script.")
  }

  membership.parts.retain(name => name != part)
  if is_cast { membership.parts.push(part) }
  db.company.put((play_id, player_id), membership)
}

// Returns the play's id. Someone who is in the company already keeps his parts.
export mutation join(user: User, edit db: State, code: Text) -> Text {
  // The rules let anyone add himself to a company, since they can't see what he typed.
  claim if succeeds {
    db.plays.row(result)?.join_code == join_codes.tidy(code)
      and db.company.has((result, user.id))
      and db.company.differs_only_at(old db.company, (result, user.id))
  }

  (play_id, _) = db.plays.find(it => it.join_code, join_codes.tidy(code))
    else fail calls.invalid("No play has that code. Check it with your director.", field: "code")

  if not db.company.has((play_id, user.id)) { db.company.insert((play_id, user.id), Membership {}) }
  play_id
}

export mutation remove(user: User, edit db: State, play_id: Text, player_id: Text) {
  access.check_may_remove(db, user, play_id, player_id)
  db.remove_player(play_id, player_id)
}

export mutation leave(user: User, edit db: State, play_id: Text) {
  access.check_may_remove(db, user, play_id, user.id)
  db.remove_player(play_id, user.id)
}

// For a code that has got out. Those who have joined with it stay.
export mutation replace_code(_user: User, play_id: Text) -> After<NewCode, ()> {
  After(NewCode { play_id, join_code: join_codes.random() })
}

data NewCode { play_id: Text, join_code: Text }

NewCode is backend.Change {
  fn save(self, user: User, edit db: State, edit _tx: Tx) {
    var play = access.director(db, user, @play_id).play(db)
    play.join_code = @join_code
    db.plays.put(@play_id, play)
  }
}
