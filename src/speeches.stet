// A director's edits to a scene's speeches. Each ends with `save`, which resets what it has to.
import calls { Edit, Seen }
import unicode
import server/backend { Tx, User }
import ../share/ordering
import ../share/script
import ../share/script { Content, PartName, Speech }
import ./access
import ./access { Director }
import ./state { State, max_play_length }

// Each edit saves its whole scene.
const max_speeches = 500

// `next_id` is the speech that's to follow the new ones, or none for the end of the scene.
export mutation add(
  user: User,
  edit db: State,
  edit tx: Tx,
  play_id: Text,
  scene_id: Text,
  next_id: Text?,
  contents: List<Content>,
) {
  director = access.director(db, user, play_id)
  speeches = director.member.scene(db, scene_id).speeches
  if speeches.size + contents.size > max_speeches {
    fail calls.invalid("A scene can have up to {max_speeches} speeches. Put the rest in another.")
  }

  at = if next_id is some(id) { access.position_of(speeches, id) } else { speeches.size }
  added = contents.map(content => Speech { id: tx.new_id(), content: tidy(content) })
  save(edit db, director, scene_id, speeches[..at] + added + speeches[at..])
}

export mutation rewrite(
  user: User,
  edit db: State,
  play_id: Text,
  scene_id: Text,
  speech_id: Text,
  change: Edit<Content>,
) -> Content {
  director = access.director(db, user, play_id)
  var speeches = director.member.scene(db, scene_id).speeches
  at = access.position_of(speeches, speech_id)
  content = tidy(change.over(speeches[at].content))
  speeches[at].content = content
  save(edit db, director, scene_id, speeches)
  content
}

export mutation move(
  user: User,
  edit db: State,
  play_id: Text,
  scene_id: Text,
  speech_id: Text,
  next_id: Text?,
) {
  director = access.director(db, user, play_id)
  speeches = director.member.scene(db, scene_id).speeches
  edited = ordering.moved(speeches, speech => speech.id, speech_id, next_id)
    else fail calls.invalid("The scene has changed since you saw it. Try that move again.")
  save(edit db, director, scene_id, edited)
}

export mutation cut(user: User, edit db: State, play_id: Text, scene_id: Text, seen: Seen<Speech>) {
  director = access.director(db, user, play_id)
  var speeches = director.member.scene(db, scene_id).speeches
  speech_id = seen.value.id
  saved = speeches[access.position_of(speeches, speech_id)]

  // A new cue raises the revision, but it's still the speech that she chose to cut.
  seen.check_unchanged(Speech { ..saved, revision: seen.value.revision })
  speeches.retain(speech => speech.id != speech_id)
  save(edit db, director, scene_id, speeches)
  db.remove_progress(:under((play_id, scene_id, speech_id)))
}

fn save(edit db: State, director: Director, scene_id: Str, edited: [Speech]) {
  if not script.has_distinct_ids(edited) { panic("each speech is given an id of its own") }
  play_id = director.member.play_id
  var scene = director.member.scene(db, scene_id)
  earlier_length = scene.length()
  scene.speeches = script.revised(scene.speeches, edited)
  has_grown = scene.length() > earlier_length
  db.scenes.put((play_id, scene_id), scene)

  // Failing takes the edit back.
  if has_grown and db.play_length(play_id) > max_play_length {
    limit = max_play_length.with_commas()
    fail calls.invalid(
      "A play can have up to {limit} characters, and this would take it past that."
    )
  }
}

// A part is known by its name, so "Puck" and "PUCK " have to be saved alike.
fn tidy(content: Content) -> Content {
  part = PartName.of(unicode.nfc(unicode.upper(unicode.words(content.part).join(" "))))
    else fail calls.invalid("Give that part a shorter name.")
  Content { ..content, part }
}
