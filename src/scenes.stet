// A play's scenes, and their order.
import calls { Edit, Seen }
import server/backend { Tx, User }
import ../share/ordering
import ../share/script { Speech }
import ./access
import ./plays { Title }
import ./state { Scene, State }

const max_scenes = 100

pub data ListedScene { key id: Text, title: Title, speech_count: Int }
pub data SceneText { title: Title, speeches: List<Speech> }

fn ListedScene.new(id: Str, scene: Scene) -> ListedScene {
  ListedScene { id, title: scene.title, speech_count: scene.speeches.size }
}

export query list(user: User, db: State, play_id: Text) -> List<ListedScene> {
  access.member(db, user, play_id).scenes(db).map((id, scene) => ListedScene(id, scene))
}

export query text(user: User, db: State, play_id: Text, scene_id: Text) -> SceneText {
  scene = access.member(db, user, play_id).scene(db, scene_id)
  SceneText { title: scene.title, speeches: scene.speeches }
}

// Returns the scene's id.
export mutation add(user: User, edit db: State, edit tx: Tx, play_id: Text, title: Title) -> Text {
  var play = access.director(db, user, play_id).play(db)
  if play.scene_ids.size >= max_scenes {
    fail calls.invalid("A play can have up to {max_scenes} scenes.")
  }

  id = tx.new_id()
  play.scene_ids.push(id)
  db.plays.put(play_id, play)
  db.scenes.insert((play_id, id), Scene { title })
  id
}

export mutation rename(
  user: User,
  edit db: State,
  play_id: Text,
  scene_id: Text,
  title: Edit<Title>,
) -> Title {
  var scene = access.director(db, user, play_id).member.scene(db, scene_id)
  scene.title = title.over(scene.title)
  db.scenes.put((play_id, scene_id), scene)
  scene.title
}

// `next_id` is the scene that's to follow it, or none for the end of the play.
export mutation move(user: User, edit db: State, play_id: Text, scene_id: Text, next_id: Text?) {
  var play = access.director(db, user, play_id).play(db)
  play.scene_ids = ordering.moved(play.scene_ids, id => id, scene_id, next_id)
    else fail calls.invalid("The scenes have changed since you saw them. Try that move again.")
  db.plays.put(play_id, play)
}

export mutation cut(user: User, edit db: State, play_id: Text, seen: Seen<ListedScene>) {
  director = access.director(db, user, play_id)
  scene_id = seen.value.id
  seen.check_unchanged(ListedScene(scene_id, director.member.scene(db, scene_id)))

  var play = director.play(db)
  play.scene_ids.retain(id => id != scene_id)
  db.plays.put(play_id, play)
  db.scenes.remove((play_id, scene_id))
  db.remove_progress(:under((play_id, scene_id)))
  db.remove_runs(:under((play_id, scene_id)))
}
