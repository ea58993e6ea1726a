// What a student sees of his own progress through a play.
import server/backend { User }
import ../share/script
import ./access
import ./access { Member }
import ./progress
import ./progress { Standing }
import ./state { Place, Scene, State }

pub data Line { key speech_id: Text, part: Text, cue: Text, standing: Standing }
pub data SceneLines { key scene_id: Text, title: Text, lines: List<Line> }

// This has every scene, even one in which he doesn't speak.
export query mine(user: User, db: State, play_id: Text) -> List<SceneLines> {
  in_play(db, access.member(db, user, play_id))
}

pub fn in_play(db: State, member: Member) -> List<SceneLines> {
  member.scenes(db).map((scene_id, scene) => {
    SceneLines { scene_id, title: scene.title, lines: in_scene(db, member, scene_id, scene) }
  })
}

pub fn in_scene(db: State, member: Member, scene_id: Str, scene: Scene) -> List<Line> {
  parts = db.parts_of(member.user_id, member.play_id)
  var lines = List<Line>()
  for position, speech in scene.speeches {
    if not parts.has(speech.content.part) { continue }
    place = Place { play_id: member.play_id, scene_id, speech_id: speech.id }
    lines.push(Line {
      speech_id: speech.id,
      part: speech.content.part,
      cue: script.cue(scene.speeches, position),
      standing: progress.standing(member.progress(db, place, member.user_id), speech.revision),
    })
  }

  lines
}
