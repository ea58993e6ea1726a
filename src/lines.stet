// What a student sees of his own progress through a play.
import server/backend { User }
import ../share/script
import ./access
import ./access { Member }
import ./progress
import ./progress { Standing }
import ./runs { OpenRun, RunResult }
import ./state { Place, Scene, State }

pub data Line { key speech_id: Text, part: Text, cue: Text, standing: Standing, is_rusty: Bool }

pub data SceneLines {
  key scene_id: Text,
  title: Text,
  lines: List<Line>,
  open_run: OpenRun?,
  result: RunResult?,
}

// This has every scene, even one in which he doesn't speak.
export query mine(user: User, db: State, play_id: Text) -> List<SceneLines> {
  in_play(db, access.member(db, user, play_id))
}

pub fn in_play(db: State, member: Member) -> List<SceneLines> {
  member.scenes(db).map((scene_id, scene) => SceneLines(db, member, scene_id, scene))
}

pub fn SceneLines.new(db: State, member: Member, scene_id: Str, scene: Scene) -> SceneLines {
  parts = db.parts_of(member.user_id, member.play_id)
  his_runs = member.runs(db, scene_id, member.user_id)
  SceneLines {
    scene_id,
    title: scene.title,
    lines: in_scene(db, member, scene_id, scene),
    open_run: his_runs.open.map(run => run.while_open(scene.speeches, parts)),
    result: his_runs.latest().map(run => run.result(scene.speeches, parts)),
  }
}

pub fn in_scene(db: State, member: Member, scene_id: Str, scene: Scene) -> List<Line> {
  claim every line in result { is_own_line(db, member, scene_id, scene, line) }

  parts = db.parts_of(member.user_id, member.play_id)
  var lines = List<Line>()
  for position, speech in scene.speeches {
    if not parts.has(speech.content.part) { continue }
    place = Place { play_id: member.play_id, scene_id, speech_id: speech.id }
    saved = member.progress(db, place, member.user_id)
    lines.push(Line {
      speech_id: speech.id,
      part: speech.content.part,
      cue: script.cue(scene.speeches, position),
      standing: progress.standing(saved, speech.revision),
      is_rusty: progress.is_rusty(saved, speech.revision),
    })
  }

  lines
}

// A line is one of his speeches, with its cue, and is shown as learned just when he's learned it.
spec fn is_own_line(db: State, member: Member, scene_id: Text, scene: Scene, line: Line) -> Bool {
  key = (member.play_id, scene_id, line.speech_id, member.user_id)
  any at, speech in scene.speeches {
    speech.id == line.speech_id
      and db.is_cast(member.user_id, member.play_id, speech.content.part)
      and line.cue == script.cue(scene.speeches, at)
      and if db.speech_at(key) == speech { (line.standing is :learned) == db.has_learned(key) }
  }
}
