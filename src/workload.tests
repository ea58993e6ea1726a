// Changes are saved one at a time, so a slow one holds up every company on the server. These tests
// go by the memory that a change asks for, since that doesn't depend on the machine.
import calls { Edit, Seen }
import sim
import server/scenarios
import ../share/script { Content }
import ./company
import ./main { with_server }
import ./plays
import ./rehearsal
import ./scenes
import ./speeches
import ./troupe { Stage, Troupe, staged }

with scenarios

const long_scene_bytes = 1_000_000

// Beside the usual scene, the play has a long one, in which Ann has begun five speeches.
fn with_long_scene() -> Stage {
  stage = staged()
  speech = Content { part: "TITANIA", text: "é".repeat(2_000) }  // This has 4,000 bytes.
  long = stage.troupe.add_scene("The rest", List.filled(long_scene_bytes / 4_000, speech))
  for at in 0..5 { long.choose(stage.troupe.ann, at, :half) }

  stage
}

test "casting a part doesn't copy the script" {
  with_server(() => {
    troupe = with_long_scene().troupe
    casting = Server.company.set_cast(troupe.play_id, "OBERON", troupe.id_of("Ann"), true)
    expect sim.bytes_allocated(() => troupe.dee.send(casting)) < long_scene_bytes
  })
}

test "leaving doesn't copy a scene for each speech that was practiced" {
  with_server(() => {
    troupe = with_long_scene().troupe
    leaving = Server.company.leave(troupe.play_id)
    expect sim.bytes_allocated(() => troupe.ann.send(leaving)) < long_scene_bytes
  })
}

test "no change costs more for the scenes that it leaves alone" {
  with_server(() => {
    stage = with_long_scene()
    Troupe { dee, ann, bo, play_id } = stage.troupe
    (scene_id, speech, place) = (stage.scene_id, stage.speech(0), stage.place(3))
    (ann_id, seen) = (stage.troupe.id_of("Ann"), stage.card(ann, 3).conditions)
    scene = dee.send(Server.scenes.list(play_id))[0]
    code = stage.troupe.cast_list().join_code
    change = Edit.of(speech.content, Content { ..speech.content, text: "Well met." })
    stage.start_run(ann)
    turn = stage.turn(ann)
    cost = sim.bytes_allocated(() => match each(Change.all) {
      :attempt => _ = ann.send(Server.rehearsal.attempt(place, seen, "Line!"))
      :choose_prompt => ann.send(Server.rehearsal.choose_prompt(place, 1, :half))
      :start_run => stage.start_run(ann)
      :answer => _ = stage.answer_at(ann, turn, none)
      :add_speech => dee.send(Server.speeches.add(play_id, scene_id, none, [speech.content]))
      :rewrite => _ = dee.send(Server.speeches.rewrite(play_id, scene_id, speech.id, change))
      :move_speech => dee.send(Server.speeches.move(play_id, scene_id, speech.id, none))
      :cut_speech => dee.send(Server.speeches.cut(play_id, scene_id, Seen.of(speech)))
      :add_scene => _ = dee.send(Server.scenes.add(play_id, "More"))
      :rename_scene =>
        _ = dee.send(Server.scenes.rename(play_id, scene_id, Edit.of(scene.title, "New")))
      :move_scene => dee.send(Server.scenes.move(play_id, scene_id, none))
      :cut_scene => dee.send(Server.scenes.cut(play_id, Seen.of(scene)))
      :rename_play => _ = dee.send(Server.plays.rename(play_id, Edit.of("The Dream", "New")))
      :replace_code => dee.send(Server.company.replace_code(play_id))
      :join => _ = bo.send(Server.company.join(code))
      :cast => dee.send(Server.company.set_cast(play_id, "OBERON", ann_id, true))
      :miscast => expect dee.post_call(Server.company.set_cast(play_id, "NOBODY", ann_id, true))
          .status()
        == 400
      :remove => dee.send(Server.company.remove(play_id, ann_id))
      :leave => ann.send(Server.company.leave(play_id))
    })

    expect cost < long_scene_bytes
  })
}

type Change =
  | attempt
  | choose_prompt
  | start_run
  | answer
  | add_speech
  | rewrite
  | move_speech
  | cut_speech
  | add_scene
  | rename_scene
  | move_scene
  | cut_scene
  | rename_play
  | replace_code
  | join
  | cast
  | miscast
  | remove
  | leave
