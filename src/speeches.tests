import server/scenarios
import ./company
import ./main { with_server }
import ./troupe { staged }

with scenarios

test "speeches are added, moved and cut in place" {
  with_server(() => {
    stage = staged()
    (dee, play_id, scene_id) = (stage.troupe.dee, stage.troupe.play_id, stage.scene_id)
    hark = Content { part: " first  fairy", text: "Hark!" }
    dee.send(Server.speeches.add(play_id, scene_id, stage.speech(1).id, [hark]))
    dee.send(Server.speeches.move(play_id, scene_id, stage.speech(0).id, none))
    stage.cut(2)
    expect stage.speeches().map(speech => speech.content.part)
      == ["FIRST FAIRY", "TITANIA", "TITANIA", "OBERON", "TITANIA", "OBERON"]
  })
}

test "an edit from a screen that's out of date is refused" {
  with_server(() => {
    stage = staged()
    (dee, play_id, scene_id) = (stage.troupe.dee, stage.troupe.play_id, stage.scene_id)
    seen = stage.speech(0)
    rewriting = Server.speeches.rewrite(play_id, scene_id, seen.id, Edit.of(seen.content, Content {
      ..seen.content,
      text: "Hail!",
    }))

    stage.rewrite(0, "Well met.")
    expect dee.send(rewriting) fails e and e.code == "changed_elsewhere"
    expect dee.send(Server.speeches.cut(play_id, scene_id, Seen.of(seen))) fails e
      and e.code == "changed_elsewhere"

    stage.cut(0)
    expect dee.send(rewriting) fails e and e.message == "That speech has been cut."
    expect dee.send(Server.speeches.move(play_id, scene_id, seen.id, none)) fails e
      and e.kind is :invalid
  })
}

test "a scene takes 500 speeches, and no more" {
  with_server(() => {
    stage = staged()
    (dee, play_id, ay) =
      (stage.troupe.dee, stage.troupe.play_id, Content { part: "PUCK", text: "Ay." })
    dee.send(Server.speeches.add(play_id, stage.scene_id, none, List.filled(494, ay)))
    expect dee.send(Server.speeches.add(play_id, stage.scene_id, none, [ay])) fails e
      and e.message.starts_with("A scene can have up to 500 speeches.")
  })
}

test "a part whose speeches are all cut can be cast for as long as anyone has it" {
  with_server(() => {
    stage = staged()
    for at in [4, 2, 0] { stage.cut(at) }
    stage.troupe.cast("Ann", "OBERON")
    for name in ["Ann", "Bo"] { stage.troupe.cast(name, "OBERON", is_cast: false) }
    expect stage.troupe.cast("Ann", "OBERON") fails e
      and e.message == "That part is no longer in the script."
  })
}

test "only someone in the company is cast, and only in a part that's in the script" {
  with_server(() => {
    troupe = staged().troupe
    expect troupe.dee.send(
      Server.company.set_cast(troupe.play_id, "OBERON", "nobody", true)
    ) fails e and e.message == "That student has left the company."
    expect troupe.cast("Ann", "HAMLET") fails e
      and e.message == "That part is no longer in the script."
    troupe.cast("Ann", "TITANIA")
    troupe.let_in(troupe.ann)
    expect troupe.cast_list().players[0].parts == ["TITANIA"]
  })
}
