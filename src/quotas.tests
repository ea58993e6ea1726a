// How many plays an account may direct, and how long a play may be.
import calls { Edit, Seen }
import server/scenarios
import ../share/script { Content }
import ./company
import ./main { with_server }
import ./plays
import ./speeches
import ./troupe { Stage, Troupe, gather }

with scenarios

const too_many = "You can direct up to 50 plays. Delete one to make room."
const too_long = "A play can have up to 1,000,000 characters, and this would take it past that."

test "an account directs up to 50 plays, and deleting one makes room" {
  with_server(() => {
    Troupe { dee, ann, play_id, .. } = gather()
    for number in 2..=50 { _ = dee.send(Server.plays.start("Play {number}")) }
    expect dee.send(Server.plays.start("Hamlet")) fails e and e.message == too_many
    expect dee.send(Server.plays.mine()).size == 50

    anns_id = ann.send(Server.plays.start("Ann's play"))
    _ = dee.send(Server.company.join(ann.send(Server.company.cast_list(anns_id)).join_code))
    dee.send(Server.plays.delete(play_id, Seen.of("The Dream")))
    _ = dee.send(Server.plays.start("Hamlet"))
    expect dee.send(Server.plays.start("Macbeth")) fails e and e.message == too_many
    expect dee.send(Server.plays.mine()).size == 51
  })
}

fn speech_of(characters: Int) -> Content { Content { part: "A", text: "a".repeat(characters) } }

// The first of two scenes, which together have just 1,000,000 characters.
fn full_play() -> Stage {
  troupe = gather()
  first = troupe.add_scene("First", List.filled(2, speech_of(3_999)))
  _ = troupe.add_scene("Second", List.filled(248, speech_of(3_999)))
  first
}

test "a play holds up to 1,000,000 characters" {
  with_server(() => {
    stage = full_play()
    Troupe { dee, play_id, .. } = stage.troupe
    third = stage.troupe.add_scene("Third", [])
    add = Server.speeches.add(play_id, third.scene_id, none, [Content { part: "B", text: "Go." }])
    expect dee.send(add) fails e and e.message == too_long

    speech = stage.speech(0)
    change = Edit.of(speech.content, Content { ..speech.content, direction: "x" })
    expect dee.send(Server.speeches.rewrite(play_id, stage.scene_id, speech.id, change)) fails e
      and e.message == too_long
    expect stage.speech(0) == speech

    dee.send(Server.speeches.move(play_id, stage.scene_id, speech.id, none))
    stage.rewrite(0, "b".repeat(3_999))
    stage.cut(1)
    expect dee.send(
      Server.speeches.add(play_id, third.scene_id, none, List.filled(2, speech_of(2_000)))
    ) fails e and e.message == too_long
    expect third.speeches().is_empty()
    dee.send(Server.speeches.add(play_id, third.scene_id, none, List.filled(2, speech_of(1_999))))
    expect third.speeches().size == 2
  })
}
