// How many plays an account may direct, and how long a play may be.
import calls { Edit, Seen }
import tasks
import test_tabs { css }
import server/backend
import server/saved_state
import server/scenarios
import ../share/script { Content, Speech }
import ./company
import ./main { with_server }
import ./plays
import ./rehearsal { Place }
import ./scenes
import ./speeches
import ./state { Membership, Scene, sample_state }
import ./troupe { Stage, Troupe, gather }

with scenarios

const too_many = "You can direct up to 50 plays. Delete one to make room."
const too_long = "A play can have up to 1,000,000 characters, and this would take it past that."

test "an account directs up to 50 plays, and deleting one makes room" {
  with_server(() => {
    Troupe { dee, ann, play_id, .. } = gather()
    for number in 2..=50 { _ = dee.send(Server.plays.start("Play {number}")) }
    expect dee.send(Server.plays.start("Hamlet")) fails e and e.message == too_many
    expect dee.send(Server.plays.mine()).size == 50

    anns_id = ann.send(Server.plays.start("Ann's play"))
    _ = dee.send(Server.company.join(ann.send(Server.company.cast_list(anns_id)).join_code))
    dee.send(Server.plays.delete(play_id, Seen.of("The Dream")))
    _ = dee.send(Server.plays.start("Hamlet"))
    expect dee.send(Server.plays.start("Macbeth")) fails e and e.message == too_many
    expect dee.send(Server.plays.mine()).size == 51
  })
}

fn speech_of(characters: Int) -> Content { Content { part: "A", text: "a".repeat(characters) } }

// The first of two scenes, which together have just 1,000,000 characters.
fn full_play() -> Stage {
  troupe = gather()
  first = troupe.add_scene("First", List.filled(2, speech_of(3_999)))
  _ = troupe.add_scene("Second", List.filled(248, speech_of(3_999)))
  first
}

test "a play holds up to 1,000,000 characters" {
  with_server(() => {
    stage = full_play()
    Troupe { dee, play_id, .. } = stage.troupe
    third = stage.troupe.add_scene("Third", [])
    add = Server.speeches.add(play_id, third.scene_id, none, [Content { part: "B", text: "Go." }])
    expect dee.send(add) fails e and e.message == too_long

    speech = stage.speech(0)
    change = Edit.of(speech.content, Content { ..speech.content, direction: "x" })
    expect dee.send(Server.speeches.rewrite(play_id, stage.scene_id, speech.id, change)) fails e
      and e.message == too_long
    expect stage.speech(0) == speech

    dee.send(Server.speeches.move(play_id, stage.scene_id, speech.id, none))
    stage.rewrite(0, "b".repeat(3_999))
    stage.cut(1)
    expect dee.send(
      Server.speeches.add(play_id, third.scene_id, none, List.filled(2, speech_of(2_000)))
    ) fails e and e.message == too_long
    expect third.speeches().is_empty()
    dee.send(Server.speeches.add(play_id, third.scene_id, none, List.filled(2, speech_of(1_999))))
    expect third.speeches().size == 2
  })
}

test "a part counts as it's saved, and cutting a scene makes room" {
  with_server(() => {
    stage = full_play()
    Troupe { dee, play_id, .. } = stage.troupe
    stage.cut(0)

    // In capitals, this part is SS.
    content = Content { ..speech_of(3_999), part: "ß" }
    add = Server.speeches.add(play_id, stage.scene_id, none, [content])
    expect dee.send(add) fails e and e.message == too_long
    dee.send(Server.scenes.cut(play_id, Seen.of(dee.send(Server.scenes.list(play_id))[1])))
    dee.send(add)
  })
}

test "of several calls at once, only one gets the last of the room" {
  set_time_limit(2m)
  with_server(() => {
    stage = full_play()
    Troupe { dee, play_id, .. } = stage.troupe
    stage.cut(0)
    for number in 2..50 { _ = dee.send(Server.plays.start("Play {number}")) }
    scene_ids = List.filled_by(3, _ => dee.send(Server.scenes.add(play_id, "More")))
    simulate(only: [], () => {
      replies = tasks.map_index(6, turn => if turn < 3 {
        dee.post_call(Server.plays.start("Hamlet"))
      } else {
        dee.post_call(Server.speeches.add(play_id, scene_ids[turn - 3], none, [speech_of(3_999)]))
      })

      for same_kind in [replies[..3], replies[3..]] {
        expect same_kind.map(reply => reply.status()).sorted() == [200, 400, 400]
      }
    })
  })
}

// No call can make such a play now, so this one is put straight into a State.
test "a play that's over the limit can be rehearsed, and edited in any way that doesn't lengthen it" {
  var db = sample_state(), tx = saved_state.fake_tx("dee", Moment.epoch())
  db.company.insert(("play", "dee"), Membership { parts: ["A"] })
  content = speech_of(3_000)
  saved = List.filled_by(400, n => Speech { id: "{n}", content })
  db.scenes.put(("play", "scene"), Scene { title: "Long", speeches: saved })

  dee = backend.fake_user("dee")
  place = Place { play_id: "play", scene_id: "scene", speech_id: "0" }
  seen = rehearsal.card(dee, db, place).conditions
  expect rehearsal.attempt(dee, edit db, edit tx, place, seen, content.text).is_right

  speeches.move(dee, edit db, "play", "scene", "1", none)
  speeches.cut(dee, edit db, "play", "scene", Seen.of(saved[3]))
  length = each(2_999, 3_000, 3_001)
  change = Edit.of(content, Content { ..content, text: "b".repeat(length) })
  if length <= 3_000 {
    _ = speeches.rewrite(dee, edit db, "play", "scene", "0", change)
  } else {
    expect speeches.rewrite(dee, edit db, "play", "scene", "0", change) fails calls.CallError(e)
      and e.message == too_long
  }
}

test "a paste that's too long even for an empty play is told the limit" {
  with_server(() => {
    pasted = List.filled(500, Content { part: "A", text: "𐐀".repeat(4_000) })
    expect gather().add_scene("All of it", pasted) fails e and e.message == too_long
  })
}

test "a director is shown each limit, and keeps what she typed" with test_tabs {
  set_time_limit(2m)
  with_server(() => {
    stage = full_play()
    Troupe { dee, play_id, .. } = stage.troupe
    tab = dee.open_tab("/plays/{play_id}/script/{stage.troupe.add_scene("Third", []).scene_id}")
    tab.click("Paste several")
    tab.type("Script to paste", "PUCK: I go.")
    tab.click("Add 1 speech")
    expect tab.has_text(css("dialog"), too_long) and tab.value("Script to paste") == "PUCK: I go."
    tab.click("Cancel")

    for number in 2..=50 { _ = dee.send(Server.plays.start("Play {number}")) }
    tab.visit("/")
    tab.type("Title", "Hamlet")
    tab.click("Start a play")
    expect tab.is_visible(too_many) and tab.value("Title") == "Hamlet"
  })
}
