import calls { Seen }
import server/scenarios
import ./company
import ./main { with_server }
import ./plays
import ./scenes
import ./troupe { Stage, Troupe, staged_for_runs }

with scenarios

test "a run begins at his first cue, and one that's started again is another run" {
  with_server(() => {
    stage = staged_for_runs()
    Troupe { ann, bo, .. } = stage.troupe
    expect stage.cue_card(ann) is none
    stage.start_run(ann)
    first = stage.cue_card(ann) else panic("she has begun")
    expect first == CueCard {
      turn: Turn { ..first.turn, position: 0 },
      total: 3,
      part: "TITANIA",
      direction: "Turning",
      cue: "Ill met by moonlight, proud Titania.",
      cue_part: "OBERON",
    }

    expect stage.cue_card(bo) is none
    stage.start_run(ann)
    expect stage.cue_card(ann) is some(again) and again.turn != first.turn
  })
}

test "a run has the speeches of all his parts, and nobody who has none can start one" {
  with_server(() => {
    stage = staged_for_runs()
    Troupe { dee, ann, bo, .. } = stage.troupe
    stage.troupe.cast("Ann", "OBERON")
    stage.start_run(ann)
    expect stage.cue_card(ann) is some(card) and card.total == 6 and card.cue_part is none

    stage.troupe.cast("Bo", "OBERON", is_cast: false)
    for someone in [dee, bo] {
      expect stage.start_run(someone) fails e and e.message == "You have no speech in that scene."
    }
  })
}

test "a speech that says Changed has to be practiced before a run, but not one that he never began" {
  with_server(() => {
    stage = staged_for_runs()
    Troupe { ann, bo, .. } = stage.troupe
    stage.choose(ann, 3, :half)
    stage.rewrite(2, "Stay!")
    stage.start_run(bo)
    expect stage.start_run(ann) fails e and e.message.ends_with("Practice it first.")
    if each(false, true) { stage.choose(ann, 3, :whole) } else { _ = stage.say(ann, 3, "x") }
    stage.start_run(ann)
  })
}

test "a run goes when its student does, and doesn't stop a scene or a play from going" {
  with_server(() => {
    stage = staged_for_runs()
    Troupe { dee, ann, bo, play_id } = stage.troupe
    for student in [ann, bo] { stage.start_run(student) }
    dee.send(Server.company.remove(play_id, stage.troupe.id_of("Ann")))
    stage.troupe.let_in(ann)
    stage.troupe.cast("Ann", "TITANIA")
    expect stage.cue_card(ann) is none and stage.cue_card(bo) is not none

    if each(false, true) {
      dee.send(Server.scenes.cut(play_id, Seen.of(dee.send(Server.scenes.list(play_id))[0])))
    } else {
      dee.send(Server.plays.delete(play_id, Seen.of("The Dream")))
    }

    expect stage.cue_card(bo) fails e and e.kind is :not_found
  })
}
