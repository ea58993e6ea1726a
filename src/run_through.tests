import calls { Seen }
import server/scenarios { kill, start }
import ./company
import ./main { with_server }
import ./plays
import ./scenes
import ./troupe { Stage, Troupe, run_clean, staged, titania }

with scenarios

test "a run begins at his first cue, and one that's started again is another run" {
  with_server(() => {
    stage = staged()
    Troupe { ann, bo, .. } = stage.troupe
    expect stage.cue_card(ann) is none
    stage.start_run(ann)
    first = stage.cue_card(ann) else panic("she has begun")
    expect first == CueCard {
      turn: Turn { ..first.turn, position: 0 },
      total: 3,
      briefing: Briefing {
        part: "TITANIA",
        direction: "Turning",
        cue: "Ill met by moonlight, proud Titania.",
        cue_part: "OBERON",
      },
    }

    expect stage.cue_card(bo) is none
    stage.start_run(ann)
    expect stage.cue_card(ann) is some(again) and again.turn != first.turn
  })
}

test "a run has the speeches of all his parts, and nobody who has none can start one" {
  with_server(() => {
    stage = staged()
    Troupe { dee, ann, bo, .. } = stage.troupe
    stage.troupe.cast("Ann", "OBERON")
    stage.start_run(ann)
    expect stage.cue_card(ann) is some(card) and card.total == 6 and card.briefing.cue_part is none

    stage.troupe.cast("Bo", "OBERON", is_cast: false)
    for someone in [dee, bo] {
      expect stage.start_run(someone) fails e and e.message == "You have no speech in that scene."
    }
  })
}

test "a speech that says Changed has to be practiced before a run, but not one that he never began" {
  with_server(() => {
    stage = staged()
    Troupe { ann, bo, .. } = stage.troupe
    stage.choose(ann, 3, :half)
    stage.rewrite(2, "Stay!")
    stage.start_run(bo)
    expect stage.start_run(ann) fails e and e.message.ends_with("Practice it first.")
    if each(false, true) { stage.choose(ann, 3, :whole) } else { _ = stage.say(ann, 3, "x") }
    stage.start_run(ann)
  })
}

test "a run goes when its student does, and doesn't stop a scene or a play from going" {
  with_server(() => {
    stage = staged()
    Troupe { dee, ann, bo, play_id } = stage.troupe
    for student in [ann, bo] { stage.start_run(student) }
    dee.send(Server.company.remove(play_id, stage.troupe.id_of("Ann")))
    stage.troupe.let_in(ann)
    stage.troupe.cast("Ann", "TITANIA")
    expect stage.cue_card(ann) is none and stage.cue_card(bo) is not none

    if each(false, true) {
      dee.send(Server.scenes.cut(play_id, Seen.of(dee.send(Server.scenes.list(play_id))[0])))
    } else {
      dee.send(Server.plays.delete(play_id, Seen.of("The Dream")))
    }

    expect stage.cue_card(bo) fails e and e.kind is :not_found
  })
}

// ## Answers

test "a right answer makes a speech learned, at no prompt, whatever its prompt was" {
  with_server(() => {
    stage = staged()
    ann = stage.troupe.ann
    stage.choose(ann, 3, :half)
    stage.start_run(ann)
    for done, typed in titania {
      expect stage.turn(ann).position == done and not stage.card(ann, 2 * done + 1).is_learned
      expect stage.answer(ann, typed) is :right(_)
      card = stage.card(ann, 2 * done + 1)
      expect card.is_learned and card.conditions.prompt is :off_book
    }

    expect stage.cue_card(ann) is none
  })
}

test "a miss counts as any other, and a second answer changes nothing, even after a restart" {
  with_server(() => {
    stage = staged()
    ann = stage.troupe.ann
    stage.choose(ann, 1, :initials)
    stage.start_run(ann)
    first = stage.turn(ann)
    expect stage.answer(ann, each(some(rehearsal.Attempt("what jealous puck")), none))
      is not :right(_)
    missed = stage.report()
    effort = missed.speeches[1].efforts[0]
    expect effort.misses == 1 and effort.standing == :learning(:initials) and not effort.is_rusty
    expect effort.last_attempt is not none

    kill()
    start([])
    expect stage.answer_at(ann, first, titania[0]) fails e
      and e.message.starts_with("You've already answered that speech")
    expect stage.answer_at(ann, Turn { ..first, position: 2 }, titania[2]) fails e
      and e.message == "Your run hasn't got to that speech yet."
    expect stage.report() == missed and stage.turn(ann) == Turn { ..first, position: 1 }
  })
}

test "a learned speech that's missed is rusty, and only a run or a reset changes that" {
  with_server(() => {
    stage = run_clean()
    ann = stage.troupe.ann
    _ = stage.say(ann, 1, "no idea")
    stage.run(ann, titania[..1])
    expect stage.answer(ann, "then I must be my lady") is :wrong(marks)
      and marks.has(:changed("thy", "my"))
    expect stage.answer(ann, none) == :prompted("Not for thy fairy kingdom.")
    expect stage.rusty() == [3, 5] and stage.standings(ann, 1) == [:learned, :learned, :learned]

    stage.learn(ann, 3)
    _ = stage.say(ann, 1, "no idea")
    expect stage.rusty() == [3, 5]
    stage.run(ann, titania[..2])
    expect stage.rusty() == [5]
    stage.rewrite(5, "Never.")
    expect stage.rusty() == []
    stage.learn(ann, 5)
    expect stage.rusty() == []
  })
}

test "an answer from a run that's over is refused, and so is one from someone else's" {
  with_server(() => {
    stage = run_clean()
    Troupe { dee, ann, bo, .. } = stage.troupe
    stage.start_run(ann)
    earlier = stage.turn(ann)
    _ = stage.answer(ann, none)
    if each(false, true) {
      stage.start_run(ann)
    } else {
      for typed in titania[1..] { _ = stage.answer(ann, typed) }
    }

    for someone in [ann, bo, dee] {
      expect stage.answer_at(someone, earlier, titania[0]) fails e
        and e.message.starts_with("That run has been finished or abandoned")
    }

    expect stage.rusty() == [1]
  })
}

test "a reset ends an open run for good, but new punctuation doesn't disturb it" {
  with_server(() => {
    stage = run_clean()
    ann = stage.troupe.ann
    stage.run(ann, titania[..1])
    turn = stage.turn(ann)
    stage.rewrite(2, "Tarry, rash wanton: am not I thy lord!")
    expect stage.turn(ann) == turn

    stage.rewrite(2, "Tarry, rash wanton: am not I thy king!")
    if each(false, true) { stage.rewrite(2, "Tarry, rash wanton: am not I thy lord!") }
    expect stage.answer_at(ann, turn, titania[1]) fails e
      and e.message.contains("your director has changed one of its speeches or cues")
    expect stage.standings(ann, 3) == [:learned, :reset, :learned] and stage.cue_card(ann) is none
  })
}

test "an open run takes no answer while his parts are different, and goes on once they're back" {
  with_server(() => {
    stage = staged()
    ann = stage.troupe.ann
    stage.run(ann, titania[..1])
    turn = stage.turn(ann)
    (part, is_cast) = each(("OBERON", true), ("TITANIA", false))
    stage.troupe.cast("Ann", part, is_cast)
    expect stage.answer_at(ann, turn, titania[1]) fails e
      and e.message.contains("your speeches in the scene are no longer the same")
    stage.troupe.cast("Ann", part, not is_cast)
    expect stage.answer_at(ann, turn, titania[1]) is :right(_)
  })
}

test "an attempt or a choice of prompt abandons his run of that scene, unless it's refused" {
  with_server(() => {
    stage = staged()
    Troupe { ann, bo, .. } = stage.troupe
    other = stage.troupe.add_scene("The bower", [stage.speech(1).content])
    for (scene, student) in [(stage, ann), (stage, bo), (other, ann)] { scene.start_run(student) }
    turn = stage.turn(ann)
    expect ann.post_call(Server.rehearsal.choose_prompt(stage.place(5), 0, :half)).status() == 400
    expect stage.card(ann, 5).has_open_run

    if each(false, true) { stage.choose(ann, 5, :whole) } else { _ = stage.say(ann, 5, "x") }
    expect not stage.card(ann, 5).has_open_run
    expect stage.answer_at(ann, turn, titania[0]) fails e and e.message.contains("abandoned")
    expect stage.cue_card(bo) is not none and other.cue_card(ann) is not none
  })
}

// ## From part way

test "a run from a speech asks for it and his later ones, and leaves the earlier ones alone" {
  with_server(() => {
    stage = staged()
    ann = stage.troupe.ann
    if each(false, true) { stage.learn(ann, 1) }
    if each(false, true) { stage.run(ann, [none]) }
    earlier = stage.report().speeches[..3].list()
    stage.start_from(ann, 3)
    for position, cue in ["Tarry, rash wanton: am not I thy lord?", "Give me that boy."] {
      expect stage.cue_card(ann) is some(card)
        and (card.turn.position, card.total) == (position, 2)
        and card.briefing.cue == cue
      expect stage.answer(ann, titania[position + 1]) is :right(_)
      practice = stage.card(ann, 2 * position + 3)
      expect practice.is_learned and practice.conditions.prompt is :off_book
    }

    expect stage.cue_card(ann) is none and stage.report().speeches[..3] == earlier
  })
}

test "a run from a speech has his later ones in every part" {
  with_server(() => {
    stage = staged()
    ann = stage.troupe.ann
    stage.troupe.cast("Ann", "OBERON")
    at = each(0..6)
    stage.start_from(ann, at)
    for speech in stage.speeches()[at..] {
      expect stage.answer(ann, none) == :prompted(speech.content.text)
    }

    expect stage.cue_card(ann) is none
  })
}

test "only a Changed speech that would be in the run stops him from starting" {
  with_server(() => {
    stage = staged()
    ann = stage.troupe.ann
    (changed, at) = (each(1, 3, 5), each(1, 3, 5))
    stage.learn(ann, changed)
    stage.rewrite(changed - 1, "Ill met by moonlight, proud queen.")
    expect stage.start_run(ann) fails _
    if changed < at {
      stage.run_from(ann, at, titania[at / 2..])
    } else {
      expect stage.start_from(ann, at) fails e and e.message.ends_with("Practice it first.")
    }

    expect stage.standings(ann, 1)[changed / 2] is :reset
  })
}

test "starting from a speech that's cut or isn't his is refused, and abandons nothing" {
  with_server(() => {
    stage = staged()
    Troupe { dee, ann, play_id, .. } = stage.troupe
    elsewhere = stage.troupe.add_scene("The bower", [stage.speech(1).content]).speech(0).id
    cut = stage.speech(5).id
    stage.cut(5)
    stage.run(ann, titania[..1])
    turn = stage.turn(ann)
    expect stage.start_from(ann, 2) fails e and e.message == "You aren't cast as OBERON."
    expect stage.start_from(dee, 3) fails e and e.message == "You aren't cast as TITANIA."
    for id in [cut, elsewhere, ""] {
      expect ann.send(Server.run_through.start(play_id, stage.scene_id, id)) fails e
        and e.message == "That speech has been cut."
    }

    expect stage.turn(ann) == turn
  })
}

test "an open run from part way is disturbed only by changes from its first speech on" {
  with_server(() => {
    stage = staged()
    ann = stage.troupe.ann
    stage.run_from(ann, 3, titania[1..2])
    turn = stage.turn(ann)
    stage.rewrite(1, "Begone.")
    expect stage.turn(ann) == turn
    stage.troupe.cast("Ann", "OBERON")
    expect stage.answer_at(ann, turn, titania[2]) fails e
      and e.message.contains("no longer the same")
    stage.troupe.cast("Ann", "OBERON", is_cast: false)
    expect stage.turn(ann) == turn
    stage.rewrite(2, "Stay!")
    expect stage.answer_at(ann, turn, titania[2]) fails e
      and e.message.contains("your director has changed")
  })
}
