// What happens between people: acting at once, and on a server that fails.
import calls { Edit, Seen }
import tasks
import server/scenarios { Reply, kill, start }
import ../share/script { Content, SpeechText }
import ./account { signed_in }
import ./main { with_server }
import ./rehearsal { Conditions }
import ./company
import ./plays
import ./run_through
import ./speeches
import ./troupe { Stage, Troupe, lady, staged }

with scenarios

test "whether an attempt or a rewrite arrives first, the new wording isn't learned" {
  lead = each(0..3)
  with_server(() => {
    stage = staged()
    Troupe { dee, ann, bo, play_id } = stage.troupe
    stage.choose(ann, 3, :off_book)
    trying = Server.rehearsal.attempt(stage.place(3), stage.card(ann, 3).conditions, lady)
    speech = stage.speech(3)
    change =
      Edit.of(speech.content, Content { ..speech.content, text: "Then I must be thy queen." })
    rewriting = Server.speeches.rewrite(play_id, stage.scene_id, speech.id, change)
    simulate(only: [], () => {
      _ = tasks.map_index(3, turn => match (lead + turn) % 3 {
        0 => { _ = ann.post_call(trying) }
        1 => { _ = dee.send(rewriting) }
        else => stage.learn(bo, 2)
      })
    })

    expect stage.standings(ann, 3) == [:unstarted, :reset, :unstarted]
    expect stage.standings(bo, 2) == [:unstarted, :learned, :unstarted]
  })
}

test "one prompted attempt, sent from several screens at once, counts once" {
  screens = each(2, 3, 5)
  with_server(() => {
    stage = staged()
    ann = stage.troupe.ann
    trying = Server.rehearsal.attempt(stage.place(3), stage.card(ann, 3).conditions, lady)
    simulate(only: [], () => {
      replies = tasks.map_index(screens, _ => ann.post_call(trying))
      expect replies.count(reply => reply.status() == 200) == 1
    })

    expect stage.standings(ann, 3) == [:unstarted, :learning(:half), :unstarted]
  })
}

fn puck_says(text: SpeechText) -> Content { Content { part: "PUCK", text } }

// The admin directs, and plays the only part. That's quick to set up, so each call can lead in
// turn.
fn solo() -> Stage {
  dee = signed_in("admin")
  troupe = Troupe { dee, ann: dee, bo: dee, play_id: dee.send(Server.plays.start("Alone")) }
  stage = troupe.add_scene("The wood", [puck_says("Ay."), puck_says("No.")])
  dee.send(Server.company.set_cast(troupe.play_id, "PUCK", troupe.cast_list().players[0].id, true))
  stage
}

// Sends three calls at once, starting with the one at `lead`. The replies are in the calls' order.
fn race(lead: Int, send: concurrent fn(Int) -> Reply) -> List<Reply> {
  replies = tasks.map_index(3, turn => send((lead + turn) % 3))
  List.filled_by(3, actor => copy replies[(actor + 3 - lead) % 3])
}

test "an attempt that races a new cue, or a cut of its cue, never leaves the speech learned" {
  lead = each(0..3)
  with_server(() => {
    stage = solo()
    Troupe { dee, play_id, .. } = stage.troupe
    (cue, place) = (stage.speech(0), stage.place(1))
    dee.send(Server.rehearsal.choose_prompt(place, 1, :off_book))
    trying = Server.rehearsal.attempt(place, Conditions { revision: 1, prompt: :off_book }, "no")
    change = Edit.of(cue.content, puck_says("Never."))
    simulate(only: [], () => {
      replies = race(lead, actor => match actor {
        0 => dee.post_call(trying)
        1 => dee.post_call(Server.speeches.rewrite(play_id, stage.scene_id, cue.id, change))
        else => dee.post_call(Server.speeches.cut(play_id, stage.scene_id, Seen.of(cue)))
      })

      // Both edits were made from the same screen, so the second to arrive is refused.
      expect replies[1..].count(reply => reply.status() < 300) == 1
    })

    card = dee.send(Server.rehearsal.card(place))
    expect card.conditions == Conditions { revision: 2, prompt: :whole } and not card.is_learned
  })
}

test "an attempt that races a change of prompt counts only for the prompt that was shown" {
  lead = each(0..3)
  with_server(() => {
    stage = solo()
    (dee, place) = (stage.troupe.dee, stage.place(1))
    trying = Server.rehearsal.attempt(place, Conditions { revision: 1, prompt: :whole }, "no")
    simulate(only: [], () => {
      replies = race(lead, actor => match actor {
        0 => dee.post_call(Server.rehearsal.choose_prompt(place, 1, :off_book))
        else => dee.post_call(trying)
      })

      expect replies[1..].count(reply => reply.status() == 200) <= 1
    })

    expect stage.standings(dee, 1) == [:unstarted, :learning(:off_book)]
  })
}

test "whether a choice of prompt or a rewrite arrives first, the speech is shown as changed" {
  lead = each(0..3)
  with_server(() => {
    stage = solo()
    Troupe { dee, play_id, .. } = stage.troupe
    (speech, place) = (stage.speech(1), stage.place(1))
    stage.choose(dee, 1, :half)
    change = Edit.of(speech.content, puck_says("Ay."))
    simulate(only: [], () => {
      _ = race(lead, actor => match actor {
        0 => dee.post_call(Server.speeches.rewrite(play_id, stage.scene_id, speech.id, change))
        else => dee.post_call(Server.rehearsal.choose_prompt(place, 1, :off_book))
      })
    })

    expect stage.standings(dee, 1) == [:unstarted, :reset]
  })
}

test "an attempt is saved once, and progress lasts, if the server crashes or its disk fails" {
  set_time_limit(5m)
  with_server(() => {
    stage = staged()
    ann = stage.troupe.ann
    stage.learn(ann, 1)
    trying = Server.rehearsal.attempt(stage.place(3), stage.card(ann, 3).conditions, lady)
    same_call = ann.with_header("idempotency-key", "first-try")
    _ = simulate(() => same_call.post_call(trying))
    expect same_call.send(trying).is_right

    kill()
    start([])
    expect stage.standings(ann, 3) == [:learned, :learning(:half), :unstarted]
  })
}

// ## Runs

test "of several answers to one speech of a run, just one is taken, and only it counts" {
  lead = each(0..3)
  with_server(() => {
    stage = solo()
    Troupe { dee, play_id, .. } = stage.troupe
    stage.start_run(dee)
    turn = stage.turn(dee)
    answers: List<rehearsal.Attempt?> = ["ay", "no", none]
    var is_right = false
    simulate(only: [], () => {
      replies = race(
        lead,
        actor => dee.post_call(
          Server.run_through.answer(play_id, stage.scene_id, turn, answers[actor])
        ),
      )
      expect replies.count(reply => reply.status() == 200) == 1
      is_right = replies[0].status() == 200
    })

    effort = stage.report().speeches[0].efforts[0]
    expect (effort.standing is :learned) == is_right
      and effort.misses == if is_right { 0 } else { 1 }
    expect stage.turn(dee).position == 1
  })
}

test "a last answer that races a rewrite and a fresh start never leaves the scene run clean" {
  lead = each(0..3)
  with_server(() => {
    stage = solo()
    Troupe { dee, play_id, .. } = stage.troupe
    stage.run(dee, ["ay"])
    (turn, speech) = (stage.turn(dee), stage.speech(1))
    change = Edit.of(speech.content, puck_says("Never."))
    var was_taken = false
    simulate(only: [], () => {
      replies = race(lead, actor => match actor {
        0 => dee.post_call(Server.run_through.answer(play_id, stage.scene_id, turn, "no"))
        1 => dee.post_call(Server.speeches.rewrite(play_id, stage.scene_id, speech.id, change))
        else => dee.post_call(Server.run_through.start(play_id, stage.scene_id))
      })

      was_taken = replies[0].status() == 200
    })

    expect stage.standings(dee, 1) == [:learned, if was_taken { :reset } else { :unstarted }]
    stage.learn(dee, 1)
    report = stage.report()
    expect report.is_ready and not report.is_run_clean
    expect (report.runners[0].result is not none) == was_taken
  })
}

test "of several starts from different speeches, one run is left, and it's taken as a whole" {
  lead = each(0..3)
  with_server(() => {
    stage = solo()
    Troupe { dee, play_id, .. } = stage.troupe
    stage.start_run(dee)
    (turn, ids) = (stage.turn(dee), stage.speeches().map(speech => speech.id))
    var was_taken = false
    simulate(only: [], () => {
      replies = race(lead, actor => match actor {
        2 => dee.post_call(Server.run_through.answer(play_id, stage.scene_id, turn, "ay"))
        else => dee.post_call(Server.run_through.start(play_id, stage.scene_id, ids[actor]))
      })

      expect replies[..2].all(reply => reply.status() == 200)
      was_taken = replies[2].status() == 200
    })

    expect (stage.standings(dee, 0)[0] is :learned) == was_taken
    card = stage.cue_card(dee) else panic("one of the runs is open")
    expect card.turn.position == 0 and card.turn.run_id != turn.run_id
    for _ in 0..card.total { _ = stage.answer(dee, none) }
    expect stage.report().runners[0].result is some(last)
      and last.missed == ids[2 - card.total..]
      and last.is_from_part_way == (card.total == 1)
  })
}

test "an answer and his place are saved together and once, if the server crashes or its disk fails" {
  set_time_limit(5m)
  with_server(() => {
    stage = solo()
    Troupe { dee, play_id, .. } = stage.troupe
    stage.start_run(dee)
    calling = Server.run_through.answer(play_id, stage.scene_id, stage.turn(dee), none)
    same_call = dee.with_header("idempotency-key", "first-answer")
    _ = simulate(() => same_call.post_call(calling))
    expect same_call.send(calling) == :prompted("Ay.")

    kill()
    start([])
    expect stage.turn(dee).position == 1 and stage.report().speeches[0].efforts[0].misses == 1
  })
}
