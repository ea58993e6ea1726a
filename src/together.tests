// What happens between people: acting at once, in any order, and on a server that fails.
import calls { Edit, Seen }
import tasks
import server/scenarios { Reply, kill, start }
import ../share/script { Content }
import ./account { signed_in }
import ./main { with_server }
import ./rehearsal { Conditions }
import ./company
import ./plays
import ./run_through
import ./speeches
import ./troupe { Stage, Troupe, gather, lady, staged }

with scenarios

test "whether an attempt or a rewrite arrives first, the new wording isn't learned" {
  lead = each(0..3)
  with_server(() => {
    stage = staged()
    Troupe { dee, ann, bo, play_id } = stage.troupe
    stage.choose(ann, 3, :off_book)
    trying = Server.rehearsal.attempt(stage.place(3), stage.card(ann, 3).conditions, lady)
    speech = stage.speech(3)
    change =
      Edit.of(speech.content, Content { ..speech.content, text: "Then I must be thy queen." })
    rewriting = Server.speeches.rewrite(play_id, stage.scene_id, speech.id, change)
    simulate(only: [], () => {
      _ = tasks.map_index(3, turn => match (lead + turn) % 3 {
        0 => { _ = ann.post_call(trying) }
        1 => { _ = dee.send(rewriting) }
        else => stage.learn(bo, 2)
      })
    })

    expect stage.standings(ann, 3) == [:unstarted, :reset, :unstarted]
    expect stage.standings(bo, 2) == [:unstarted, :learned, :unstarted]
  })
}

test "one prompted attempt, sent from several screens at once, counts once" {
  screens = each(2, 3, 5)
  with_server(() => {
    stage = staged()
    ann = stage.troupe.ann
    trying = Server.rehearsal.attempt(stage.place(3), stage.card(ann, 3).conditions, lady)
    simulate(only: [], () => {
      replies = tasks.map_index(screens, _ => ann.post_call(trying))
      expect replies.count(reply => reply.status() == 200) == 1
    })

    expect stage.standings(ann, 3) == [:unstarted, :learning(:half), :unstarted]
  })
}

// The admin directs, and plays the only part. That's quick to set up, so each call can lead in
// turn.
fn solo() -> Stage {
  dee = signed_in("admin")
  troupe = Troupe { dee, ann: dee, bo: dee, play_id: dee.send(Server.plays.start("Alone")) }
  stage = troupe.add_scene("The wood", [content_of(:ay), content_of(:no)])
  dee.send(Server.company.set_cast(troupe.play_id, "PUCK", troupe.cast_list().players[0].id, true))
  stage
}

// Sends three calls at once, starting with the one at `lead`. The replies are in the calls' order.
fn race(lead: Int, send: concurrent fn(Int) -> Reply) -> List<Reply> {
  replies = tasks.map_index(3, turn => send((lead + turn) % 3))
  List.filled_by(3, actor => copy replies[(actor + 3 - lead) % 3])
}

test "an attempt that races a new cue, or a cut of its cue, never leaves the speech learned" {
  lead = each(0..3)
  with_server(() => {
    stage = solo()
    Troupe { dee, play_id, .. } = stage.troupe
    (cue, place) = (stage.speech(0), stage.place(1))
    dee.send(Server.rehearsal.choose_prompt(place, 1, :off_book))
    trying = Server.rehearsal.attempt(place, Conditions { revision: 1, prompt: :off_book }, "no")
    change = Edit.of(cue.content, content_of(:now_count))
    simulate(only: [], () => {
      replies = race(lead, actor => match actor {
        0 => dee.post_call(trying)
        1 => dee.post_call(Server.speeches.rewrite(play_id, stage.scene_id, cue.id, change))
        else => dee.post_call(Server.speeches.cut(play_id, stage.scene_id, Seen.of(cue)))
      })

      // Both edits were made from the same screen, so the second to arrive is refused.
      expect replies[1..].count(reply => reply.status() < 300) == 1
    })

    card = dee.send(Server.rehearsal.card(place))
    expect card.conditions == Conditions { revision: 2, prompt: :whole } and not card.is_learned
  })
}

test "an attempt that races a change of prompt counts only for the prompt that was shown" {
  lead = each(0..3)
  with_server(() => {
    stage = solo()
    (dee, place) = (stage.troupe.dee, stage.place(1))
    trying = Server.rehearsal.attempt(place, Conditions { revision: 1, prompt: :whole }, "no")
    simulate(only: [], () => {
      replies = race(lead, actor => match actor {
        0 => dee.post_call(Server.rehearsal.choose_prompt(place, 1, :off_book))
        else => dee.post_call(trying)
      })

      expect replies[1..].count(reply => reply.status() == 200) <= 1
    })

    expect stage.standings(dee, 1) == [:unstarted, :learning(:off_book)]
  })
}

test "whether a choice of prompt or a rewrite arrives first, the speech is shown as changed" {
  lead = each(0..3)
  with_server(() => {
    stage = solo()
    Troupe { dee, play_id, .. } = stage.troupe
    (speech, place) = (stage.speech(1), stage.place(1))
    stage.choose(dee, 1, :half)
    change = Edit.of(speech.content, content_of(:ay))
    simulate(only: [], () => {
      _ = race(lead, actor => match actor {
        0 => dee.post_call(Server.speeches.rewrite(play_id, stage.scene_id, speech.id, change))
        else => dee.post_call(Server.rehearsal.choose_prompt(place, 1, :off_book))
      })
    })

    expect stage.standings(dee, 1) == [:unstarted, :reset]
  })
}

test "an attempt is saved once, and progress lasts, if the server crashes or its disk fails" {
  set_time_limit(5m)
  with_server(() => {
    stage = staged()
    ann = stage.troupe.ann
    stage.learn(ann, 1)
    trying = Server.rehearsal.attempt(stage.place(3), stage.card(ann, 3).conditions, lady)
    same_call = ann.with_header("idempotency-key", "first-try")
    _ = simulate(() => same_call.post_call(trying))
    expect same_call.send(trying).is_right

    kill()
    start([])
    expect stage.standings(ann, 3) == [:learned, :learning(:half), :unstarted]
  })
}

// ## Runs

test "of several answers to one speech of a run, just one is taken, and only it counts" {
  lead = each(0..3)
  with_server(() => {
    stage = solo()
    Troupe { dee, play_id, .. } = stage.troupe
    stage.start_run(dee)
    turn = stage.turn(dee)
    answers: List<rehearsal.Attempt?> = ["ay", "no", none]
    var is_right = false
    simulate(only: [], () => {
      replies = race(
        lead,
        actor => dee.post_call(
          Server.run_through.answer(play_id, stage.scene_id, turn, answers[actor])
        ),
      )
      expect replies.count(reply => reply.status() == 200) == 1
      is_right = replies[0].status() == 200
    })

    effort = stage.report().speeches[0].efforts[0]
    expect (effort.standing is :learned) == is_right
      and effort.misses == if is_right { 0 } else { 1 }
    expect stage.turn(dee).position == 1
  })
}

test "a last answer that races a rewrite and a fresh start never leaves the scene run clean" {
  lead = each(0..3)
  with_server(() => {
    stage = solo()
    Troupe { dee, play_id, .. } = stage.troupe
    stage.run(dee, ["ay"])
    (turn, speech) = (stage.turn(dee), stage.speech(1))
    change = Edit.of(speech.content, content_of(:now_count))
    var was_taken = false
    simulate(only: [], () => {
      replies = race(lead, actor => match actor {
        0 => dee.post_call(Server.run_through.answer(play_id, stage.scene_id, turn, "no"))
        1 => dee.post_call(Server.speeches.rewrite(play_id, stage.scene_id, speech.id, change))
        else => dee.post_call(Server.run_through.start(play_id, stage.scene_id))
      })

      was_taken = replies[0].status() == 200
    })

    expect stage.standings(dee, 1) == [:learned, if was_taken { :reset } else { :unstarted }]
    stage.learn(dee, 1)
    report = stage.report()
    expect report.is_ready and not report.is_run_clean
    expect (report.runners[0].result is not none) == was_taken
  })
}

test "of several starts from different speeches, one run is left, and it's taken as a whole" {
  lead = each(0..3)
  with_server(() => {
    stage = solo()
    Troupe { dee, play_id, .. } = stage.troupe
    stage.start_run(dee)
    (turn, ids) = (stage.turn(dee), stage.speeches().map(speech => speech.id))
    var was_taken = false
    simulate(only: [], () => {
      replies = race(lead, actor => match actor {
        2 => dee.post_call(Server.run_through.answer(play_id, stage.scene_id, turn, "ay"))
        else => dee.post_call(Server.run_through.start(play_id, stage.scene_id, ids[actor]))
      })

      expect replies[..2].all(reply => reply.status() == 200)
      was_taken = replies[2].status() == 200
    })

    expect (stage.standings(dee, 0)[0] is :learned) == was_taken
    card = stage.cue_card(dee) else panic("one of the runs is open")
    expect card.turn.position == 0 and card.turn.run_id != turn.run_id
    for _ in 0..card.total { _ = stage.answer(dee, none) }
    expect stage.report().runners[0].result is some(last)
      and last.missed == ids[2 - card.total..]
      and last.is_from_part_way == (card.total == 1)
  })
}

test "an answer and his place are saved together and once, if the server crashes or its disk fails" {
  set_time_limit(5m)
  with_server(() => {
    stage = solo()
    Troupe { dee, play_id, .. } = stage.troupe
    stage.start_run(dee)
    calling = Server.run_through.answer(play_id, stage.scene_id, stage.turn(dee), none)
    same_call = dee.with_header("idempotency-key", "first-answer")
    _ = simulate(() => same_call.post_call(calling))
    expect same_call.send(calling) == :prompted("Ay.")

    kill()
    start([])
    expect stage.turn(dee).position == 1 and stage.report().speeches[0].efforts[0].misses == 1
  })
}

// ## A plain model

// "Ay." and "AY!" have the same words. The two long ones differ, but give the same cue.
table Sample | text: Str                    | words: Int | cue: Int {
  ay         | "Ay."                        | 1          | 1
  loud_ay    | "AY!"                        | 1          | 1
  no         | "No."                        | 2          | 2
  now_count  | "Now 1 2 3 4 5 6 7 8 9 10."  | 3          | 3
  then_count | "Then 1 2 3 4 5 6 7 8 9 10." | 4          | 3
}

type Step = learn(u8) | rewrite(u8, Sample) | insert(u8, Sample) | cut(u8) | move_to_end(u8)
type Steps = List<Step> where it.size <= 20

// `known` is the words and the cue with which the speech was learned, while it still has them.
data Modeled { sample: Sample, known: (Int, Int)? = none }

fn wording(model: [Modeled], at: Int) -> (Int, Int) {
  (model[at].sample.words, if at == 0 { 0 } else { model[at - 1].sample.cue })
}

fn content_of(sample: Sample) -> Content { Content { part: "PUCK", text: sample.text } }

fn take_step(stage: Stage, edit model: List<Modeled>, step: Step) {
  Troupe { dee, ann, play_id, .. } = stage.troupe
  at = match step {
    :learn(n) | :rewrite(n, _) | :insert(n, _) | :cut(n) | :move_to_end(n) => Int(n) % model.size
  }

  match step {
    :learn(_) => {
      stage.learn(ann, at)
      model[at].known = wording(model, at)
    }
    :rewrite(_, sample) => {
      stage.rewrite(at, sample.text)
      model[at].sample = sample
    }
    :insert(_, sample) => {
      dee.send(Server.speeches.add(play_id, stage.scene_id, stage.speech(at).id, [
        content_of(sample),
      ]))
      model.insert(at, Modeled { sample })
    }
    :cut(_) => {
      stage.cut(at)
      _ = model.remove(at)
    }
    :move_to_end(_) => {
      dee.send(Server.speeches.move(play_id, stage.scene_id, stage.speech(at).id, none))
      moved = model.remove(at)
      model.push(moved)
    }
  }

  for position in 0..model.size {
    if model[position].known != wording(model, position) { model[position].known = none }
  }
}

test "after any run of edits and practice, just the right speeches are learned" (steps: Steps) {
  set_time_limit(5m)
  with_server(() => {
    stage = gather().add_scene("The wood", Sample.all.map(content_of))
    stage.troupe.cast("Ann", "PUCK")
    var model = Sample.all.map(sample => Modeled { sample })
    for at in 0..5 { take_step(stage, edit model, :learn(u8(at))) }

    for step in steps {
      if model.is_empty() { return }
      take_step(stage, edit model, step)
      expect stage.report().speeches.map(it => it.status is :learned)
        == model.map(it => it.known is not none)
    }
  })
}
