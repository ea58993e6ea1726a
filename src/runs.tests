// Results, as a student and his director are told them.
import server/scenarios { TestClient, wait }
import ../share/script { Content }
import ./company
import ./lines { SceneLines }
import ./main { with_server }
import ./run_through
import ./speeches
import ./troupe { Stage, Troupe, oberon, run_clean, staged, titania }

with scenarios

fn own_view(stage: Stage, student: TestClient) -> SceneLines {
  student.send(Server.lines.mine(stage.troupe.play_id))[0]
}

fn describe(last: RunResult?) -> Text {
  shown = last else return "not run"
  start = if shown.is_from_part_way { " from part way" } else { "" }
  "{shown.right} of {shown.total}{start}{if shown.is_up_to_date { "" } else { ", out of date" }}"
}

// What Dee is told, with the students in the order of their names.
fn told(stage: Stage) -> Text {
  report = stage.report()
  state = match (report.is_ready, report.is_run_clean) {
    (true, true) => "clean"
    (true, false) => "ready"
    (false, false) => "neither"
    (false, true) => panic("it's run clean, but not ready")
  }

  "{state}; {report.runners.map(it => "{it.name}: {describe(it.result)}").sorted().join("; ")}"
}

const all_clean = "clean; Ann: 3 of 3; Bo: 3 of 3"

test "a scene is run clean once everyone in it has run it with no miss" {
  with_server(() => {
    stage = staged()
    Troupe { ann, bo, .. } = stage.troupe
    stage.run(ann, titania[..2])
    expect told(stage) == "neither; Ann: not run; Bo: not run"
    expect own_view(stage, ann).open_run
      == OpenRun { answered: 2, total: 3, is_from_part_way: false, why_out_of_date: none }
    _ = stage.answer(ann, titania[2])
    expect told(stage) == "neither; Ann: 3 of 3; Bo: not run"
    expect describe(own_view(stage, ann).result) == "3 of 3" and own_view(stage, bo).result is none

    for at in [0, 2, 4] { stage.learn(bo, at) }
    expect told(stage) == "ready; Ann: 3 of 3; Bo: not run"
    stage.run(bo, oberon)
    expect told(stage) == all_clean
    expect told(stage.troupe.add_scene("Empty", [])) == "neither; "
  })
}

test "a finished run replaces the result, which has when it began and what was missed" {
  with_server(() => {
    stage = run_clean()
    ann = stage.troupe.ann
    wait(1h)
    began = Clock.now()
    stage.run(ann, [titania[0], "then I must be my lady"])
    wait(1h)
    _ = stage.answer(ann, none)
    expect told(stage) == "ready; Ann: 1 of 3; Bo: 3 of 3"
    shown = own_view(stage, ann)
    expect shown.lines.map(line => line.is_rusty) == [false, true, true]
    expect shown.result is some(last)
      and last.missed == [stage.speech(3).id, stage.speech(5).id]
      and began <= last.began < began + 1m

    stage.learn(ann, 3)
    expect own_view(stage, ann) == shown
    stage.rewrite(1, "Begone.")
    expect own_view(stage, ann).result is some(last) and last.missed.is_empty()
    expect told(stage) == "neither; Ann: 1 of 3, out of date; Bo: 3 of 3, out of date"
  })
}

test "a miss in an abandoned run keeps a scene from being run clean, until a run mends it" {
  with_server(() => {
    stage = run_clean()
    ann = stage.troupe.ann
    stage.run(ann, [none])
    stage.start_run(ann)
    expect told(stage) == "ready; Ann: 3 of 3; Bo: 3 of 3"
    _ = stage.answer(ann, titania[0])
    expect told(stage) == all_clean
  })
}

test "a result with a miss isn't clean, even once nothing is rusty" {
  with_server(() => {
    stage = run_clean()
    ann = stage.troupe.ann
    stage.run(ann, [none, titania[1], titania[2]])
    stage.run(ann, titania[..1])
    expect stage.rusty() == [] and told(stage) == "ready; Ann: 2 of 3; Bo: 3 of 3"
  })
}

test "a reset puts a result out of date for good, even once the speech is learned again" {
  with_server(() => {
    stage = run_clean()
    stage.rewrite(2, "Tarry, rash wanton: am not I thy lord!")
    expect told(stage) == all_clean
    for text in [
      "Tarry, rash wanton: am not I thy king!",
      "Tarry, rash wanton: am not I thy lord!",
    ] {
      stage.rewrite(2, text)
      expect told(stage) == "neither; Ann: 3 of 3, out of date; Bo: 3 of 3, out of date"
    }

    stage.learn(stage.troupe.bo, 2)
    stage.learn(stage.troupe.ann, 3)
    expect told(stage) == "ready; Ann: 3 of 3, out of date; Bo: 3 of 3, out of date"
  })
}

test "a result is out of date just while his speeches aren't the same ones" {
  with_server(() => {
    stage = run_clean()
    Troupe { dee, play_id, .. } = stage.troupe
    dee.send(Server.speeches.add(play_id, stage.scene_id, none, [
      Content { part: "TITANIA", text: "Fairies, away!" },
    ]))
    expect told(stage) == "neither; Ann: 3 of 3, out of date; Bo: 3 of 3"
    stage.cut(6)
    expect told(stage) == all_clean
    stage.troupe.cast("Ann", "TITANIA", is_cast: false)
    expect told(stage) == "neither; Bo: 3 of 3"
    stage.troupe.cast("Ann", "TITANIA")
    expect told(stage) == all_clean
  })
}

test "a move that resets none of his speeches still puts them out of order" {
  with_server(() => {
    troupe = staged().troupe
    (cue, reply) =
      (Content { part: "OBERON", text: "Ay." }, Content { part: "TITANIA", text: "Ay." })
    stage = troupe.add_scene("Echoes", [cue, reply, reply])
    stage.run(troupe.ann, ["ay", "ay"])
    for expected in ["2 of 2, out of date", "2 of 2"] {
      troupe.dee.send(
        Server.speeches.move(troupe.play_id, stage.scene_id, stage.speech(1).id, none)
      )
      expect told(stage) == "neither; Ann: {expected}; Bo: not run"
      expect stage.standings(troupe.ann, 1) == [:learned, :learned]
    }
  })
}

test "a second part puts a result out of date, and being rusty in it ends with the casting" {
  with_server(() => {
    stage = run_clean()
    ann = stage.troupe.ann
    stage.troupe.cast("Ann", "OBERON")
    expect told(stage) == "neither; Ann: 3 of 3, out of date; Bo: 3 of 3"
    stage.learn(ann, 0)
    stage.run(ann, [none])
    expect stage.rusty() == [0]
    stage.troupe.cast("Ann", "OBERON", is_cast: false)
    expect told(stage) == all_clean
  })
}

test "a student who leaves and joins again has no result and no open run" {
  with_server(() => {
    stage = run_clean()
    Troupe { ann, play_id, .. } = stage.troupe
    stage.start_run(ann)
    turn = stage.turn(ann)
    ann.send(Server.company.leave(play_id))
    stage.troupe.let_in(ann)
    stage.troupe.cast("Ann", "TITANIA")
    expect told(stage) == "neither; Ann: not run; Bo: 3 of 3"
      and own_view(stage, ann).open_run is none
    stage.start_run(ann)
    expect stage.answer_at(ann, turn, titania[0]) fails _
  })
}

test "a run of 500 speeches is scored, and leaves the runs of another scene alone" {
  set_time_limit(2m)
  with_server(() => {
    stage = run_clean()
    ann = stage.troupe.ann
    stage.run(ann, titania[..1])
    earlier = own_view(stage, ann)

    long = stage.troupe.add_scene("The vigil", List.filled_by(500, n => Content {
      part: "TITANIA",
      text: "Hour {n}.",
    }))

    long.start_run(ann)
    first = long.turn(ann)
    for position in 0..500 {
      _ = long.answer_at(
        ann,
        run_through.Turn { ..first, position },
        if position < 499 { "hour {position}" } else { none },
      )
    }

    expect told(long) == "neither; Ann: 499 of 500" and long.rusty() == []
    expect long.standings(ann, 0).count(it => it is :learned) == 499
    expect own_view(stage, ann) == earlier
  })
}

// ## From part way

test "a run from part way is his latest result, until he next runs the whole scene" {
  with_server(() => {
    stage = staged()
    ann = stage.troupe.ann
    for at in [1, 3, 5] { stage.learn(ann, at) }
    stage.run(ann, [none, titania[1], none])
    stage.run_from(ann, 3, [none, titania[2]])
    fourth = stage.speech(3).id
    expect told(stage) == "neither; Ann: 1 of 2 from part way; Bo: not run"
    expect own_view(stage, ann).result is some(last)
      and last.missed == [fourth]
      and last.began_at == fourth
    expect stage.rusty() == [1, 3]

    stage.start_run(ann)
    stage.choose(ann, 1, :half)
    expect told(stage) == "neither; Ann: 1 of 2 from part way; Bo: not run"
    stage.run_from(ann, 1, titania)
    expect told(stage) == "neither; Ann: 3 of 3; Bo: not run"
    expect own_view(stage, ann).result is some(last) and last.began_at is none
  })
}

test "a result from part way is out of date only for changes from its first speech on" {
  with_server(() => {
    stage = staged()
    Troupe { dee, ann, play_id, .. } = stage.troupe
    stage.run_from(ann, 3, titania[1..])
    stands = "neither; Ann: 2 of 2 from part way; Bo: not run"
    stale = "neither; Ann: 2 of 2 from part way, out of date; Bo: not run"
    stage.rewrite(0, "Ill met by moonlight, proud queen.")
    expect told(stage) == stands

    added: List<Content> = [Content { part: "TITANIA", text: "Fairies, away!" }]
    dee.send(Server.speeches.add(play_id, stage.scene_id, none, added))
    expect told(stage) == stale
    stage.cut(6)
    expect told(stage) == stands
    dee.send(Server.speeches.add(play_id, stage.scene_id, stage.speech(0).id, added))
    expect told(stage) == stands

    if each(false, true) { stage.cut(4) } else { stage.rewrite(6, "Never.") }
    expect told(stage) == stale
    expect own_view(stage, ann).result is some(last) and last.began_at is none
  })
}

test "runs from part way never add up to a scene that's run clean" {
  with_server(() => {
    stage = staged()
    Troupe { ann, bo, .. } = stage.troupe
    stage.run(bo, oberon)
    match each(0..4) {
      0 => stage.learn(ann, 1)
      1 => stage.run(ann, titania[..1])
      2 => stage.run(ann, [titania[0], titania[1], none])
      else => {
        stage.run(ann, titania)
        stage.rewrite(5, "Never.")
        stage.rewrite(5, "Not for thy fairy kingdom.")
        stage.learn(ann, 5)
      }
    }

    stage.run_from(ann, 3, titania[1..])
    expect told(stage) == "ready; Ann: 2 of 2 from part way; Bo: 3 of 3"
    stage.run_from(ann, 1, titania)
    expect told(stage) == all_clean
  })
}

test "a scene that was run clean stays so after a run from part way, unless that has a miss" {
  with_server(() => {
    stage = run_clean()
    ann = stage.troupe.ann
    stage.run_from(ann, 5, titania[2..])
    expect told(stage) == "clean; Ann: 1 of 1 from part way; Bo: 3 of 3"
    stage.run_from(ann, 3, [none, titania[2]])
    stage.run_from(ann, 3, titania[1..2])
    expect stage.rusty() == [] and told(stage) == "ready; Ann: 1 of 2 from part way; Bo: 3 of 3"
    _ = stage.answer(ann, titania[2])
    expect told(stage) == "clean; Ann: 2 of 2 from part way; Bo: 3 of 3"
  })
}

test "a run from part way that clears Rusty brings back Run clean, unless he finished with a miss" {
  with_server(() => {
    stage = run_clean()
    (ann, has_finished) = (stage.troupe.ann, each(false, true))
    stage.run(ann, [titania[0], none])
    if has_finished { _ = stage.answer(ann, titania[2]) }
    expect stage.rusty() == [3] and not stage.report().is_run_clean
    stage.run_from(ann, 3, titania[1..])
    expect stage.rusty() == [] and stage.report().is_run_clean == not has_finished
  })
}

test "a result from part way counts as whole once his earlier speeches are cut" {
  with_server(() => {
    stage = staged()
    Troupe { ann, bo, .. } = stage.troupe
    stage.run_from(ann, 3, titania[1..])
    stage.cut(1)
    stage.run(bo, oberon)
    expect told(stage) == "clean; Ann: 2 of 2 from part way; Bo: 3 of 3"
  })
}
