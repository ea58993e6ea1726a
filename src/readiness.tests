import server/scenarios
import ./company
import ./main { with_server }
import ./plays { Tally }
import ./troupe { Stage, staged }

with scenarios

fn report(stage: Stage) -> SceneReport {
  stage.troupe.dee.send(Server.readiness.of_scene(stage.troupe.play_id, stage.scene_id))
}

fn statuses(stage: Stage) -> List<Status> { report(stage).speeches.map(speech => speech.status) }

test "a scene is ready once everyone in it has learned it, including an understudy" {
  with_server(() => {
    stage = staged()
    expect not report(stage).is_ready
    stage.learn_all()
    expect report(stage).is_ready

    stage.troupe.cast("Dee", "TITANIA")
    stage.learn(stage.troupe.dee, 1)
    expect statuses(stage) == [:learned, :learned, :learned, :learning]
      and not report(stage).is_ready
    stage.learn(stage.troupe.dee, 3)
    expect report(stage).is_ready
  })
}

test "a scene isn't ready if it's empty, has been rewritten or has lost a player" {
  with_server(() => {
    stage = staged()
    expect not report(stage.troupe.add_scene("Empty", [])).is_ready

    stage.learn_all()
    stage.rewrite(0, "Well met.")
    expect statuses(stage) == [:reset, :reset, :learned, :learned] and not report(stage).is_ready

    stage.learn_all()
    stage.troupe.bo.send(Server.company.leave(stage.troupe.play_id))
    expect statuses(stage) == [:uncast, :learned, :uncast, :learned] and not report(stage).is_ready
  })
}

test "the list of plays counts a student's speeches, and only for the director its ready scenes" {
  with_server(() => {
    stage = staged()
    stage.learn(stage.troupe.ann, 1)
    for_ann = stage.troupe.ann.send(Server.plays.mine())[0]
    expect for_ann.speeches == Tally { done: 1, total: 2 } and for_ann.scenes is none
    expect stage.troupe.dee.send(Server.plays.mine())[0].scenes == Tally { done: 0, total: 1 }
  })
}
