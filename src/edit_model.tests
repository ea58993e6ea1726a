// Edits and practice in any order, against a plain model of which speeches are learned.
import server/scenarios
import ../share/script { Content }
import ./main { with_server }
import ./speeches
import ./troupe { Stage, Troupe, gather }

with scenarios

// "Ay." and "AY!" have the same words. The two long ones differ, but give the same cue.
table Sample | text: Str                    | words: Int | cue: Int {
  ay         | "Ay."                        | 1          | 1
  loud_ay    | "AY!"                        | 1          | 1
  no         | "No."                        | 2          | 2
  now_count  | "Now 1 2 3 4 5 6 7 8 9 10."  | 3          | 3
  then_count | "Then 1 2 3 4 5 6 7 8 9 10." | 4          | 3
}

type Step = learn(u8) | rewrite(u8, Sample) | insert(u8, Sample) | cut(u8) | move_to_end(u8)
type Steps = List<Step> where it.size <= 20

// `known` is the words and the cue with which the speech was learned, while it still has them.
data Modeled { sample: Sample, known: (Int, Int)? = none }

fn wording(model: [Modeled], at: Int) -> (Int, Int) {
  (model[at].sample.words, if at == 0 { 0 } else { model[at - 1].sample.cue })
}

fn content_of(sample: Sample) -> Content { Content { part: "PUCK", text: sample.text } }

fn take_step(stage: Stage, edit model: List<Modeled>, step: Step) {
  Troupe { dee, ann, play_id, .. } = stage.troupe
  at = match step {
    :learn(n) | :rewrite(n, _) | :insert(n, _) | :cut(n) | :move_to_end(n) => Int(n) % model.size
  }

  match step {
    :learn(_) => {
      stage.learn(ann, at)
      model[at].known = wording(model, at)
    }
    :rewrite(_, sample) => {
      stage.rewrite(at, sample.text)
      model[at].sample = sample
    }
    :insert(_, sample) => {
      dee.send(Server.speeches.add(play_id, stage.scene_id, stage.speech(at).id, [
        content_of(sample),
      ]))
      model.insert(at, Modeled { sample })
    }
    :cut(_) => {
      stage.cut(at)
      _ = model.remove(at)
    }
    :move_to_end(_) => {
      dee.send(Server.speeches.move(play_id, stage.scene_id, stage.speech(at).id, none))
      moved = model.remove(at)
      model.push(moved)
    }
  }

  for position in 0..model.size {
    if model[position].known != wording(model, position) { model[position].known = none }
  }
}

test "after any run of edits and practice, just the right speeches are learned" (steps: Steps) {
  set_time_limit(5m)
  with_server(() => {
    stage = gather().add_scene("The wood", Sample.all.map(content_of))
    stage.troupe.cast("Ann", "PUCK")
    var model = Sample.all.map(sample => Modeled { sample })
    for at in 0..5 { take_step(stage, edit model, :learn(u8(at))) }

    for step in steps {
      if model.is_empty() { return }
      take_step(stage, edit model, step)
      expect stage.report().speeches.map(it => it.status is :learned)
        == model.map(it => it.known is not none)
    }
  })
}
