// Runs, practice, edits and casting in any order, against a plain model. The model has no
// revisions: each edit marks what it spoils.
import server/scenarios { TestClient }
import ../share/script { Content }
import ./main { with_server }
import ./rehearsal { Attempt }
import ./speeches
import ./troupe { Stage, Troupe, gather }

with scenarios

table Part | label: Str {
  puck     | "PUCK"
  fairy    | "FAIRY"
}

table Student | label: Str {
  ann         | "Ann"
  bo          | "Bo"
}

type Word = ay | no

type Step =
  | start(Student)
  | start_from(Student, u8)
  | answer(Student, is_right: Bool)
  | finish(Student)
  | run_again(Student)
  | run_from(Student, u8)
  | learn(Student, u8)
  | recast(Student, Part)
  | rewrite(u8, Word)
  | append(Part)
  | cut(u8)
  | move_to_end(u8)

type Steps = List<Step> where it.size <= 16

type Known = unstarted | changed | tried | learned | rusty

// `known` has an item for each student.
data Line {
  id: Text,
  part: Part,
  word: Word,
  cue: Word? = none,
  known: [Known; 2] = [:unstarted, :unstarted],
}

data Run { ids: List<Text>, is_part_way: Bool, answers: List<Bool> = [], was_reset: Bool = false }

// `finished` has every run that he has finished, in order.
data Player { parts: List<Part>, open: Run? = none, finished: List<Run> = [] }
data Model { lines: List<Line> = [], players: List<Player> }

fn Student.client(self, stage: Stage) -> TestClient {
  if self is :ann { stage.troupe.ann } else { stage.troupe.bo }
}

fn Model.own(self, who: Student) -> List<Line> {
  @lines.filter(line => @players[Int(who)].parts.has(line.part))
}

fn Model.stands(self, who: Student, run: Run) -> Bool {
  ids = @own(who).map(line => line.id)
  first = if run.is_part_way { ids.find(run.ids[0]) else return false } else { 0 }
  not run.was_reset and run.ids == ids[first..]
}

fn Model.has_said_all(self, who: Student, run: Run) -> Bool {
  @stands(who, run) and run.ids.size == @own(who).size and not run.answers.has(false)
}

fn Model.start(edit self, stage: Stage, who: Student) {
  own = @own(who)
  if own.is_empty() or own.any(line => line.known[Int(who)] is :changed) {
    expect stage.start_run(who.client(stage)) fails _
    return
  }

  stage.start_run(who.client(stage))
  @players[Int(who)].open = Run { ids: own.map(line => line.id), is_part_way: false }
}

fn Model.start_from(edit self, stage: Stage, who: Student, at: Int) {
  own = @own(who)
  first = own.find_where(line => line.id == @lines[at].id) else {
    expect stage.start_from(who.client(stage), at) fails _
    return
  }

  if own[first..].any(line => line.known[Int(who)] is :changed) {
    expect stage.start_from(who.client(stage), at) fails _
    return
  }

  stage.start_from(who.client(stage), at)
  @players[Int(who)].open = Run { ids: own[first..].map(line => line.id), is_part_way: first > 0 }
}

// Returns whether he had a run that took the answer.
fn Model.answer(edit self, stage: Stage, who: Student, is_right: Bool) -> Bool {
  takes_one = @players[Int(who)].open is some(open) and @stands(who, open)
  expect (stage.cue_card(who.client(stage)) is not none) == takes_one
  if not takes_one { return false }

  var run = @players[Int(who)].open.take() else panic("it's open")
  edit line =
    @lines[@lines.find_where(it => it.id == run.ids[run.answers.size]) else panic("it stands")]
  _ = stage.answer(who.client(stage), Attempt(if is_right { line.word.name } else { "er" }))
  line.known[Int(who)] = match line.known[Int(who)] {
    _ if is_right => :learned
    :learned | :rusty => :rusty
    else => :tried
  }

  run.answers.push(is_right)
  edit player = @players[Int(who)]
  if run.answers.size == run.ids.size { player.finished.push(run) } else { player.open = run }
  true
}

fn Model.reset(edit self, at: Int) {
  for edit known in @lines[at].known {
    if known is not :unstarted { known = :changed }
  }

  for edit player in @players {
    if edit player.open is some(run) and run.ids.has(@lines[at].id) { run.was_reset = true }
    for edit run in player.finished {
      if run.ids.has(@lines[at].id) { run.was_reset = true }
    }
  }
}

fn Model.take_step(edit self, stage: Stage, step: Step) {
  Troupe { dee, play_id, .. } = stage.troupe
  size = @lines.size
  match step {
    :start(who) => @start(stage, who)
    :start_from(who, n) => @start_from(stage, who, Int(n) % size)
    :answer(who, is_right) => _ = @answer(stage, who, is_right)
    :finish(who) => while @answer(stage, who, true) {}
    :run_again(who) => {
      @start(stage, who)
      while @answer(stage, who, true) {}
    }
    :run_from(who, n) => {
      @start_from(stage, who, Int(n) % size)
      while @answer(stage, who, true) {}
    }
    :learn(who, n) => {
      at = Int(n) % size
      if not @players[Int(who)].parts.has(@lines[at].part) { return }
      stage.learn(who.client(stage), at)
      if @lines[at].known[Int(who)] is not :rusty { @lines[at].known[Int(who)] = :learned }
      @players[Int(who)].open = none
    }
    :recast(who, part) => {
      edit parts = @players[Int(who)].parts
      if not @lines.any(line => line.part == part) { return }
      stage.troupe.cast(who.label, part.label, not parts.has(part))
      if parts.has(part) { parts.retain(it => it != part) } else { parts.push(part) }
    }
    :rewrite(n, word) => {
      at = Int(n) % size
      stage.rewrite(at, word.name)
      if @lines[at].word != word { @reset(at) }
      @lines[at].word = word
    }
    :append(part) => {
      dee.send(Server.speeches.add(play_id, stage.scene_id, none, [
        Content { part: part.label, text: "ay" },
      ]))
      @lines.push(Line { id: stage.speech(size).id, part, word: :ay })
    }
    :cut(n) => if size > 1 {
      stage.cut(Int(n) % size)
      _ = @lines.remove(Int(n) % size)
    }
    :move_to_end(n) => {
      moved = @lines.remove(Int(n) % size)
      dee.send(Server.speeches.move(play_id, stage.scene_id, moved.id, none))
      @lines.push(moved)
    }
  }

  for at in 0..@lines.size {
    cue = @lines.get(at - 1)?.word
    if @lines[at].cue != cue { @reset(at) }
    @lines[at].cue = cue
  }
}

fn Model.check(self, stage: Stage) {
  report = stage.report()
  var is_clean = @lines.all(line => @players.any(player => player.parts.has(line.part)))
  for who in Student.all {
    (own, finished) = (@own(who), @players[Int(who)].finished)
    last = finished.last()
    runner = report.runners.first_where(it => it.name == who.label)
    expect (runner is none) == own.is_empty()
    if runner is none { continue }

    efforts = report.speeches.flat_map(speech => speech.efforts.filter(it => it.name == who.label))
    expect efforts.map(it => (it.standing is :learned, it.is_rusty)) == own.map(
      line => (line.known[Int(who)] is :learned | :rusty, line.known[Int(who)] is :rusty)
    )
    expect runner?.result.map(it => (it.right, it.total, it.is_up_to_date))
      == last.map(run => (Int(run.answers.count(it => it)), Int(run.ids.size), @stands(who, run)))
    if runner?.result is some(shown) and last is some(run) {
      expect shown.is_from_part_way == run.is_part_way
      expect shown.began_at == if run.is_part_way and @stands(who, run) { run.ids[0] } else { none }
    }

    last_whole = finished.last_where(run => not run.is_part_way)
    is_clean = is_clean
      and own.all(line => line.known[Int(who)] is :learned)
      and (last is some(run) and @stands(who, run) and not run.answers.has(false))
      and ((last is some(latest) and @has_said_all(who, latest))
        or (last_whole is some(whole) and @has_said_all(who, whole)))
  }

  expect report.is_run_clean == is_clean
}

test "after any runs, practice, edits and casting, the director's report is true" (steps: Steps) {
  set_time_limit(5m)
  with_server(() => {
    stage = gather().add_scene("The wood", [])
    var model = Model { players: [Player { parts: [] }, Player { parts: [] }] }
    for part in [Part.puck, :fairy, :puck, :fairy] { model.take_step(stage, :append(part)) }
    for (who, part) in [(Student.ann, Part.puck), (:bo, :fairy)] {
      for step in [Step.recast(who, part), :run_again(who)] { model.take_step(stage, step) }
    }

    expect stage.report().is_run_clean
    for step in steps {
      model.take_step(stage, step)
      model.check(stage)
    }
  })
}
