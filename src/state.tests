// These tests break each rule in `State.rules` on purpose. The mutations never do, so nothing else
// would notice if a rule were weakened or removed.
import sim
import ../share/prompts { Prompt }
import ./progress { Wording }

// Dee directs one scene, in which Ann is Hamlet.
pub fn sample_state() -> State {
  var sample = State {}
  sample.plays.insert("play", Play { title: "Hamlet", director_id: "dee", join_code: "A" })
  sample.company.insert(("play", "ann"), Membership { parts: ["HAMLET"] })
  speeches: List<Speech> = [
    Speech { id: "first", content: script.Content { part: "GHOST", text: "Mark me." } },
    Speech { id: "second", content: script.Content { part: "HAMLET", text: "I will." } },
  ]

  sample.scenes.insert(("play", "scene"), Scene { title: "The ghost", speeches })
  sample
}

// Returns whether the rules let `user_id` make this edit.
fn is_allowed(
  user_id: Str,
  role: Int = 0,
  before: State = sample_state(),
  make_edit: fn(edit State),
) -> Bool {
  var after = copy before, tx = saved_state.fake_tx(user_id, Moment.epoch(), role)
  make_edit(edit after)
  saved_state.run_rules(before, after, edit tx)
  tx.broken_rule is none  // It's an Error, whose text() is the rule's message, or else its name.
}

test "only staff can set someone else's name" {
  expect is_allowed("ann", current => current.names.put("ann", "Ann"))
  expect not is_allowed("bo", current => current.names.put("ann", "Ann"))
  expect is_allowed("bo", Role.staff.rank(), current => current.names.put("ann", "Ann"))
}

test "only its director can change a play" {
  renamed = Play { title: "Macbeth", director_id: "dee", join_code: "B" }
  expect is_allowed("dee", current => current.plays.put("play", renamed))
  expect not is_allowed("ann", current => current.plays.put(each("play", "new"), renamed))
  expect not is_allowed("ann", current => current.plays.remove("play"))

  taken_over = Play { ..renamed, director_id: "ann" }
  expect not is_allowed(each("ann", "dee"), current => current.plays.put("play", taken_over))
}

fn play_of(director_id: Str, code: Str) -> Play {
  Play { title: "More", director_id, join_code: code }
}

test "a new play leaves its director within her limit" {
  directed = each(49, 50, 61)
  var before = sample_state()
  for n in 1..directed { before.plays.insert("{n}", play_of("dee", "{n}")) }
  expect is_allowed("dee", before: before, current => current.plays.put("new", play_of("dee", "B")))
    == (directed < 50)
  expect is_allowed("dee", before: before, current => current.plays.put("1", play_of("dee", "B")))
  expect is_allowed("ann", before: before, current => current.plays.put("new", play_of("ann", "B")))
}

test "only the director casts a play" {
  lead = Membership { parts: ["HAMLET"] }
  expect is_allowed("dee", current => current.company.put(("play", "bo"), lead))
  expect not is_allowed(each("ann", "bo"), current => current.company.put(("play", "bo"), lead))
  expect is_allowed("bo", current => current.company.put(("play", "bo"), Membership {}))
  expect is_allowed(each("ann", "dee"), current => current.company.remove(("play", "ann")))
  expect not is_allowed("bo", current => current.company.remove(("play", "ann")))
}

test "only the director changes the script" {
  expect is_allowed("dee", current => current.scenes.remove(("play", "scene")))
  expect not is_allowed("ann", current => current.scenes.remove(("play", "scene")))
  expect not is_allowed("ann", current => current.scenes.put(("play", "new"), Scene {
    title: "Mine",
  }))
}

// Each speech has 4,000 characters, and twice as many bytes.
fn long_scene(speech_count: Int) -> Scene {
  content = Content { part: "ÉÉ", text: "é".repeat(3_995), direction: "ééé" }
  Scene {
    title: "Long",
    speeches: List.filled_by(speech_count, n => Speech { id: "{n}", content }),
  }
}

test "a scene grows only if its play is then within its limit" {
  (elsewhere, earlier, later) = (each(248, 249, 300), each(0..3), each(0..3))
  var before = State {}
  before.plays.insert("play", play_of("dee", "A"))
  before.scenes.insert(("play", "other"), long_scene(elsewhere))
  before.scenes.insert(("play2", "other"), long_scene(1))
  if earlier > 0 { before.scenes.insert(("play", "scene"), long_scene(earlier)) }
  expect is_allowed(
    "dee",
    before: before,
    current => current.scenes.put(("play", "scene"), long_scene(later)),
  ) == (later <= earlier or elsewhere + later <= 250)
}

// Rewrites the ghost's speech, and gives the two speeches these revisions.
fn may_rewrite(text: script.SpeechText, first: Int, second: Int) -> Bool {
  is_allowed("dee", current => {
    _ = current.scenes.update(("play", "scene"), scene => {
      scene.speeches[0].content.text = text
      scene.speeches[0].revision = first
      scene.speeches[1].revision = second
    })
  })
}

test "an edit resets just the speeches whose words or cues it changes" {
  (first, second) = (each(1, 2), each(1, 2))
  expect may_rewrite("Hear me.", first, second) == (first == 2 and second == 2)
  expect may_rewrite("MARK me!", first, second) == (first == 1 and second == 1)
}

test "no two speeches in a scene have the same id" {
  id = each("first", "third")
  var speeches = sample_state().scenes.get(("play", "scene"))?.speeches else []
  speeches.push(Speech { ..speeches[0], id })
  is_added = is_allowed("dee", current => {
    _ = current.scenes.update(("play", "scene"), scene => {
      scene.speeches = script.revised(scene.speeches, speeches)
    })
  })

  expect is_added == (id == "third")
}

const anns_key: ProgressKey = ("play", "scene", "second", "ann")

fn practiced(prompt: Prompt, recital: Text? = none, revision: Int = 1) -> Private<Progress> {
  Private("ann", Progress { revision, wording: Wording { cue: "", text: "" }, prompt, recital })
}

fn with_progress(row: Private<Progress>) -> State {
  var sample = sample_state()
  sample.progress.put(anns_key, row)
  sample
}

fn may_progress(from: Private<Progress>, to: Private<Progress>) -> Bool {
  is_allowed("ann", before: with_progress(from), current => current.progress.put(anns_key, to))
}

test "a student practices only his own part, as it's now worded" {
  expect is_allowed("ann", current => current.progress.put(anns_key, practiced(:half)))
  expect not is_allowed("dee", current => current.progress.put(anns_key, practiced(:half)))
  expect not is_allowed(
    "ann",
    current => current.progress.put(("play", "scene", "first", "ann"), practiced(:half)),
  )
  expect not may_progress(practiced(:whole), practiced(:half, revision: each(0, 2)))
}

test "a speech is learned by typing it right with no prompt, and then stays learned" {
  learned = practiced(:off_book, "i will")
  expect may_progress(practiced(:off_book), learned)
  expect not may_progress(practiced(:blanks), learned)
  expect not may_progress(practiced(:off_book), practiced(:off_book, "I"))
  expect not may_progress(practiced(:off_book, "i will", revision: 0), learned)
  expect not is_allowed("ann", current => current.progress.put(anns_key, learned))
  expect not may_progress(learned, practiced(:off_book))
}

test "a speech that was learned when & was punctuation stays learned" {
  learned = practiced(:off_book, "salt pepper")
  var before = with_progress(learned)
  _ = before.scenes.update(("play", "scene"), scene => {
    scene.speeches[1].content.text = "Salt & pepper."
  })

  expect before.has_valid_rows()
  expect is_allowed(
    "ann",
    before: before,
    current => current.progress.put(anns_key, practiced(:half, "salt pepper")),
  )
}

test "progress is only deleted with its speech, or when its student leaves" {
  before = with_progress(practiced(:half))
  expect not is_allowed(
    each("ann", "dee"),
    before: before,
    current => current.progress.remove(anns_key),
  )
  expect is_allowed("dee", before: before, current => current.remove_player("play", "ann"))
}

fn tried(time: Moment?, revision: Int = 1) -> Private<Progress> {
  Private("ann", Progress { ..unseal(practiced(:half, revision: revision)), last_attempt: time })
}

test "the time of a student's last attempt is kept, unless it becomes the present" {
  (now, earlier) = (Moment.epoch(), Moment.epoch() - 3h)
  before = tried(earlier, revision: each(0, 1))
  expect may_progress(before, tried(earlier)) and may_progress(before, tried(now))
  expect not may_progress(before, tried(none)) and not may_progress(before, tried(now - 1h))
}

test "a deleted play leaves nothing behind" {
  (drops_company, drops_scene) = (each(false, true), each(false, true))
  is_deleted = is_allowed("dee", current => {
    if drops_company { current.remove_player("play", "ann") }
    if drops_scene { current.scenes.remove(("play", "scene")) }
    current.plays.remove("play")
  })

  expect is_deleted == (drops_company and drops_scene)
}

test "rows aren't valid if progress is ahead of its speech, or has outlived it" {
  revision = each(0, 1, 2)
  var rows = with_progress(practiced(:half, revision: revision))
  expect rows.has_valid_rows() == (revision <= 1)
  _ = rows.scenes.update(("play", "scene"), scene => scene.speeches.truncate(1))
  expect not rows.has_valid_rows()
}

test "rows aren't valid if two speeches have the same id" {
  var rows = sample_state()
  _ = rows.scenes.update(("play", "scene"), scene => { scene.speeches[1].id = "first" })
  expect not rows.has_valid_rows()
}

const anns_runs: RunKey = ("play", "scene", "ann")

fn with_runs(take saved: Runs) -> State {
  var sample = sample_state()
  sample.save_runs(anns_runs, saved)
  sample
}

// Ann has only one speech, so an answer finishes her run.
fn run_of(answers: List<Bool>, revision: Int = 1) -> Run {
  speeches: List<runs.Version> = [runs.Version { speech_id: "second", revision }]
  Run { id: "run", began: Moment.epoch(), speeches, answers }
}

fn may_run(from: Runs, to: Runs, row: Private<Progress>? = none, user_id: Str = "ann") -> Bool {
  is_allowed(user_id, before: with_runs(from), current => {
    current.save_runs(anns_runs, to)
    if row is some(written) { current.progress.put(anns_key, written) }
  })
}

test "only its own student begins or abandons a run, and it has his speeches as they stand" {
  (user_id, begun) = (each("ann", "dee"), Runs { open: run_of([]) })
  expect may_run(Runs {}, begun, user_id: user_id) == (user_id == "ann")
  expect may_run(begun, Runs {}, user_id: user_id) == (user_id == "ann")
  expect not may_run(Runs {}, Runs { open: run_of([], revision: 0) })

  var doubled = run_of([])
  doubled.speeches.push(doubled.speeches[0])
  expect not may_run(Runs {}, Runs { open: doubled })
}

test "a result is made only by answering an open run, and is right only with the speech's words" {
  (begun, learned) = (Runs { open: run_of([]) }, practiced(:off_book, "i will"))
  (clean, missed) = (Runs { last_whole: run_of([true]) }, Runs { last_whole: run_of([false]) })
  expect may_run(begun, clean, learned) and may_run(begun, missed, practiced(:whole))
  expect not may_run(begun, clean, each(none, some(practiced(:off_book, "i"))))
  expect not may_run(each(Runs {}, missed), clean, learned)
  expect not may_run(missed, each(Runs {}, begun))
  expect not may_run(begun, each(begun, missed), learned)

  stale = Runs { open: run_of([], revision: 0) }
  expect not may_run(stale, Runs { last_whole: run_of([false], revision: 0) })
}

// Ann is the ghost too, and begins a run from part way that has these speeches.
fn may_begin(ids: [Text], is_from_part_way: Bool = true) -> Bool {
  var before = sample_state()
  before.company.put(("play", "ann"), Membership { parts: ["GHOST", "HAMLET"] })
  speeches = ids.map(speech_id => runs.Version { speech_id, revision: 1 })
  open = Run { ..run_of([]), speeches, is_from_part_way }
  is_allowed("ann", before: before, current => current.save_runs(anns_runs, Runs { open }))
}

test "only a run from part way leaves out speeches, and only those before its first" {
  expect may_begin(["second"]) and not may_begin(["second"], is_from_part_way: false)
  expect not may_begin(["first"]) and not may_begin(["second", "first"])
  expect not may_begin(["first", "first", "second"])
}

test "a result from part way is made only by its run, and leaves the whole run before it" {
  open = Run { ..run_of([]), is_from_part_way: true }
  (whole, part_way) = (run_of([true]), Run { ..open, answers: [false] })
  begun = Runs { open, last_whole: whole }
  expect may_run(begun, Runs { last_whole: whole, last_from_part_way: part_way })
  expect not may_run(
    begun,
    each(Runs { last_from_part_way: part_way }, Runs { last_whole: part_way }),
  )
  expect not may_run(Runs {}, Runs { last_from_part_way: part_way })
    and not may_run(Runs { last_from_part_way: part_way }, Runs {})
}

test "a result is only deleted with its scene, or when its student leaves" {
  before = with_runs(Runs {})
  expect not is_allowed(each("ann", "dee"), before: before, current => current.remove_runs(:all))
  expect is_allowed("dee", before: before, current => current.remove_player("play", "ann"))
}

test "a run is of a scene in the play, by someone in its company" {
  var rows = sample_state()
  expect is_allowed("ann", before: rows, current => current.save_runs(anns_runs, Runs {}))
  if each(false, true) {
    rows.scenes.remove(("play", "scene"))
  } else {
    rows.company.remove(("play", "ann"))
  }

  expect not is_allowed("ann", before: rows, current => current.save_runs(anns_runs, Runs {}))
}

test "a new release's check doesn't copy a scene for each row of progress" {
  var rows = sample_state()
  _ = rows.scenes.update(("play", "scene"), scene => {
    scene.speeches[0].content.text = "a".repeat(4_000)
  })

  for n in 0..100 {
    rows.progress.put(("play", "scene", "second", "{n}"), practiced(:half))
  }

  expect sim.bytes_allocated(() => { expect rows.has_valid_rows() }) < 100 * 4_000
}
