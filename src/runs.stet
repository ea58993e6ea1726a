// A student's runs of one scene, in which he says his speeches in order, up to its end.
import server/store
import ../share/script { Speech }

// A speech as it stood when a run began.
pub data Version { speech_id: Text, revision: Int }

// `answers` says whether he was right, for each speech that he has answered so far.
pub data Run {
  id: Text,
  began: Moment,
  speeches: List<Version>,
  answers: List<Bool> = [],
  is_from_part_way: Bool = false,  // He began it at a later speech than his first.
}

pub data Runs {
  open: Run? = none,                // He has at most one under way.
  last_whole: Run? = none,          // This is his last finished run of the whole scene.
  last_from_part_way: Run? = none,  // This is kept only if he has finished it since that one.
}
  where (open is none or open is some(run) and run.answers.size < run.speeches.size)
    and (last_whole is none or last_whole is some(last) and last.answers.size == last.speeches.size)
    and (last_from_part_way is none
      or last_from_part_way is some(later) and later.answers.size == later.speeches.size)

// Saved rows have these fields under their earlier names.
pub Runs is store.Row { last_whole as "finished", last_from_part_way as "stretch" }

// The run that's shown as his result.
pub fn Runs.latest(self) -> read Run? {
  if @last_from_part_way is some(run) { return run }
  try @last_whole
}

// What a run of the whole scene would have if he began it now.
pub fn versions(speeches: [Speech], parts: [Text]) -> List<Version> {
  claim every version: Version {
    result.has(version) == any speech in speeches {
      parts.has(speech.content.part)
        and version.speech_id == speech.id
        and version.revision == speech.revision
    }
  }

  claim every at in 1..result.size {
    any later, speech in speeches {
      speech.id == result[at].speech_id
        and speeches[..later].any(it => it.id == result[at - 1].speech_id)
    }
  }

  speeches
    .filter(speech => parts.has(speech.content.part))
    .map(speech => Version { speech_id: speech.id, revision: speech.revision })
}

proof fn versions_split(speeches: [Speech], parts: [Text], at: Size) {
  require at <= speeches.size
  claim versions(speeches, parts)
    == versions(speeches[..at], parts) + versions(speeches[at..], parts)
}

// A run of his speeches from position `at` to the scene's end.
pub fn Run.new(id: Text, began: Moment, speeches: [Speech], parts: [Text], at: Int) -> Run {
  require 0 <= at <= speeches.size
  claim result.began == began and result.answers.is_empty()
  claim result.speeches == versions(speeches[at..], parts) and result.is_up_to_date(speeches, parts)
  claim result.is_from_part_way == (result.speeches != versions(speeches, parts))
  claim if speeches.get(at) is some(first) and parts.has(first.content.part) {
    result.speeches.first()?.speech_id == first.id
  }

  Run {
    id,
    began,
    speeches: versions(speeches[at..], parts),
    is_from_part_way: not versions(speeches[..at], parts).is_empty(),
  }
}

// A revision never goes back, so a reset ends this for good. Other changes can be undone.
pub fn Run.is_up_to_date(self, speeches: [Speech], parts: [Text]) -> Bool {
  own = versions(speeches, parts)
  skipped = if @is_from_part_way { own.size - @speeches.size } else { 0 }
  skipped >= 0 and own[skipped..] == @speeches
}

// Whatever has been edited since, a run that's up to date has just his speeches from its first on.
pub proof fn runs_to_end(run: Run, speeches: [Speech], parts: [Text], first: Size) {
  require run.is_up_to_date(speeches, parts) and speeches.all_distinct(speech => speech.id)
  require first < speeches.size and run.speeches.first()?.speech_id == speeches[first].id
  claim run.speeches == versions(speeches[first..], parts)
  claim every asked in run.speeches { speeches[..first].all(it => it.id != asked.speech_id) }

  versions_split(speeches, parts, first)
}

// The speech that an open run asks for.
pub fn Run.next_id(self) -> Text { @speeches[@answers.size].speech_id }

// The last answer finishes the open run, which then replaces his result.
pub fn Runs.after_answer(self, is_right: Bool) -> Runs {
  claim @open is some(asking)
    and is_next_step(asking, is_right, result)
    and (result.open is none or result.has_results_of(self))
    and if asking.is_from_part_way {
      result.last_whole == @last_whole
    } else {
      result.open is not none or result.last_from_part_way is none
    }

  earlier = @open else panic("only an open run is answered")
  run = Run { ..earlier, answers: earlier.answers + [is_right] }
  if run.answers.size < run.speeches.size {
    Runs { ..self, open: run }
  } else if run.is_from_part_way {
    Runs { last_whole: @last_whole, last_from_part_way: run }
  } else {
    Runs { last_whole: run }
  }
}

pub fn Runs.has_results_of(self, other: Runs) -> Bool {
  @last_whole == other.last_whole and @last_from_part_way == other.last_from_part_way
}

spec fn is_next_step(earlier: Run, is_right: Bool, later: Runs) -> Bool {
  was_last = earlier.answers.size + 1 == earlier.speeches.size
  (later.open is none) == was_last
    and (if was_last { later.latest() } else { later.open }) is some(run)
    and (run.id, run.began, run.speeches) == (earlier.id, earlier.began, earlier.speeches)
    and run.is_from_part_way == earlier.is_from_part_way
    and run.answers == earlier.answers + [is_right]
}

// For a run that isn't up to date.
pub fn Run.why_out_of_date(self, speeches: [Speech]) -> Str {
  revisions = Map.of(speeches, speech => (speech.id, speech.revision))
  if @speeches.any(it => revisions.get(it.speech_id) is some(now) and now != it.revision) {
    "Your open run is out of date, since your director has changed one of its speeches or cues."
  } else {
    "Your open run is out of date, since your speeches in the scene are no longer the same."
  }
}

// `missed` and `began_at` have the ids of speeches. They're left empty while the result is out of
// date, and so is `began_at` for a run of the whole scene.
pub data RunResult {
  began: Moment,
  right: Int,
  total: Int,
  is_up_to_date: Bool,
  missed: List<Text>,
  is_from_part_way: Bool,
  began_at: Text?,
}

pub fn Run.result(self, speeches: [Speech], parts: [Text]) -> RunResult {
  is_up_to_date = @is_up_to_date(speeches, parts)
  var missed = List<Text>()
  for at, is_right in @answers {
    if is_up_to_date and not is_right { missed.push(@speeches[at].speech_id) }
  }

  RunResult {
    began: @began,
    right: @answers.count(it => it),
    total: @speeches.size,
    is_up_to_date,
    missed,
    is_from_part_way: @is_from_part_way,
    began_at: if @is_from_part_way and is_up_to_date { @speeches.first()?.speech_id } else { none },
  }
}

// Whether his result, or the whole run before it, has a right answer to every speech that he now
// has. A result from part way has them all only if he has since lost the earlier ones.
pub fn Runs.has_said_all(self, speeches: [Speech], parts: [Text]) -> Bool {
  own = versions(speeches, parts)
  (@last_whole is some(whole) and whole.speeches == own and whole.has_no_miss())
    or (@last_from_part_way is some(later) and later.speeches == own and later.has_no_miss())
}

fn Run.has_no_miss(self) -> Bool { @answers.all(it => it) }

// `why_out_of_date` is none while the run takes answers.
pub data OpenRun { answered: Int, total: Int, is_from_part_way: Bool, why_out_of_date: Text? }

pub fn Run.while_open(self, speeches: [Speech], parts: [Text]) -> OpenRun {
  OpenRun {
    answered: @answers.size,
    total: @speeches.size,
    is_from_part_way: @is_from_part_way,
    why_out_of_date: if @is_up_to_date(speeches, parts) {
      none
    } else {
      @why_out_of_date(speeches)
    },
  }
}
