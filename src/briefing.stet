// What a student is told before he types a speech, in practice or in a run. It has none of the
// speech's own words.
import ../share/script
import ../share/script { Speech }

pub data Briefing {
  part: Text,
  direction: Text,
  cue: Text,
  cue_part: Text?,  // This is none if the speech opens its scene.
}

pub fn Briefing.new(speeches: [Speech], at: Int) -> Briefing {
  Briefing {
    part: speeches[at].content.part,
    direction: speeches[at].content.direction,
    cue: script.cue(speeches, at),
    cue_part: speeches.get(at - 1)?.content.part,
  }
}
