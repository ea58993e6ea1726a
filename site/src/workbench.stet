// Tells a director whose progress an edit would reset.
import ../../share/script
import ../../share/script { Speech }
import ../../src/readiness { SpeechReport }

// A scene as its director is editing it.
pub data Workbench {
  play_id: Text,
  scene_id: Text,
  speeches: List<Speech>,
  reports: List<SpeechReport>,
}

pub fn Workbench.efforts(self, speech_id: Str) -> List<readiness.Effort> {
  @reports.first_where(report => report.id == speech_id)?.efforts else []
}

// The names of those who have something to lose.
pub fn Workbench.learners(self, speech_id: Str) -> List<Text> {
  @efforts(speech_id).filter(it => it.standing is :learning(_) | :learned).map(it => it.name)
}

// Returns none if nobody has worked on the speeches that it would reset.
pub fn Workbench.warning(self, edited: [Speech]) -> Text? {
  losses = script.reset_by(@speeches, edited).filter_map(speech => {
    names = @learners(speech.id)
    if names.is_empty() { none } else { some("“{speech.opening()}” for {names.join(", ")}") }
  })

  if losses.is_empty() { none } else { "This resets {losses.join(", and ")}." }
}
