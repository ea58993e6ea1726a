// What a student is told about an attempt.
import icons { Icon }
import ../../src/marking { Mark }
import ../../src/rehearsal { ListedSpeech, Place, Verdict }

pub view VerdictPanel(verdict: Verdict, place: Place, speeches: List<ListedSpeech>, on.again) {
  live is_finished = verdict.is_right and verdict.prompt is :off_book

  <p
    class="alert {if verdict.is_right { "success" } else { "warning" }}"
    id="verdict"
    role="status"
  >
    if not verdict.is_right {
      "Not quite: {count_mistakes(verdict.marks)}."
    } else if @is_finished {
      "Word perfect, with no prompt. You've learned this speech."
    } else if verdict.next_prompt is :off_book {
      "Word perfect. Now try it with no prompt at all."
    } else {
      "Word perfect. Next time, more of it will be hidden."
    }
  </p>
  <MarkedSpeech marks={verdict.marks}/>
  <div class="row">
    <button
      class.primary={not @is_finished}
      autofocus={not @is_finished}
      aria-describedby="verdict"
      on.click={on.again()}
    >
      if @is_finished { "Once more" } else if verdict.is_right { "Go again" } else { "Try again" }
    </button>
    if next_after(speeches, place.speech_id) is some(id) {
      <a
        class="button end"
        class.primary={@is_finished}
        autofocus={@is_finished}
        href="/rehearse/{place.play_id}/{place.scene_id}/{id}"
      >
        "Next speech"
        <Icon name={icons.arrow_right}/>
      </a>
    } else {
      <a
        class="button end"
        class.primary={@is_finished}
        autofocus={@is_finished}
        href="/plays/{place.play_id}/lines"
      >
        "Finish the scene"
      </a>
    }
  </div>
}

fn next_after(speeches: [ListedSpeech], speech_id: Str) -> Text? {
  position = try speeches.find_where(speech => speech.speech_id == speech_id)
  speeches.get(position + 1)?.speech_id
}

pub fn count_mistakes(marks: [Mark]) -> Text {
  counts = [
    (marks.count(mark => mark is :dropped(_)), "dropped"),
    (marks.count(mark => mark is :added(_)), "added"),
    (marks.count(mark => mark is :changed(_, _)), "changed"),
  ]

  counts
    .filter(((count, _)) => count > 0)
    .map(((count, kind)) => "{count.with_noun("word", "words")} {kind}")
    .join(", ")
}

pub view MarkedSpeech(marks: List<Mark>) {
  <p class="speech marked">
    for position, mark in marks key position { <MarkedWords mark={mark}/> }
  </p>
}

// Each mistake is named above it, as a prompter would pencil it in, so nothing rests on its color.
view MarkedWords(mark: Mark) {
  match mark {
    :right(text) => "{text}"
    :dropped(word) => <span class="mistake dropped"><small>"dropped"</small><b>{word}</b></span>
    :added(word) => <span class="mistake added"><small>"added"</small><s>{word}</s></span>
    :changed(scripted, typed) => <span class="mistake changed">
      <small>"you said “{typed}”"</small><b>{scripted}</b>
    </span>
  }
}
