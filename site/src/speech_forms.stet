// The forms in which a director writes a speech, or rewrites one.
import editing
import editing { Draft }
import text_search
import widgets/combobox
import ../../share/script { Content, Speech }
import ../../src/speeches
import ./layout { Field }
import ./workbench { Workbench }

// `next_id` is the speech that's to follow the new one, or none for the end of the scene.
pub view NewSpeechForm(bench: Workbench, next_id: Text?, on.close) {
  var draft = Draft<Content>.blank()
  live warning = if @draft.value() is some(content) {
    bench.warning(with_new(bench.speeches, next_id, content))
  } else {
    none
  }

  fn add(content: Content) {
    await Server.speeches.add(bench.play_id, bench.scene_id, next_id, [content])
  }

  <form
    edits={edit @draft}
    key={next_id else "end"}
    on.submit={
      await add(form)
      form.reset()
      on.close()
    }
  >
    <SpeechFields draft={edit @draft} bench={bench} warning={@warning} is_last={next_id is none}/>
    <footer>
      if next_id is not none {
        <button type="button" on.click={on.close()}>"Cancel"</button>
      }
      <button class="primary">"Add the speech"</button>
    </footer>
  </form>
}

fn with_new(saved: [Speech], next_id: Text?, content: Content) -> List<Speech> {
  var edited: List<Speech> = saved
  at = saved.find_where(speech => speech.id == next_id) else saved.size
  edited.insert(at, Speech { id: "new", content })
  edited
}

pub view RewriteForm(bench: Workbench, speech: Speech, on.close) {
  var draft = Draft.of(speech.content)
  live rewritten = Speech { ..speech, content: @draft.value() else speech.content }
  live warning =
    bench.warning(bench.speeches.map(it => if it.id == speech.id { @rewritten } else { it }))

  <form
    edits={edit @draft}
    key={speech.id}
    on.submit={
      await Server.speeches.rewrite(bench.play_id, bench.scene_id, speech.id, form)
      on.close()
    }
  >
    <SpeechFields draft={edit @draft} bench={bench} warning={@warning}/>
    if @warning is none and @draft.value() is not none {
      <p class="muted">"Nobody loses any progress by this."</p>
    }
    <footer>
      <button type="button" on.click={on.close()}>"Cancel"</button>
      <button class="primary">"Save"</button>
    </footer>
  </form>
}

// `is_last` is for the form at the end of the scene, which the focus goes back to after each
// speech.
view SpeechFields(
  edit draft: Draft<Content>,
  bench: Workbench,
  warning: Text?,
  is_last: Bool = false,
) {
  live parts = Map.of(bench.speeches, speech => (speech.content.part, true)).keys()

  <div class="columns">
    <div>
      <label>
        "Part"
        <combobox.Combobox
          id={if is_last { "next-part" }}
          aria-label="Part"
          form-part={edit @draft.part}
          text={@draft.part.text()}
          options={@parts.filter(part => text_search.contains(part, @draft.part.text()))}
          on.input={editing.enter(edit @draft.part, value)}
          on.pick={@draft.part.set(value)}
        >
          view row(part) { {part} }
        </combobox.Combobox>
      </label>
    </div>
    <Field
      label="Stage direction"
      placeholder="Optional, and not spoken"
      value={edit @draft.direction}
    />
  </div>
  <div>
    <label>
      "Words" <textarea class="speech" rows="3" value={edit @draft.text} required></textarea>
    </label>
  </div>
  if warning is some(text) { <p class="alert warning" role="status">{text}</p> }
}
