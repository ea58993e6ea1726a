// Enters many speeches at once. The director sees how they were read before she adds them.
import widgets/dialog
import ../../share/pasted_script
import ../../share/script { Content }
import ../../src/speeches
import ./scene_screen { PrintedSpeech }

const example = """
  OBERON: Ill met by moonlight, proud Titania.
  TITANIA: What, jealous Oberon! [To her train] Fairies, skip hence:
  I have forsworn his bed and company.
  OBERON: Tarry, rash wanton: am not I thy lord?
  TITANIA: Then I must be thy lady.
  """

data Reading { contents: List<Content> = [], problem: Text? = none }

fn Reading.new(pasted: Str) -> Reading {
  contents = pasted_script.read(pasted) catch e { return Reading { problem: e.reason } }
  Reading { contents }
}

pub view PasteDialog(play_id: Text, scene_id: Text, on.close) {
  var pasted = ""
  live reading = Reading(@pasted)

  <dialog.AlertDialog class="roomy" aria-label="Paste speeches" on.close={on.close()}>
    <h2>"Paste speeches"</h2>
    <form
      on.submit={
        await Server.speeches.add(play_id, scene_id, none, @reading.contents)
        @pasted = ""
        on.close()
      }
    >
      <label>
        "Script"
        <textarea
          aria-label="Script to paste"
          rows="6"
          style.max-height="30vh"
          value={edit @pasted}
          autofocus
        ></textarea>
        <small>
          "Begin each speech with its part in capitals. Put directions in [square brackets]."
        </small>
      </label>
      if @reading.problem is some(problem) { <p class="alert warning" role="status">{problem}</p> }
      if not @reading.contents.is_empty() {
        <div class="stack" style.max-height="30vh" style.overflow="auto">
          for position, content in @reading.contents key position {
            <PrintedSpeech content={content}/>
          }
        </div>
      }
      <footer>
        if @pasted.is_empty() {
          <button type="button" class="ghost" on.click={@pasted = example}>
            "Show an example"
          </button>
        }
        <button type="button" on.click={on.close()}>"Cancel"</button>
        <button class="primary" disabled={@reading.contents.is_empty()}>
          "Add {@reading.contents.size.with_noun("speech", "speeches")}"
        </button>
      </footer>
    </form>
  </dialog.AlertDialog>
}
