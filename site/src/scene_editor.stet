// The director's copy of a scene. Before an edit resets anyone's progress, it tells her whose.
import calls
import icons { Icon }
import extra/sortable { Sortable }
import widgets/dialog
import widgets/menus
import ../../share/ordering
import ../../share/script { Speech }
import ../../src/readiness
import ../../src/speeches
import ./paste_dialog { PasteDialog }
import ./scene_screen { PrintedSpeech }
import ./speech_forms { NewSpeechForm, RewriteForm }
import ./standings { StandingBadge }
import ./workbench { Workbench }

pub view SceneEditor(play_id: Text, scene_id: Text, saved: List<Speech>) {
  live report = Server.readiness.of_scene(play_id, scene_id)
  var is_pasting = false

  // Without the report, an edit would seem to cost nobody anything.
  if @report is some(report) {
    bench = Workbench { play_id, scene_id, speeches: saved, reports: report.speeches }
    if not saved.is_empty() { <SpeechList bench={bench}/> }
    <section>
      <header>
        <h2>
          if saved.is_empty() { "First speech" } else { "Next speech" }
        </h2>
        <button on.click={@is_pasting = true}>
          <Icon name={icons.clipboard_paste}/>"Paste several"
        </button>
      </header>
      <NewSpeechForm bench={bench} next_id={none} on.close={Window.focus("next-part")}/>
    </section>
  }
  if @is_pasting {
    <PasteDialog play_id={play_id} scene_id={scene_id} on.close={@is_pasting = false}/>
  }
}

view SpeechList(bench: Workbench) {
  live moves = Server.speeches.move.pending.map(call => (call.args.speech_id, call.args.next_id))
  live listed = ordering.after_moves(bench.speeches, speech => speech.id, @moves)

  action move(id: Text, next_id: Text?) {
    queue if running

    edited = ordering.after_moves(bench.speeches, speech => speech.id, [(id, next_id)])
    if bench.warning(edited) is some(warning) {
      if not await dialog.confirm("Move this speech?", warning, accept: "Move it") { return }
    }

    await Server.speeches.move(bench.play_id, bench.scene_id, id, next_id)
  }

  <Sortable
    class="speeches"
    items={@listed}
    id={speech => speech.id}
    name={speech => speech.opening()}
    label="Speeches"
    by_handle_only={true}
    on.move={move(value.id, value.before)}
  >
    view row(speech) { <SpeechRow bench={bench} speech={speech}/> }
  </Sortable>
}

type OpenForm = rewrite | insert

view SpeechRow(bench: Workbench, speech: Speech) {
  // This leaves out the revision, which her own edit to the speech before can raise.
  live decision = calls.deciding_on(Speech { id: speech.id, content: speech.content })
  var open_form: OpenForm? = none

  action cut() {
    skip if running

    detail = bench.warning(bench.speeches.filter(it => it.id != speech.id))
      else "Nobody loses progress with any other speech."
    if await dialog.confirm(
      "Cut “{speech.opening()}”?",
      detail,
      accept: "Cut it",
      is_destructive: true,
    ) {
      await Server.speeches.cut(bench.play_id, bench.scene_id, @decision.seen)
    }
  }

  <div class="speech-row">
    <PrintedSpeech content={speech.content}>
      <div class="row">
        for effort in bench.efforts(speech.id) {
          <StandingBadge standing={effort.standing} name={effort.name}/>
        }
        if bench.efforts(speech.id).is_empty() {
          <span class="badge standing is-uncast">"Not cast"</span>
        }
      </div>
    </PrintedSpeech>
    <menus.Menu class="ghost icon" aria-label="Edit {speech.opening()}">
      view label() { <Icon name={icons.pencil}/> }
      <menus.MenuItem on.click={@open_form = :rewrite}>"Rewrite"</menus.MenuItem>
      <menus.MenuItem on.click={@open_form = :insert}>"Add a speech before"</menus.MenuItem>
      <menus.MenuItem on.click={cut()}>"Cut"</menus.MenuItem>
    </menus.Menu>
  </div>
  if @open_form is some(open_form) {
    heading = if open_form is :rewrite { "Rewrite the speech" } else { "Add a speech" }
    <dialog.AlertDialog class="roomy" aria-label={heading} on.close={@open_form = none}>
      <h2>{heading}</h2>
      match open_form {
        :rewrite => <RewriteForm bench={bench} speech={speech} on.close={@open_form = none}/>
        :insert => <NewSpeechForm bench={bench} next_id={speech.id} on.close={@open_form = none}/>
      }
    </dialog.AlertDialog>
  }
}
