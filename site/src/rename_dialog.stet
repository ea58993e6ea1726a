import editing { Draft }
import widgets/dialog
import ../../src/plays { Title }
import ../../src/scenes
import ./layout { Field }

// Renames a play, or one of its scenes.
pub view RenameDialog(play_id: Text, scene_id: Text? = none, title: Title, on.close) {
  var draft = Draft.of(title)

  <dialog.AlertDialog aria-label="Rename" on.close={on.close()}>
    <form
      edits={edit @draft}
      key={scene_id else play_id}
      on.submit={
        if scene_id is some(id) {
          await Server.scenes.rename(play_id, id, form)
        } else {
          await Server.plays.rename(play_id, form)
        }
        on.close()
      }
    >
      <Field label="New title" value={edit @draft} required autofocus/>
      <footer>
        <button type="button" on.click={on.close()}>"Cancel"</button>
        <button class="primary">"Save"</button>
      </footer>
    </form>
  </dialog.AlertDialog>
}
