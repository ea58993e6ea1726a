// A play's scenes. The director adds, orders, renames and cuts them here.
import calls
import icons { Icon }
import router
import extra/sortable { Sortable }
import widgets/dialog
import widgets/menus
import ../../share/ordering
import ../../src/plays
import ../../src/scenes { ListedScene }
import ./play_layout { PlayLayout }
import ./rename_dialog { RenameDialog }

view ScriptScreen(play_id: Text) at "/plays/{play_id}/script" in PlayLayout {
  live billing = await Server.plays.billing(play_id)
  live saved = await Server.scenes.list(play_id)
  live moves = Server.scenes.move.pending.map(call => (call.args.scene_id, call.args.next_id))
  live listed = ordering.after_moves(@saved, scene => scene.id, @moves)

  if @listed.is_empty() {
    <div class="empty">
      <Icon name={icons.scroll_text}/>
      <p>
        if @billing.is_directing {
          "Name the first scene, and then enter its speeches."
        } else {
          "Your director hasn't entered the script yet."
        }
      </p>
    </div>
  } else if @billing.is_directing {
    <Sortable
      class="scenes"
      items={@listed}
      id={scene => scene.id}
      name={scene => scene.title}
      label="Scenes"
      by_handle_only={true}
      on.move={Server.scenes.move(play_id, value.id, value.before)}
    >
      view row(scene) {
        <div class="scene">
          <SceneLink play_id={play_id} scene={scene}/>
          <SceneMenu play_id={play_id} scene={scene}/>
        </div>
      }
    </Sortable>
  } else {
    <ul class="list scenes">
      for scene in @listed { <li><SceneLink play_id={play_id} scene={scene}/></li> }
    </ul>
  }
  if @billing.is_directing { <NewSceneForm play_id={play_id}/> }
}

view SceneLink(play_id: Str, scene: ListedScene) {
  <a class="scene-link" href="/plays/{play_id}/script/{scene.id}" aria-label={scene.title}>
    <h2>{scene.title}</h2>
    <small class="muted">{scene.speech_count.with_noun("speech", "speeches")}</small>
  </a>
}

view SceneMenu(play_id: Text, scene: ListedScene) {
  live decision = calls.deciding_on(scene)
  var is_renaming = false

  action cut() {
    skip if running

    detail = "Its speeches, and everyone's progress with them, will be gone for good."
    if await dialog.confirm("Cut {scene.title}?", detail, accept: "Cut it", is_destructive: true) {
      await Server.scenes.cut(play_id, @decision.seen)
    }
  }

  <menus.Menu class="ghost icon" aria-label="Options for {scene.title}">
    view label() { <Icon name={icons.ellipsis}/> }
    <menus.MenuItem on.click={@is_renaming = true}>"Rename the scene"</menus.MenuItem>
    <menus.MenuItem on.click={cut()}>"Cut the scene"</menus.MenuItem>
  </menus.Menu>
  if @is_renaming {
    <RenameDialog
      play_id={play_id}
      scene_id={scene.id}
      title={scene.title}
      on.close={@is_renaming = false}
    />
  }
}

view NewSceneForm(play_id: Text) {
  <form
    class="row"
    on.submit={
      id = await Server.scenes.add(play_id, form)
      form.reset()
      router.push("/plays/{play_id}/script/{id}")
    }
  >
    <div>
      <input
        name="title"
        aria-label="New scene"
        placeholder="Act 1, Scene 1"
        required
        autocomplete="off"
      />
    </div>
    <button class="primary">"Add a scene"</button>
  </form>
}
