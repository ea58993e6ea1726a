// One scene. Students read it here, and the director edits it.
import icons { Icon }
import ../../share/script { Content }
import ../../src/plays
import ../../src/scenes
import ./play_layout { PlayLayout }
import ./scene_editor { SceneEditor }

view SceneScreen(
  play_id: Text,
  scene_id: Text,
) at "/plays/{play_id}/script/{scene_id}" in PlayLayout {
  live billing = await Server.plays.billing(play_id)
  live scene = await Server.scenes.text(play_id, scene_id)

  <title>"{@scene.title} · {@billing.title}"</title>
  <header>
    <h2>{@scene.title}</h2>
    <a class="button ghost" href="/plays/{play_id}/script"><Icon name={icons.list}/>"All scenes"</a>
  </header>
  if @scene.speeches.is_empty() { <p class="empty">"Nobody speaks in this scene yet."</p> }
  if @billing.is_directing {
    <SceneEditor play_id={play_id} scene_id={scene_id} saved={@scene.speeches}/>
  } else {
    <ol>
      for speech in @scene.speeches {
        is_mine = @billing.parts.has(speech.content.part)
        <li class.mine={is_mine}>
          <PrintedSpeech content={speech.content}>
            if is_mine {
              <a
                href="/rehearse/{play_id}/{scene_id}/{speech.id}"
                aria-label="Practice {speech.opening()}"
              >
                "Practice this"
              </a>
            }
          </PrintedSpeech>
        </li>
      }
    </ol>
  }
}

// A speech as it's set in a script. The children go under its words.
pub view PrintedSpeech(content: Content, children: view()) {
  <div class="printed">
    <p class="part">{content.part}</p>
    <div class="words">
      if not content.direction.is_blank() {
        <p class="direction">"[{content.direction}]"</p>
      }
      <p class="speech">{content.text}</p>
      children()
    </div>
  </div>
}
