// A student's speeches, scene by scene. Each is listed by its cue, which gives none of it away.
import icons { Icon }
import router
import ../../src/lines { Line, SceneLines }
import ./play_layout { PlayLayout }
import ./run_panel { RunPanel }
import ./standings { RustyBadge, StandingBadge }
import ../../src/run_through

view LinesScreen(play_id: Text) at "/plays/{play_id}/lines" in PlayLayout {
  live scenes = await Server.lines.mine(play_id)
  live all_lines = @scenes.flat_map(scene => scene.lines)
  live rusty = @all_lines.count(line => line.is_rusty)

  if @all_lines.is_empty() {
    <div class="empty">
      <Icon name={icons.drama}/>
      <p>"Your speeches will be here once your director has cast you."</p>
    </div>
    return
  }

  <dl class="stats">
    <div><dt>"Learned"</dt><dd>"{@all_lines.count(is_learned)} of {@all_lines.size}"</dd></div>
    <div>
      <dt>"In progress"</dt><dd>"{@all_lines.count(line => line.standing is :learning(_))}"</dd>
    </div>
    <div><dt>"Changed"</dt><dd>"{@all_lines.count(line => line.standing is :reset)}"</dd></div>
  </dl>
  if @rusty > 0 {
    <p class="alert warning">
      "{@rusty.with_noun("speech is", "speeches are")} rusty. A right answer in a run clears that."
    </p>
  }
  if first_unlearned(@scenes) is some((scene_id, speech_id)) {
    <div class="row">
      <a class="button primary" href="/rehearse/{play_id}/{scene_id}/{speech_id}">
        <Icon name={icons.play}/>"Rehearse"
      </a>
    </div>
  } else if @rusty == 0 {
    <p class="alert success">"You're off book for the whole play. Break a leg!"</p>
  }
  for scene in @scenes if not scene.lines.is_empty() {
    <SceneSection play_id={play_id} scene={scene}/>
  }
}

fn is_learned(line: Line) -> Bool { line.standing is :learned }

// Returns the ids of the scene and the speech.
fn first_unlearned(scenes: [SceneLines]) -> (Text, Text)? {
  for scene in scenes {
    if scene.lines.first_where(it => not is_learned(it)) is some(line) {
      return (scene.scene_id, line.speech_id)
    }
  }

  none
}

view SceneSection(play_id: Text, scene: SceneLines) {
  // A run can't have a "Changed" speech in it, so he has to begin after the last of those.
  live last_changed = scene.lines.find_last_where(line => line.standing is :reset)

  fn show_run() { router.push("/run/{play_id}/{scene.scene_id}") }

  <section>
    <header>
      <h2>{scene.title}</h2>
      <span class="muted">"{scene.lines.count(is_learned)} of {scene.lines.size} learned"</span>
    </header>
    <RunPanel play_id={play_id} scene={scene} on.start={show_run()}/>
    <ul class="list">
      for position, line in scene.lines {
        <li>
          <a class="line" href="/rehearse/{play_id}/{scene.scene_id}/{line.speech_id}">
            <span class="speech" id="cue-{line.speech_id}">
              if line.cue.is_empty() { <i>"You open the scene."</i> } else { "“{line.cue}”" }
            </span>
            <small class="muted">"Cue for {line.part}"</small>
          </a>
          if line.is_rusty { <RustyBadge/> }
          <StandingBadge standing={line.standing}/>
          <button
            class="small end"
            aria-describedby="cue-{line.speech_id}"
            disabled={@last_changed is some(changed) and position <= changed}
            on.click={
              await Server.run_through.start(play_id, scene.scene_id, line.speech_id)
              show_run()
            }
          >
            "Run from here"
          </button>
        </li>
      }
    </ul>
  </section>
}
