// A student's last result for a scene, and the way into his next run of it.
import icons { Icon }
import locale
import ../../src/lines { Line, SceneLines }
import ../../src/run_through
import ../../src/runs { RunResult }

pub view RunPanel(play_id: Text, scene: SceneLines, on.start) {
  <div class="card stack run-panel">
    if scene.open_run?.why_out_of_date is some(why) {
      <p class="alert warning" role="status">{why}</p>
    }
    <Score result={scene.result}/>
    if scene.lines.first_where(line => scene.result?.began_at == line.speech_id) is some(first) {
      <p>"From the cue “{first.cue}”"</p>
    }
    if scene.result is some(result) and not result.missed.is_empty() {
      missed = Set.of(result.missed)
      <div class="missed">
        <p>"You missed {missed.size.with_noun("speech", "speeches")}:"</p>
        <ul>
          for line in scene.lines if missed.has(line.speech_id) {
            <li>
              <a href="/rehearse/{play_id}/{scene.scene_id}/{line.speech_id}">
                if line.cue.is_empty() {
                  "Practice the opening speech"
                } else {
                  "Practice the speech after “{line.cue}”"
                }
              </a>
            </li>
          }
        </ul>
      </div>
    }
    if not scene.lines.is_empty() {
      <div class="row">
        // A run from part way can be under way while an earlier speech says "Changed".
        if scene.open_run is some(run) and run.why_out_of_date is none {
          <a class="button" href="/run/{play_id}/{scene.scene_id}">
            <Icon name={icons.play}/>"Go on from {run.answered + 1} of {run.total}"
          </a>
        }
        if scene.lines.first_where(line => line.standing is :reset) is some(changed) {
          <a class="button" href="/rehearse/{play_id}/{scene.scene_id}/{changed.speech_id}">
            "Practice the changed speech"
          </a>
          <small class="muted">"You can run the scene once you have."</small>
        } else {
          <button
            on.click={
              await Server.run_through.start(play_id, scene.scene_id)
              await on.start()
            }
          >
            if scene.open_run is some(run) and not run.is_from_part_way {
              "Start again"
            } else {
              "Run the scene"
            }
          </button>
        }
      </div>
    }
  </div>
}

pub view Score(result: RunResult?) {
  <p class="row score">
    if result is some(last) {
      <strong>"{last.right} of {last.total} right"</strong>
      if not last.is_up_to_date {
        if last.is_from_part_way { <span>"From part way"</span> }
        <span class="badge warning">"Out of date"</span>
      }
      <small class="muted">"Run begun {locale.date_time(last.began)}"</small>
    } else {
      <span class="muted">"Not run yet"</span>
    }
  </p>
}
