// For the director: how everyone's last run of each scene went.
import icons { Icon }
import ../../src/readiness { Runner, SceneReport }
import ./run_panel { Score }
import ./standings { RustyBadge }

pub view RunReport(scenes: List<SceneReport>) {
  if scenes.all(scene => scene.runners.is_empty()) { return }
  <section>
    <h2>"Run-throughs"</h2>
    <div class="cards">
      for scene in scenes if not scene.runners.is_empty() {
        <div class="card scene-runs">
          <div class="row">
            <h3>{scene.title}</h3>
            if scene.is_run_clean { <RunCleanBadge/> }
          </div>
          <ul class="list">
            for runner in scene.runners.sorted_by(it => it.name[..]) {
              <li><RunnerRow scene={scene} runner={runner}/></li>
            }
          </ul>
        </div>
      }
    </div>
  </section>
}

pub view RunCleanBadge() {
  <span class="badge success"><Icon name={icons.check_check}/>"Run clean"</span>
}

view RunnerRow(scene: SceneReport, runner: Runner) {
  live missed = Set.of(runner.result?.missed else [])

  <div class="runner">
    <strong>{runner.name}</strong>
    <Score result={runner.result}/>
    if scene.speeches.first_where(speech => runner.result?.began_at == speech.id) is some(first) {
      <p>"From " <span class="speech">"“{first.opening}”"</span></p>
    }
    for speech in scene.speeches {
      is_missed = @missed.has(speech.id)
      is_rusty = speech.efforts.any(it => it.student_id == runner.student_id and it.is_rusty)
      if not is_missed and not is_rusty { continue }
      <p class="row trouble">
        <span class="speech">{speech.opening}</span>
        if is_missed { <span class="badge">"Missed"</span> }
        if is_rusty { <RustyBadge/> }
      </p>
    }
  </div>
}
