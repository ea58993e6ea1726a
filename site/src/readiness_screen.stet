// The director's view of the whole play: which scenes are ready, and what the others wait for.
import icons { Icon }
import widgets/tooltips
import ../../src/readiness { SceneReport, Status }
import ./play_layout { PlayLayout }
import ./run_report { RunCleanBadge, RunReport }
import ./student_table { StudentTable }

view ReadinessScreen(play_id: Text) at "/plays/{play_id}/readiness" in PlayLayout {
  live scenes = await Server.readiness.of_play(play_id)
  live speeches = @scenes.flat_map(scene => scene.speeches)

  if @scenes.is_empty() {
    <div class="empty">
      <Icon name={icons.scroll_text}/>
      <p>"There's nothing to learn yet."</p>
      <a class="button primary" href="/plays/{play_id}/script">"Enter the script"</a>
    </div>
    return
  }

  learned = @speeches.count(speech => speech.status is :learned)

  <dl class="stats">
    <div>
      <dt>"Scenes ready"</dt><dd>"{@scenes.count(scene => scene.is_ready)} of {@scenes.size}"</dd>
    </div>
    <div>
      <dt>"Scenes run clean"</dt>
      <dd>"{@scenes.count(scene => scene.is_run_clean)} of {@scenes.size}"</dd>
    </div>
    <div><dt>"Speeches learned"</dt><dd>"{learned} of {@speeches.size}"</dd></div>
    <div>
      <dt>"Reset by your edits"</dt><dd>"{@speeches.count(speech => speech.status is :reset)}"</dd>
    </div>
  </dl>
  <section>
    <header>
      <h2>"Scenes"</h2>
      <div class="row legend">
        for status in Status.all {
          <small><i class="is-{status.name}"></i>{label(status)}</small>
        }
      </div>
    </header>
    <ul class="scenes">
      for scene in @scenes { <li><SceneCard play_id={play_id} scene={scene}/></li> }
    </ul>
  </section>
  <RunReport scenes={@scenes}/>
  <section>
    <h2>"Students"</h2>
    <StudentTable speeches={@speeches}/>
  </section>
  <Stumbles play_id={play_id} scenes={@scenes}/>
  <tooltips.Tooltips/>
}

table label(status: Status) -> Str {
  :learned   => "Learned"
  :learning  => "In progress"
  :reset     => "Changed"
  :unstarted => "Not started"
  :uncast    => "Not cast"
}

view SceneCard(play_id: Str, scene: SceneReport) {
  live learned = scene.speeches.count(speech => speech.status is :learned)

  <a class="card scene" href="/plays/{play_id}/script/{scene.id}">
    <div class="row">
      <h3>{scene.title}</h3>
      if scene.is_ready {
        <span class="badge success end"><Icon name={icons.check}/>"Ready"</span>
      } else {
        <span class="badge end">"{@learned} of {scene.speeches.size}"</span>
      }
      if scene.is_run_clean { <RunCleanBadge/> }
    </div>
    <div class="strip" role="img" aria-label="{@learned} of {scene.speeches.size} speeches learned">
      for speech in scene.speeches {
        <i
          class="is-{speech.status.name}"
          data-tip="{label(speech.status)}. {speech.part}: {speech.opening}"
        ></i>
      }
    </div>
    <p class="muted">{summary(scene)}</p>
  </a>
}

fn summary(scene: SceneReport) -> Text {
  rusty = who_is_rusty(scene)
  if scene.is_ready { return rusty else "Everyone is off book." }
  if scene.speeches.is_empty() { return "It has no speeches yet." }

  var uncast = Set<Text>(), left = Map<(Text, Text), Int>()
  for speech in scene.speeches {
    if speech.status is :uncast { _ = uncast.add(speech.part) }
    for effort in speech.efforts {
      if effort.standing is not :learned {
        left.get_or_insert((effort.student_id, effort.name), 0) += 1
      }
    }
  }

  var awaited = left.map(((_, name), count) => "{name} ({count} to learn)")
  for part in uncast { awaited.push("someone to play {part}") }
  "Waiting for {awaited.join(", ")}.{if rusty is some(sentence) { " {sentence}" } else { "" }}"
}

fn who_is_rusty(scene: SceneReport) -> Text? {
  rusty = scene.speeches.flat_map(speech => speech.efforts.filter(it => it.is_rusty))
  var names = Map.of(rusty, it => (it.student_id, it.name)).values().sorted()
  last = try names.pop()
  if names.is_empty() { "{last} is rusty." } else { "{names.join(", ")} and {last} are rusty." }
}

data Stumble { scene_id: Text, opening: Text, name: Text, misses: Int }

// The speeches that have been missed most, and still aren't learned. One slip is nothing to report.
fn worst_stumbles(scenes: [SceneReport]) -> List<Stumble> {
  var found = List<Stumble>()
  for scene in scenes {
    for speech in scene.speeches {
      for effort in speech.efforts.filter(it => it.misses > 1 and it.standing is not :learned) {
        found.push(Stumble {
          scene_id: scene.id,
          opening: speech.opening,
          name: effort.name,
          misses: effort.misses,
        })
      }
    }
  }

  found.sort_by(stumble => -stumble.misses)
  found.truncate(5)
  found
}

view Stumbles(play_id: Str, scenes: List<SceneReport>) {
  live stumbles = worst_stumbles(scenes)

  if @stumbles.is_empty() { return }
  <section>
    <h2>"Sticking points"</h2>
    <ul class="list stumbles">
      for position, stumble in @stumbles key position {
        <li>
          <div>
            <a class="speech" href="/plays/{play_id}/script/{stumble.scene_id}">
              {stumble.opening}
            </a>
            <small>"{stumble.name} has missed it {stumble.misses} times."</small>
          </div>
        </li>
      }
    </ul>
  </section>
}
