// Where a student runs a scene, one cue at a time.
import icons { Icon }
import ../../src/rehearsal { Attempt }
import ../../src/run_through { CueCard, Outcome }
import ./booth { AttemptForm, Booth, SpeechCard, read_attempt }
import ./layout { Shell }
import ./run_panel { RunPanel }
import ./verdict { MarkedSpeech, count_mistakes }

view RunScreen(play_id: Text, scene_id: Text) at "/run/{play_id}/{scene_id}" in Shell {
  live shown = await Server.run_through.screen(play_id, scene_id)

  // The server moves on as soon as it has his answer, but he stays until he has read the marks.
  var answered: CueCard? = none
  var outcome: Outcome? = none
  var has_finished = false
  live is_held = answer.running or @outcome is not none
  live card = if @is_held { @answered } else { @shown.card }

  action answer(asked: CueCard, typed: Attempt?) {
    skip if running

    @answered = asked
    @outcome = await Server.run_through.answer(play_id, scene_id, asked.turn, typed)
  }

  <title>"Running {@shown.scene_title}"</title>
  <Booth play_id={play_id} title={@shown.scene_title}>
    if @card is some(card) {
      is_last = card.turn.position + 1 == card.total
      <p class="row place">
        <strong>"{card.turn.position + 1} of {card.total}"</strong>
        <progress aria-hidden="true" value={card.turn.position} max={card.total}></progress>
      </p>
      <SpeechCard briefing={card.briefing}>
        if @outcome is some(outcome) {
          <OutcomePanel
            outcome={outcome}
            is_last={is_last}
            on.next={
              @outcome = none
              @has_finished = is_last
            }
          />
        } else {
          // The key throws away what was typed for a speech that another screen has answered.
          <AttemptForm
            key={(card.turn.run_id, card.turn.position)}
            takes_focus={true}
            on.check={answer(card, read_attempt(value))}
          >
            <button type="button" on.click={answer(card, none)}>"Line!"</button>
          </AttemptForm>
        }
      </SpeechCard>
    } else if @shown.stopped is some(scene) {
      if scene.open_run is none and not @has_finished {
        <p class="alert" role="status">"You have no run of this scene open."</p>
      }
      <RunPanel play_id={play_id} scene={scene} on.start={@has_finished = false}/>
      if @has_finished {
        <div class="row">
          <a class="button primary end" autofocus href="/plays/{play_id}/lines">
            "Back to my lines"
          </a>
        </div>
      }
    }
  </Booth>
}

view OutcomePanel(outcome: Outcome, is_last: Bool, on.next) {
  <p
    class="alert {if outcome is :right(_) { "success" } else { "warning" }}"
    id="verdict"
    role="status"
  >
    match outcome {
      :right(_) => "Word perfect."
      :wrong(marks) => "Missed: {count_mistakes(marks)}."
      :prompted(_) => "Here's your line. That counts as a miss."
    }
  </p>
  match outcome {
    :right(marks) | :wrong(marks) => <MarkedSpeech marks={marks}/>
    :prompted(speech) => <p class="speech given">{speech}</p>
  }
  <div class="row">
    <button class="primary end" autofocus aria-describedby="verdict" on.click={on.next()}>
      if is_last { "See your result" } else { "Next cue" }
      <Icon name={icons.arrow_right}/>
    </button>
  </div>
}
