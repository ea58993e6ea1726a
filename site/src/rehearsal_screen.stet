// Where a student is given his cue, and types his speech.
import extra/diff_view
import extra/prose_diff
import ../../share/prompts { Prompt }
import ../../src/rehearsal { Card, Conditions, Place, Verdict }
import ./booth { AttemptForm, Booth, SpeechCard, read_attempt }
import ./layout { Shell }
import ./standings
import ./verdict { VerdictPanel }

view RehearsalScreen(
  play_id: Text,
  scene_id: Text,
  speech_id: Text,
) at "/rehearse/{play_id}/{scene_id}/{speech_id}" in Shell {
  live card = await Server.rehearsal.card(Place { play_id, scene_id, speech_id })
  live place = Place { play_id, scene_id, speech_id }

  // The director may edit the speech at any moment, and a verdict on the old wording then goes.
  var verdict: Verdict? = none
  var tried_revision = @card.conditions.revision
  live has_just_changed = @card.conditions.revision != @tried_revision
  live has_news = @has_just_changed or @card.earlier_wording is not none

  action check(seen: Conditions, typed: Text) {
    skip if running

    @verdict = await Server.rehearsal.attempt(@place, seen, read_attempt(typed))
    @tried_revision = seen.revision
  }

  <title>"Rehearsing {@card.scene_title}"</title>
  <Booth play_id={play_id} title={@card.scene_title}>
    <SpeechLinks place={@place} card={@card}/>
    if @card.has_open_run {
      <p class="alert warning" role="status">
        "You have a run of this scene open. Checking a speech or choosing a prompt will abandon it."
      </p>
    }
    if @has_news { <ChangeNotice card={@card}/> }
    <SpeechCard briefing={@card.briefing} is_learned={@card.is_learned}>
      if @verdict is some(verdict) and not @has_just_changed {
        <VerdictPanel
          verdict={verdict}
          place={@place}
          speeches={@card.own_speeches}
          on.again={@verdict = none}
        />
      } else {
        <PromptBox place={@place} card={@card}/>

        // The key throws away what was typed with another prompt, or for another wording.
        <AttemptForm
          key={(@card.conditions.revision, @card.conditions.prompt)}
          takes_focus={not @has_news and not @card.has_open_run}
          on.check={check(@card.conditions, value)}
        />
      }
    </SpeechCard>
  </Booth>
}

view SpeechLinks(place: Place, card: Card) {
  <nav aria-label="Your speeches in this scene">
    for position, speech in card.own_speeches {
      <a
        class={standings.tone(speech.standing)}
        href="/rehearse/{place.play_id}/{place.scene_id}/{speech.speech_id}"
        aria-label="Speech {position + 1}: {standings.describe(speech.standing)}"
        aria-current={if speech.speech_id == place.speech_id { "page" }}
      >
        "{position + 1}"
      </a>
    }
  </nav>
}

// A reset brings back the full text as the prompt, so showing the changes gives nothing away.
view ChangeNotice(card: Card) {
  <div class="change stack" role="status">
    <strong>"Your director has changed this speech or its cue, so it starts afresh."</strong>
    if card.earlier_wording is some(earlier) {
      <Change label="The cue" before={earlier.cue} after={card.briefing.cue}/>
      <Change label="Your words" before={earlier.text} after={card.prompt_text}/>
    }
  </div>
}

view Change(label: Str, before: Str, after: Str) {
  if before != after {
    <div>
      <small class="muted">{label}</small>
      <diff_view.Prose before={prose_diff.from_text(before)} after={prose_diff.from_text(after)}/>
    </div>
  }
}

view PromptBox(place: Place, card: Card) {
  <div class="segmented" role="group" aria-label="How much help">
    for prompt in Prompt.all {
      <button
        aria-pressed={prompt == card.conditions.prompt}
        on.click={await Server.rehearsal.choose_prompt(place, card.conditions.revision, prompt)}
      >
        {prompt.label}
      </button>
    }
  </div>
  if card.conditions.prompt is :off_book {
    <p class="muted">"You're off book. Type the whole speech from memory."</p>
  } else {
    <p class="speech prompt">{card.prompt_text}</p>
  }
}
