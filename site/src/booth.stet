// What the two screens on which a student types share: the rehearsal screen, and a run.
import calls
import fields
import icons { Icon }
import notices
import widgets/toasts
import ../../src/briefing { Briefing }
import ../../src/rehearsal { Attempt }
import ./standings { StandingBadge }

// Any screen that takes an attempt has to go in a booth. That gives it its frame, and keeps the
// rule that nothing he typed earlier is quoted there.
pub view Booth(play_id: Str, title: Str, children: view()) {
  <NoQuotedTyping/>
  <div class="booth">
    <a class="back" href="/plays/{play_id}/lines"><Icon name={icons.arrow_left}/>"My lines"</a>
    <h1>{title}</h1>
    children()
  </div>
}

// When a field goes with unsent text in it, Stet quotes that in a notice, which follows him from
// screen to screen. It may be the whole speech, copied from a prompt that he no longer has. So this
// view, which draws nothing, drops each such notice.
view NoQuotedTyping() {
  live quoting = notices.all.filter(notice => not notice.quote.is_empty())

  task drop_quotes {
    restart on @quoting

    for notice in @quoting { notice.choose(:dismiss) }
  }
}

// His cue, and under it the card for his own speech. The children go in that card.
pub view SpeechCard(briefing: Briefing, is_learned: Bool = false, children: view()) {
  <Cue cue={briefing.cue} speaker={briefing.cue_part}/>
  <div class="card stack">
    <div class="row">
      <p class="part">"YOU, AS {briefing.part}"</p>
      if not briefing.direction.is_blank() { <p class="direction">"[{briefing.direction}]"</p> }
      if is_learned {
        <span class="end"><StandingBadge standing={:learned}/></span>
      }
    </div>
    children()
  </div>
}

view Cue(cue: Str, speaker: Text?) {
  <div class="cue">
    if speaker is some(part) {
      <p class="part">"YOUR CUE, FROM {part}"</p>
      <p class="speech">{cue}</p>
    } else {
      <p class="part">"LIGHTS UP"</p>
      <p class="speech"><i>"You open the scene."</i></p>
    }
  </div>
}

// Taking the focus scrolls to the field, which could leave a notice unread.
pub view AttemptForm(takes_focus: Bool, on.check: Text, children: view()) {
  var typed = ""

  <form data-never-store="" on.submit={on.check(@typed)}>
    <textarea
      class="speech"
      aria-label="Your speech"
      placeholder="Type your speech"
      rows="3"
      autofocus={takes_focus}
      autocomplete="off"
      spellcheck="false"
      value={edit @typed}
      on.keydown.enter.prevent={if not @typed.is_blank() { on.check(@typed) }}
      on.paste.prevent={toasts.show("A speech has to be typed, not pasted.")}
      on.drop.prevent={toasts.show("A speech has to be typed, not pasted.")}
    ></textarea>
    <div class="row">
      children()
      <small class="muted">
        "Capitals, punctuation and line breaks don't count. Enter checks it."
      </small>
      <button class="primary end">"Check"</button>
    </div>
  </form>
}

data Typed { attempt: Attempt }

Typed is fields.Fields

// This reads it as a form's field, so that a refusal has the message that's written on `Attempt`.
pub fn read_attempt(typed: Str) -> Attempt {
  field = fields.Sent { name: "attempt", value: :borrowed(typed) }
  found = fields.read_sent([field], :written, input => Typed.get_whole(edit input)) catch problem {
    fail calls.invalid("{problem.reason}")
  }

  found.attempt
}
