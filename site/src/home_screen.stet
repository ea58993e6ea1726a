// The first screen, which lists the user's plays, and the one that an invitation's link opens.
import icons { Icon }
import router
import ../../src/company
import ../../src/plays { ListedPlay, Tally }
import ./layout { Field, Shell }

view HomeScreen() at "/" in Shell {
  live my_plays = await Server.plays.mine()

  <title>"Your plays"</title>
  <h1>"Your plays"</h1>
  if @my_plays.is_empty() {
    <div class="empty">
      <Icon name={icons.drama}/>
      <p>"The stage is bare. Join a play with your director's code, or start one of your own."</p>
    </div>
  } else {
    <ul class="playbills">
      for play in @my_plays key play.billing.id { <li><Playbill play={play}/></li> }
    </ul>
  }
  <div class="columns">
    <section>
      <h2>"Join a company"</h2>
      <JoinForm code=""/>
    </section>
    <section>
      <h2>"Direct a play"</h2>
      <form
        on.submit={
          id = await Server.plays.start(form)
          form.reset()
          router.push("/plays/{id}/script")
        }
      >
        <Field label="Title" name="title" required autocomplete="off"/>
        <button>"Start a play"</button>
      </form>
    </section>
  </div>
}

view Playbill(play: ListedPlay) {
  live billing = play.billing
  live first_screen = if @billing.is_directing { "readiness" } else { "lines" }

  <a class="card playbill" href="/plays/{@billing.id}/{@first_screen}">
    <hgroup>
      <h2>{@billing.title}</h2>
      <p>
        if @billing.is_directing { "You're directing" } else { "Directed by {@billing.director}" }
      </p>
    </hgroup>
    if not @billing.parts.is_empty() {
      <p class="part">{@billing.parts.join(" · ")}</p>
    } else if not @billing.is_directing {
      <p class="muted">"You haven't been cast yet."</p>
    }
    if play.speeches.total > 0 { <Meter label="Speeches learned" tally={play.speeches}/> }
    if play.scenes is some(scenes) { <Meter label="Scenes ready" tally={scenes}/> }
  </a>
}

view Meter(label: Str, tally: Tally) {
  <div class="meter">
    <small>"{label}: {tally.done} of {tally.total}"</small>
    <progress aria-label={label} value={tally.done} max={max(tally.total, 1)}></progress>
  </div>
}

view JoinScreen(code: Text) at "/join/{code}" in Shell {
  <title>"Join a company"</title>
  <hgroup>
    <h1>"You're invited to join a company"</h1>
    <p>"Its director will see your name, and how you're getting on with your lines."</p>
  </hgroup>
  <JoinForm code={code}/>
}

view JoinForm(code: Str) {
  <form
    on.submit={
      // allow(unchecked-edit): The code comes from a link, and replaces nothing that's saved.
      id = await Server.company.join(form)
      form.reset()
      router.push("/plays/{id}/lines")
    }
  >
    <Field label="Your director's code" name="code" value={code} required autocomplete="off"/>
    <button class="primary">"Join the company"</button>
  </form>
}
