// The title, the links and the menu that go above each of a play's screens.
import calls
import icons { Icon }
import router
import widgets/dialog
import widgets/menus
import ../../src/company
import ../../src/plays { Billing }
import ./layout { Shell }
import ./rename_dialog { RenameDialog }

pub view PlayLayout(play_id: Text, children: view()) at "/plays/{play_id}" in Shell {
  live billing = await Server.plays.billing(play_id)

  <title>{@billing.title}</title>
  <div class="masthead">
    <hgroup>
      <h1>{@billing.title}</h1>
      <p>"Directed by {@billing.director}"</p>
    </hgroup>
    <PlayMenu billing={@billing}/>
    <nav aria-label="This play">
      if @billing.is_directing { <Link play_id={play_id} to="readiness">"Readiness"</Link> }
      if not @billing.is_directing or not @billing.parts.is_empty() {
        <Link play_id={play_id} to="lines">"My lines"</Link>
      }
      <Link play_id={play_id} to="script">"Script"</Link>
      if @billing.is_directing { <Link play_id={play_id} to="cast">"Cast"</Link> }
    </nav>
  </div>
  children()
}

view Link(play_id: Str, to: Str, children: view()) {
  <a href="/plays/{play_id}/{to}" aria-current={if router.segments().get(2) == to { "page" }}>
    children()
  </a>
}

view PlayMenu(billing: Billing) {
  live decision = calls.deciding_on(billing.title)
  var is_renaming = false

  action delete() {
    skip if running

    detail = "Its script and everyone's progress will be gone for good."
    if await dialog.confirm(
      "Delete {billing.title}?",
      detail,
      accept: "Delete",
      is_destructive: true,
    ) {
      await Server.plays.delete(billing.id, @decision.seen)
      router.push("/")
    }
  }

  action leave() {
    skip if running

    detail = "You'll lose your parts and all your progress."
    if await dialog.confirm(
      "Leave {billing.title}?",
      detail,
      accept: "Leave",
      is_destructive: true,
    ) {
      await Server.company.leave(billing.id)
      router.push("/")
    }
  }

  <menus.Menu class="ghost icon" aria-label="Play options">
    view label() { <Icon name={icons.ellipsis}/> }
    <menus.MenuLink href="/">"All your plays"</menus.MenuLink>
    if billing.is_directing {
      <menus.MenuItem on.click={@is_renaming = true}>"Rename the play"</menus.MenuItem>
      <menus.MenuItem on.click={delete()}>"Delete the play"</menus.MenuItem>
    } else {
      <menus.MenuItem on.click={leave()}>"Leave the company"</menus.MenuItem>
    }
  </menus.Menu>
  if @is_renaming {
    <RenameDialog play_id={billing.id} title={billing.title} on.close={@is_renaming = false}/>
  }
}
