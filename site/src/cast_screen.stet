// Where a director invites her students, and casts them.
import avatar { Avatar }
import browser { window }
import icons { Icon }
import text_search
import widgets/combobox
import widgets/dialog
import widgets/toasts
import ../../src/company { Part, Player }
import ./play_layout { PlayLayout }

view CastScreen(play_id: Text) at "/plays/{play_id}/cast" in PlayLayout {
  live cast = await Server.company.cast_list(play_id)

  <div class="columns">
    <section class="wide">
      <hgroup>
        <h2>"Parts"</h2>
        <p>"If several students share a part, each of them has to learn it."</p>
      </hgroup>
      if @cast.parts.is_empty() {
        <p class="empty">"The parts will be here once the script has some speeches."</p>
      }
      <ul class="list">
        for part in @cast.parts {
          <PartRow play_id={play_id} part={part} players={@cast.players}/>
        }
      </ul>
    </section>
    <section>
      <h2>"Company"</h2>
      <Invitation play_id={play_id} code={@cast.join_code}/>
      <ul class="list company">
        for player in @cast.players { <PlayerRow play_id={play_id} player={player}/> }
      </ul>
    </section>
  </div>
}

fn as_option(player: Player) -> combobox.Option {
  combobox.Option { value: player.id, label: player.name }
}

view PartRow(play_id: Text, part: Part, players: List<Player>) {
  var search = ""
  live chosen = players.filter(player => player.parts.has(part.name)).map(as_option)

  // Only the difference is sent, so that a screen that's behind can't undo other casting.
  fn recast(wanted: [combobox.Option]) {
    for option in players.map(as_option) {
      if wanted.has(option) != @chosen.has(option) {
        Server.company.set_cast(play_id, part.name, option.value, wanted.has(option))
      }
    }
  }

  <li class="casting">
    <div>
      <p class="part">{part.name}</p>
      <small class="muted">
        "{part.speech_count.with_noun("speech", "speeches")}, {part.word_count.with_noun("word", "words")}"
      </small>
    </div>
    <combobox.MultiSelect
      aria-label="Who plays {part.name}"
      placeholder={if @chosen.is_empty() { "Not cast yet" } else { "" }}
      chosen={@chosen}
      options={players.filter(player => text_search.contains(player.name, @search)).map(as_option)}
      no_options="Nobody in the company has that name."
      on.search={@search = value}
      on.change={recast(value)}
    />
  </li>
}

view Invitation(play_id: Text, code: Text) {
  action copy_link() {
    skip if running

    if await Clipboard.write("{window.location.origin}/join/{code}") {
      toasts.show("The link has been copied.", kind: :success)
    } else {
      toasts.show("The link couldn't be copied. Give them the code instead.", kind: :error)
    }
  }

  action replace_code() {
    skip if running

    detail = "The old code and link will stop working. Everyone who has joined stays."
    if await dialog.confirm("Replace the code?", detail, accept: "Replace it") {
      await Server.company.replace_code(play_id)
    }
  }

  <div class="card stack">
    <small class="muted">"Students join with this code."</small>
    <p class="join-code">{code}</p>
    <div class="row">
      <button on.click={copy_link()}><Icon name={icons.link}/>"Copy a link"</button>
      <button class="ghost" on.click={replace_code()}>"New code"</button>
    </div>
  </div>
}

view PlayerRow(play_id: Text, player: Player) {
  action remove() {
    skip if running

    detail =
      "Their progress will be deleted. To keep them from joining again, replace the code too."
    if await dialog.confirm(
      "Remove {player.name}?",
      detail,
      accept: "Remove",
      is_destructive: true,
    ) {
      await Server.company.remove(play_id, player.id)
    }
  }

  <li>
    <Avatar name={player.name}/>
    <div>
      {player.name}
      <small>
        if not player.parts.is_empty() {
          {player.parts.join(", ")}
        } else if player.is_director {
          "Director"
        } else {
          "No part yet"
        }
      </small>
    </div>
    if not player.is_director {
      <button
        class="ghost icon"
        aria-label="Remove {player.name} from the company"
        on.click={remove()}
      >
        <Icon name={icons.user_minus}/>
      </button>
    }
  </li>
}
