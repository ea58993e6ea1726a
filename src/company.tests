import calls { Edit, Seen }
import test_tabs { css, role }
import server/scenarios { becomes_true }
import ./account { joined }
import ./join_codes { characters_of }
import ./main { with_server }
import ./plays
import ./troupe { gather, staged }

with scenarios

test "a code lets people in, however it's typed, until it's replaced" {
  with_server(() => {
    (troupe, cy, eve) = (gather(), joined("Cy"), joined("Eve"))
    code = troupe.cast_list().join_code
    expect cy.send(Server.company.join(code.lower_ascii().replace("-", " "))) == troupe.play_id
    troupe.dee.send(Server.company.replace_code(troupe.play_id))
    expect eve.send(Server.company.join(each(code, "", "é".repeat(9_000)))) fails e
      and e.message == "No play has that code. Check it with your director."
    expect troupe.cast_list().players.map(player => player.name) == ["Ann", "Bo", "Cy", "Dee"]
  })
}

test "a new play's code and a replaced one each have ten characters, drawn from all 31" {
  with_server(() => {
    dee = joined("Dee")
    var first_codes = List<Char>(), later_codes = List<Char>()
    for _ in 0..50 {
      id = dee.send(Server.plays.start("Hamlet"))
      first_codes.extend(characters_of(dee.send(Server.company.cast_list(id)).join_code))
      dee.send(Server.company.replace_code(id))
      later_codes.extend(characters_of(dee.send(Server.company.cast_list(id)).join_code))
    }

    expect Set.of(first_codes).size == 31 and Set.of(later_codes).size == 31
  })
}

test "a student can leave or be removed, but can't remove anyone, and a director can't leave" {
  with_server(() => {
    troupe = gather()
    (id, bo_id) = (troupe.play_id, troupe.id_of("Bo"))
    expect troupe.ann.send(Server.company.remove(id, bo_id)) fails e and e.kind is :forbidden
    expect troupe.dee.send(Server.company.leave(id)) fails e and e.kind is :forbidden
    troupe.ann.send(Server.company.leave(id))
    troupe.dee.send(Server.company.remove(id, bo_id))
    expect troupe.cast_list().players.map(player => player.name) == ["Dee"]
    expect troupe.bo.send(Server.plays.billing(id)) fails e and e.kind is :not_found
  })
}

test "the company sees its play renamed, and then deleted" {
  with_server(() => {
    stage = staged()
    stage.learn_all()
    (troupe, id) = (stage.troupe, stage.troupe.play_id)
    _ = troupe.dee.send(Server.plays.rename(id, Edit.of("The Dream", "Our Dream")))
    expect troupe.ann.send(Server.plays.billing(id)).title == "Our Dream"
    troupe.dee.send(Server.plays.delete(id, Seen.of("Our Dream")))
    expect troupe.ann.send(Server.plays.mine()).is_empty()
  })
}

// ## Through the page

test "a director recasts a part, and its new player gets the lines" with test_tabs {
  with_server(() => {
    troupe = staged().troupe
    dee = troupe.dee.open_tab("/plays/{troupe.play_id}/cast")
    ann = troupe.ann.open_tab("/plays/{troupe.play_id}/lines")
    expect dee.texts(css(".casting .part")) == ["OBERON", "TITANIA"]
    expect dee.texts(css(".casting small")) == ["3 speeches, 18 words", "3 speeches, 14 words"]

    dee.type("Who plays OBERON", "an")
    dee.click(role(:option, "Ann"))
    expect dee.texts(css(".company small")) == ["TITANIA, OBERON", "OBERON", "Director"]
    dee.click(css(".chip-remove[aria-label*=Bo]"))
    expect dee.texts(css(".company small")) == ["TITANIA, OBERON", "No part yet", "Director"]
    expect becomes_true(2s, () => ann.is_visible("0 of 6"))
  })
}

test "a student who is removed loses the play, and starts over if he's let back in" with test_tabs {
  with_server(() => {
    stage = staged()
    troupe = stage.troupe
    stage.learn_all()
    dee = troupe.dee.open_tab("/plays/{troupe.play_id}/cast")
    bo = troupe.bo.open_tab("/plays/{troupe.play_id}/lines")
    dee.click("Remove Bo from the company")
    dee.click("Remove")
    expect becomes_true(
      5s,
      () => bo.is_visible("That play has been deleted, or you aren't in its company."),
    )

    old_code = troupe.cast_list().join_code
    dee.click("New code")
    dee.click("Replace it")
    dee.click("Copy a link")
    code = troupe.cast_list().join_code
    expect code != old_code
      and dee.is_visible(code)
      and (dee.copied() else "").ends_with("/join/{code}")

    troupe.let_in(troupe.bo)
    troupe.cast("Bo", "OBERON")
    expect stage.standings(troupe.bo, 0) == [:unstarted, :unstarted, :unstarted]
    expect stage.standings(troupe.ann, 1) == [:learned, :learned, :learned]
  })
}
