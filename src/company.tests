import calls { Edit, Seen }
import server/scenarios
import ./account { joined }
import ./main { with_server }
import ./plays
import ./troupe { gather }

with scenarios

test "a code lets people in, however it's typed, until it's replaced" {
  with_server(() => {
    (troupe, cy, eve) = (gather(), joined("Cy"), joined("Eve"))
    code = troupe.cast_list().join_code
    expect cy.send(Server.company.join(code.lower_ascii().replace("-", " "))) == troupe.play_id
    troupe.dee.send(Server.company.replace_code(troupe.play_id))
    expect eve.send(Server.company.join(each(code, "", "é".repeat(9_000)))) fails e
      and e.message == "No play has that code. Check it with your director."
    expect troupe.cast_list().players.map(player => player.name) == ["Ann", "Bo", "Cy", "Dee"]
  })
}

test "a student can leave or be removed, but can't remove anyone, and a director can't leave" {
  with_server(() => {
    troupe = gather()
    (id, bo_id) = (troupe.play_id, troupe.id_of("Bo"))
    expect troupe.ann.send(Server.company.remove(id, bo_id)) fails e and e.kind is :forbidden
    expect troupe.dee.send(Server.company.leave(id)) fails e and e.kind is :forbidden
    troupe.ann.send(Server.company.leave(id))
    troupe.dee.send(Server.company.remove(id, bo_id))
    expect troupe.cast_list().players.map(player => player.name) == ["Dee"]
    expect troupe.bo.send(Server.plays.billing(id)) fails e and e.kind is :not_found
  })
}

test "the company sees its play renamed, and then deleted" {
  with_server(() => {
    troupe = gather()
    id = troupe.play_id
    _ = troupe.dee.send(Server.plays.rename(id, Edit.of("The Dream", "Our Dream")))
    expect troupe.ann.send(Server.plays.billing(id)).title == "Our Dream"
    troupe.dee.send(Server.plays.delete(id, Seen.of("Our Dream")))
    expect troupe.ann.send(Server.plays.mine()).is_empty()
  })
}
