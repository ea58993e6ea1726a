// A small company for the tests to share.
import server/scenarios { TestClient }
import ./account { joined }
import ./company
import ./plays

// Dee directs, and Ann and Bo have joined her company.
pub data Troupe { dee: TestClient, ann: TestClient, bo: TestClient, play_id: Text }

pub fn gather() -> Troupe {
  dee = joined("Dee")
  play_id = dee.send(Server.plays.start("The Dream"))
  troupe = Troupe { dee, ann: joined("Ann"), bo: joined("Bo"), play_id }
  troupe.let_in(troupe.ann)
  troupe.let_in(troupe.bo)
  troupe
}

pub fn Troupe.cast_list(self) -> company.CastList { @dee.send(Server.company.cast_list(@play_id)) }

pub fn Troupe.let_in(self, student: TestClient) {
  _ = student.send(Server.company.join(@cast_list().join_code))
}

pub fn Troupe.id_of(self, name: Str) -> Text {
  @cast_list().players.first_where(player => player.name == name)?.id
    else panic("not in the company")
}
