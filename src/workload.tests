// Changes are saved one at a time, so a slow one holds up every company on the server. These tests
// go by the memory that a change asks for, since that doesn't depend on the machine.
import sim
import server/scenarios
import ../share/script { Content }
import ./company
import ./main { with_server }
import ./rehearsal
import ./troupe { Stage, staged }

with scenarios

const long_scene_bytes = 1_000_000

// Beside the usual scene, the play has a long one, in which Ann has begun five speeches.
fn with_long_scene() -> Stage {
  stage = staged()
  speech = Content { part: "TITANIA", text: "a".repeat(4_000) }
  long = stage.troupe.add_scene("The rest", List.filled(long_scene_bytes / 4_000, speech))
  for at in 0..5 {
    stage.troupe.ann.send(Server.rehearsal.choose_prompt(long.place(at), :half))
  }

  stage
}

test "casting a part doesn't copy the script" {
  with_server(() => {
    troupe = with_long_scene().troupe
    casting = Server.company.set_cast(troupe.play_id, "OBERON", troupe.id_of("Ann"), true)
    expect sim.bytes_allocated(() => troupe.dee.send(casting)) < long_scene_bytes
  })
}

test "leaving doesn't copy a scene for each speech that was practiced" {
  with_server(() => {
    troupe = with_long_scene().troupe
    leaving = Server.company.leave(troupe.play_id)
    expect sim.bytes_allocated(() => troupe.ann.send(leaving)) < long_scene_bytes
  })
}
