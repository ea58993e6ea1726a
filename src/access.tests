import calls { Edit, Seen }
import server/access_test { Customer }
import server/scenarios { TestClient, anonymous, checkpoint }
import server/two_worlds
import ../share/prompts { Prompt }
import ../share/script { Content }
import ./account { joined, mailed_code, signed_in }
import ./main { with_server }
import ./people { invited }
import ./company
import ./plays
import ./readiness
import ./rehearsal
import ./reset
import ./run_through
import ./scenes
import ./speeches
import ./troupe { Stage, Troupe, staged }

// This fails if a user can see or change what's another's, or use what's only for staff. It finds
// each export by itself.
test "each route keeps users apart" with scenarios {
  set_time_limit(5m)
  access_test.run(with_server, set_up_users, [
    :shared("/_calls/account/join"),
    :shared("/_calls/reset/*"),
    // A code is an invitation, so it works for whoever has it.
    :shared_input("POST /_calls/company/join", "code"),
    :grants_access("POST /_calls/company/join"),
  ])
}

// These play a scene twice, changing only a secret, and fail if any route then sends an outsider
// something different.
test "only a student and his director can tell how he's getting on" with scenarios {
  set_time_limit(5m)
  two_worlds.run(with_server, worlds => {
    stage = staged()
    Troupe { ann, bo, .. } = stage.troupe
    stage.troupe.cast("Bo", "TITANIA")
    seen = stage.card(ann, 3).conditions
    trying = Server.rehearsal.attempt(stage.place(3), seen, "then I must be thy lady")
    outsiders = [bo, signed_in("admin")]
    _ = worlds.secretly(owner: ann, outsiders: outsiders, () => ann.post_call(trying))
    pry(stage, outsiders)
    _ = stage.say(bo, 3, "then I must")
  })
}

test "only a student and his director can tell how his run went" with scenarios {
  set_time_limit(5m)
  is_from_part_way = each(false, true)
  two_worlds.run(with_server, worlds => {
    stage = staged()
    Troupe { ann, bo, play_id, .. } = stage.troupe
    stage.troupe.cast("Bo", "TITANIA")
    stage.learn(ann, 5)
    if is_from_part_way { stage.start_from(ann, 5) } else { stage.run(ann, [none, none]) }
    missing = Server.run_through.answer(play_id, stage.scene_id, stage.turn(ann), none)
    outsiders = [bo, signed_in("admin")]
    _ = worlds.secretly(owner: ann, outsiders: outsiders, () => ann.post_call(missing))
    for outsider in outsiders { _ = outsider.post_call(missing) }
    pry(stage, outsiders)
  })
}

test "only the director is shown the code to join" with scenarios {
  set_time_limit(5m)

  // Someone who tries a code is meant to find out whether it works.
  two_worlds.run(with_server, except: ["POST /_calls/company/join"], worlds => {
    stage = staged()
    Troupe { dee, ann, play_id, .. } = stage.troupe
    replacing = Server.company.replace_code(play_id)
    outsiders = [ann, signed_in("admin")]
    _ = worlds.secretly(owner: dee, outsiders: outsiders, () => dee.post_call(replacing))
    pry(stage, outsiders)
  })
}

// Sends the calls that two_worlds can't make up, since several of their arguments have to agree.
// The first outsider has to be in the cast.
fn pry(stage: Stage, outsiders: [TestClient]) {
  (play_id, bo_id) = (stage.troupe.play_id, stage.troupe.id_of("Bo"))
  seen = rehearsal.Conditions { revision: 1, prompt: :whole }
  stage.run(outsiders[0], [none, none])
  turn = stage.turn(outsiders[0])
  for number, outsider in outsiders {
    _ = outsider.post_call(Server.scenes.text(play_id, stage.scene_id))
    _ = outsider.post_call(Server.readiness.of_scene(play_id, stage.scene_id))
    _ = outsider.post_call(Server.company.set_cast(play_id, "TITANIA", bo_id, true))
    _ = outsider.post_call(Server.run_through.screen(play_id, stage.scene_id))
    _ = outsider.post_call(Server.run_through.answer(play_id, stage.scene_id, turn, none))
    _ = outsider.post_call(Server.run_through.start(play_id, stage.scene_id))
    for at, speech in stage.speeches() {
      _ = outsider.post_call(Server.run_through.start(play_id, stage.scene_id, speech.id))
      _ = outsider.post_call(Server.rehearsal.card(stage.place(at)))
      _ = outsider.post_call(Server.rehearsal.attempt(stage.place(at), seen, speech.content.text))
    }

    (newcomer, since) = ("newcomer-{number}", checkpoint())
    signed_in("admin").send(Server.people.invite(newcomer, "{newcomer}@example.com", :member))
    outsider.send(Server.reset.set_password(mailed_code(newcomer, since), "a-password"))
  }
}

test "only staff can tell what a member's email address is" with scenarios {
  set_time_limit(5m)
  two_worlds.run(with_server, worlds => {
    (admin, (bo, _)) = (signed_in("admin"), invited("bo"))
    _ = worlds.secretly_either(
      owner: admin,
      outsiders: [bo, anonymous()],
      () => admin.post_call(Server.people.invite("Ann", "ann@example.com", :member)),
      () => admin.post_call(Server.people.invite("Ann", "amy@example.com", :member)),
    )

    place = rehearsal.Place { play_id: "ann@example.com", scene_id: "", speech_id: "" }
    for outsider in [bo, anonymous()] { _ = outsider.post_call(Server.rehearsal.card(place)) }
  })
}

test "a student is refused all that a director does, and an admin can't even find the play"
    with scenarios {
  with_server(() => {
    stage = staged()
    (troupe, scene_id, speech) = (stage.troupe, stage.scene_id, stage.speech(0))
    (id, bo_id) = (troupe.play_id, troupe.id_of("Bo"))
    scene = troupe.dee.send(Server.scenes.list(id))[0]
    for (caller, status) in [(troupe.ann, 403), (signed_in("admin"), 404), (anonymous(), 401)] {
      replies = [
        caller.post_call(Server.plays.rename(id, Edit.of("The Dream", "Mine"))),
        caller.post_call(Server.plays.delete(id, Seen.of("The Dream"))),
        caller.post_call(Server.company.cast_list(id)),
        caller.post_call(Server.company.set_cast(id, "TITANIA", bo_id, true)),
        caller.post_call(Server.company.remove(id, bo_id)),
        caller.post_call(Server.company.replace_code(id)),
        caller.post_call(Server.scenes.add(id, "Mine")),
        caller.post_call(Server.scenes.rename(id, scene_id, Edit.of(scene.title, "Mine"))),
        caller.post_call(Server.scenes.move(id, scene_id, none)),
        caller.post_call(Server.scenes.cut(id, Seen.of(scene))),
        caller.post_call(Server.speeches.add(id, scene_id, none, [speech.content])),
        caller.post_call(
          Server.speeches.rewrite(id, scene_id, speech.id, Edit.of(speech.content, speech.content))
        ),
        caller.post_call(Server.speeches.move(id, scene_id, speech.id, none)),
        caller.post_call(Server.speeches.cut(id, scene_id, Seen.of(speech))),
        caller.post_call(Server.readiness.of_play(id)),
        caller.post_call(Server.readiness.of_scene(id, scene_id)),
      ]

      for reply in replies { expect reply.status() == status }
    }
  })
}

// List what a lower role may use after `except`, so that a route that's added later is refused too.
const only_for_admins = """
  /_calls/people/* except /_calls/people/list /_calls/people/invite /_calls/people/withdraw
  /_calls/people/set_disabled
  """

// This is called for each of two users, on one server. If the test can't make an export work, it
// prints a line to add here, and a release waits for that.
fn set_up_users(name: Str) -> Customer {
  (user, signed_out, admin) = (joined(name), joined("old-{name}"), signed_in("admin"))
  expect signed_out.post("/_calls/sign_out", "").status() == 204
  ((clerk, _), (leaver, leaver_id)) =
    (invited("clerk-{name}", :staff), invited("left-{name}", :staff))
  student = joined("student-{name}")
  put_on_play(name, user, student)
  Customer {
    people: [user, student],
    staff: [copy admin, copy clerk],  // They may see every user's data.
    staff_only: ["/_calls/people/*"],
    refused: [(signed_out, "/_calls/account/my_name"), (clerk, only_for_admins)],
    leavers: [(leaver, admin.new_call(Server.people.set_disabled(leaver_id, true)))],
  }
}

// Sends the calls that the test can't make up, since several of their arguments have to agree.
fn put_on_play(name: Str, director: TestClient, student: TestClient) {
  play_id = director.send(Server.plays.start("The {name}"))
  troupe = Troupe { dee: director, ann: student, bo: joined("spare-{name}"), play_id }
  for newcomer in [troupe.ann, troupe.bo] { troupe.let_in(newcomer) }
  stage =
    troupe.add_scene("Enter {name}", List.filled(3, Content { part: "PUCK", text: "I am {name}." }))
  director.send(
    Server.scenes.move(play_id, troupe.add_scene("Exit {name}", []).scene_id, stage.scene_id)
  )

  (first, second) = (stage.speech(0), stage.speech(1))
  director.send(Server.speeches.add(play_id, stage.scene_id, first.id, [first.content]))
  director.send(Server.speeches.move(play_id, stage.scene_id, second.id, first.id))
  stage.rewrite(0, "I was {name}.")
  stage.cut(3)
  for player in [Text(name), "student-{name}"] { troupe.cast(player, "PUCK") }
  for player in [director, student] {
    for _ in Prompt.all {
      expect stage.say(player, 0, stage.speech(0).content.text).is_right
    }
  }

  stage.learn(director, 1)
  for player in [director, student] { stage.run(player, [none]) }
  troupe.bo.send(Server.company.leave(play_id))
}
