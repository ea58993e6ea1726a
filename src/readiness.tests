import test_tabs { css }
import server/scenarios { becomes_true, wait }
import ../share/script { Content, PartName }
import ./company
import ./main { with_server }
import ./plays { Tally }
import ./tabs { open_readiness }
import ./troupe { Stage, Troupe, oberon, run_clean, staged, titania }

with scenarios

fn statuses(stage: Stage) -> List<Status> { stage.report().speeches.map(speech => speech.status) }

test "a scene is ready once everyone in it has learned it, including an understudy" {
  with_server(() => {
    stage = staged()
    expect not stage.report().is_ready
    stage.learn_all()
    expect stage.report().is_ready

    stage.troupe.cast("Dee", "TITANIA")
    for at in [1, 5] { stage.learn(stage.troupe.dee, at) }
    expect statuses(stage) == [:learned, :learned, :learned, :learning, :learned, :learned]
      and not stage.report().is_ready
    stage.learn(stage.troupe.dee, 3)
    expect stage.report().is_ready
  })
}

test "a scene isn't ready if it's empty, has been rewritten or has lost a player" {
  with_server(() => {
    stage = staged()
    expect not stage.troupe.add_scene("Empty", []).report().is_ready

    stage.learn_all()
    stage.rewrite(0, "Well met.")
    expect statuses(stage) == [:reset, :reset, :learned, :learned, :learned, :learned]
      and not stage.report().is_ready

    stage.learn_all()
    stage.troupe.bo.send(Server.company.leave(stage.troupe.play_id))
    expect statuses(stage) == [:uncast, :learned, :uncast, :learned, :uncast, :learned]
      and not stage.report().is_ready
  })
}

test "the list of plays counts a student's speeches, and only for the director its ready scenes" {
  with_server(() => {
    stage = staged()
    stage.learn(stage.troupe.ann, 1)
    for_ann = stage.troupe.ann.send(Server.plays.mine())[0]
    expect for_ann.speeches == Tally { done: 1, total: 3 } and for_ann.scenes is none
    expect stage.troupe.dee.send(Server.plays.mine())[0].scenes == Tally { done: 0, total: 1 }
  })
}

// ## Through the page

// The quarrel is ready. In the bower, Ann has learned one of three speeches, is stuck on another
// and has had the third rewritten. Bo hasn't begun his one, and nobody plays Puck.
fn mid_rehearsal() -> Stage {
  quarrel = staged()
  quarrel.learn_all()
  wait(3h)

  parts: List<PartName> = ["TITANIA", "OBERON", "TITANIA", "PUCK", "TITANIA"]
  bower = quarrel.troupe.add_scene("The bower", parts.map(part => Content { part, text: "Sing." }))
  ann = bower.troupe.ann
  for at in [0, 0, 2, 2, 2, 4, 4] { _ = bower.say(ann, at, "Dance.") }
  for at in [0, 4] { bower.learn(ann, at) }
  bower.rewrite(4, "Sleep.")
  _ = bower.troupe.add_scene("Epilogue", [])
  wait(5m)
  bower
}

test "the director's screen adds up each scene and each student" with test_tabs {
  with_server(() => {
    tab = open_readiness(mid_rehearsal())
    expect tab.texts(css(".stats dd")) == ["1 of 3", "0 of 3", "7 of 11", "1"]
    expect tab.texts(css(".scene .badge")) == ["Ready", "1 of 5", "0 of 0"]
    expect tab.texts(css(".scene p")) == [
      "Everyone is off book.",
      "Waiting for Bo (1 to learn), Ann (2 to learn), someone to play PUCK.",
      "It has no speeches yet.",
    ]

    for at, tone in ["learned", "unstarted", "learning", "uncast", "reset"] {
      expect tab.count(css(".scenes li:nth-child(2) i:nth-child({at + 1}).is-{tone}")) == 1
    }

    expect tab.texts(css("tbody td, tbody th"))
      == ["Ann", "4 of 6", "2", "1", "5 minutes ago", "Bo", "3 of 4", "1", "0", "3 hours ago"]
    expect tab.texts(css(".stumbles small")) == ["Ann has missed it 3 times."]
  })
}

test "Last rehearsed outlasts a reset and a choice of prompt" with test_tabs {
  with_server(() => {
    stage = staged()
    Troupe { ann, bo, .. } = stage.troupe
    stage.learn(ann, 3)
    wait(3h)
    stage.rewrite(3, "Then I must be thy queen.")
    stage.choose(ann, 3, :half)
    stage.choose(bo, 0, :half)

    tab = open_readiness(stage)
    shown = css("tbody tr > :is(:first-child, :last-child)")
    expect tab.texts(shown) == ["Bo", "Not yet", "Ann", "3 hours ago"]
    _ = stage.say(ann, 3, "Then I must")
    expect becomes_true(5s, () => tab.texts(shown) == ["Bo", "Not yet", "Ann", "now"])

    // An answer in a run counts too, but only while she has its speech.
    wait(1h)
    stage.run_from(ann, 5, [none])
    expect becomes_true(5s, () => tab.texts(shown) == ["Bo", "Not yet", "Ann", "now"])
    stage.cut(5)
    expect becomes_true(5s, () => tab.texts(shown) == ["Bo", "Not yet", "Ann", "1 hour ago"])
  })
}

test "a scene turns ready while the director watches" with test_tabs {
  with_server(() => {
    stage = staged()
    tab = open_readiness(stage)
    expect tab.texts(css(".scene .badge")) == ["0 of 6"]
    stage.learn_all()
    expect becomes_true(2s, () => tab.texts(css(".scene .badge")) == ["Ready"])
  })
}

test "the worst sticking point comes first, and a single slip isn't one" with test_tabs {
  with_server(() => {
    stage = staged()
    for at in [0, 0, 2] { _ = stage.say(stage.troupe.bo, at, "Line!") }
    for at in [3, 3, 3] { _ = stage.say(stage.troupe.ann, at, "Line!") }
    tab = open_readiness(stage)
    expect tab.texts(css(".stumbles small"))
      == ["Ann has missed it 3 times.", "Bo has missed it 2 times."]
  })
}

test "only the five worst sticking points are shown" with test_tabs {
  with_server(() => {
    stage = staged()
    for at in 0..6 {
      student = if at % 2 == 0 { stage.troupe.bo } else { stage.troupe.ann }
      for _ in 0..at + 2 { _ = stage.say(student, at, "Line!") }
    }

    expect open_readiness(stage).texts(css(".stumbles small")) == [
      "Ann has missed it 7 times.",
      "Bo has missed it 6 times.",
      "Ann has missed it 5 times.",
      "Bo has missed it 4 times.",
      "Ann has missed it 3 times.",
    ]
  })
}

test "the director's screen has each player's result and rusty speeches, and counts clean scenes"
    with test_tabs {
  with_server(() => {
    quarrel = run_clean()
    troupe = quarrel.troupe
    bower = troupe.add_scene("The bower", quarrel.speeches().map(speech => speech.content))
    bower.learn(troupe.ann, 3)
    bower.run(troupe.ann, [titania[0], none, none])
    bower.run(troupe.ann, [none])
    _ = troupe.add_scene("Epilogue", [Content { part: "PUCK", text: "Good night." }])

    tab = open_readiness(quarrel)
    expect tab.texts(css(".stats dd"))[..2] == ["1 of 3", "1 of 3"]
    expect tab.texts(css(".scene .badge")) == ["Ready", "Run clean", "2 of 6", "0 of 1"]
    shown = css(".scene-runs :is(h3, strong, span)")
    expect tab.texts(shown).join(" | ")
      == [
        "The quarrel | Run clean | Ann | 3 of 3 right | Bo | 3 of 3 right",
        "The bower | Ann | 1 of 3 right",
        "What, jealous Oberon! | Rusty",
        "Then I must be thy lady. | Missed | Rusty",
        "Not for thy fairy kingdom. | Missed",
        "Bo | Not run yet",
      ].join(" | ")

    bower.rewrite(3, "Never.")
    quarrel.run(troupe.bo, [oberon[0], none])
    expect becomes_true(5s, () => tab.texts(css(".stats dd"))[..2] == ["1 of 3", "0 of 3"])
    expect tab.texts(shown).join(" | ")
      == [
        "The quarrel | Ann | 3 of 3 right | Bo | 3 of 3 right",
        "Tarry, rash wanton: am not I thy lord? | Rusty",
        "The bower | Ann | 1 of 3 right | Out of date",
        "What, jealous Oberon! | Rusty",
        "Bo | Not run yet",
      ].join(" | ")
  })
}

test "the director is told where a run from part way began, until it's out of date" with test_tabs {
  with_server(() => {
    stage = staged()
    stage.run_from(stage.troupe.ann, 3, titania[1..])
    tab = open_readiness(stage)
    shown = css(".runner > :not(.score), .score > :not(small)")
    expect tab.texts(shown)
      == ["Ann", "2 of 2 right", "From “Then I must be thy lady.”", "Bo", "Not run yet"]
    stage.cut(3)
    expect becomes_true(5s, () => tab.is_visible("Out of date"))
    expect tab.texts(shown)
      == ["Ann", "2 of 2 right", "From part way", "Out of date", "Bo", "Not run yet"]
  })
}

test "a scene's card says who is rusty, in place of saying that everyone is off book"
    with test_tabs {
  with_server(() => {
    stage = run_clean()
    troupe = stage.troupe
    stage.run(troupe.ann, [titania[0], none, none])
    tab = open_readiness(stage)
    says = css(".scene :is(.badge, p)")
    expect tab.texts(says) == ["Ready", "Ann is rusty."]
    stage.run(troupe.bo, [none])
    expect becomes_true(5s, () => tab.texts(says) == ["Ready", "Ann and Bo are rusty."])
    troupe.cast("Ann", "TITANIA", is_cast: false)
    expect becomes_true(
      5s,
      () => tab.texts(says) == ["3 of 6", "Waiting for someone to play TITANIA. Bo is rusty."],
    )
  })
}

test "a scene's card names three who are rusty, and the director may be one" with test_tabs {
  with_server(() => {
    stage = run_clean()
    Troupe { dee, ann, bo, .. } = stage.troupe
    stage.troupe.cast("Dee", "TITANIA")
    stage.run(dee, titania)
    for player in [dee, ann, bo] { stage.run(player, [none]) }
    expect open_readiness(stage).texts(css(".scene :is(.badge, p)"))
      == ["Ready", "Ann, Bo and Dee are rusty."]
  })
}
