// A run as a student sees it: on its own screen, and in the list of his lines.
import test_tabs { css }
import server/scenarios { becomes_true, kill, start, wait }
import ../share/script { Content }
import ./main { with_server }
import ./tabs { open_lines, open_run, recite, run_button }
import ./troupe { run_clean, staged, titania }

with scenarios, test_tabs

test "Enter alone takes a student through a run, and he's sent no speech before he has said it" {
  with_server(() => {
    stage = staged()
    stage.choose(stage.troupe.ann, 1, :initials)
    tab = open_lines(stage)
    expect tab.texts(css(".score")) == ["Not run yet"]
    tab.click("Run the scene")
    expect tab.texts(css(".cue p, .card p")) == [
      "YOUR CUE, FROM OBERON",
      "Ill met by moonlight, proud Titania.",
      "YOU, AS TITANIA",
      "[Turning]",
    ]

    tab.paste("Your speech", "what jealous oberon")
    expect tab.value("Your speech") == ""
    tab.click("Check")
    expect tab.is_visible("Type your speech, in up to 6,000 characters.")
    tab.click("Your speech")
    for done, giveaway in ["jealous", "thy lady", "kingdom"] {
      tab.press("enter")  // One press too many costs him nothing.
      expect tab.is_visible("{done + 1} of 3") and tab.is_focused("Your speech")
      expect not tab.received_text().contains(giveaway) and not tab.received_text().contains("j___")
      recite(tab, titania[done])
      expect tab.is_visible("Word perfect.") and tab.is_visible("{done + 1} of 3")
      tab.press("enter")
    }

    expect tab.is_visible("3 of 3 right") and tab.count(css(".alert, .missed")) == 0
    tab.press("enter")
    expect tab.is_visible("3 of 3 right")
    expect tab.texts(css(".standing")) == ["Learned", "Learned", "Learned"]
  })
}

test "a run doesn't send the cue that would give away the first of two speeches in a row" {
  with_server(() => {
    stage = staged()
    stage.troupe.cast("Ann", "OBERON")
    stage.run(stage.troupe.ann, List.filled(6, none))
    stage.start_run(stage.troupe.ann)
    tab = open_run(stage)
    expect tab.is_visible("1 of 6") and tab.is_visible("You open the scene.")
    expect not tab.received_text().contains("moonlight")
  })
}

test "a miss shows the marks or the speech, and the result leads to practicing it" {
  with_server(() => {
    stage = run_clean()
    stage.run(stage.troupe.ann, titania[..1])
    tab = open_lines(stage)
    tab.click("Go on from 2 of 3")
    recite(tab, "then I must be my lady")
    expect tab.is_visible("Missed: 1 word changed.")
    expect tab.texts(css(".changed > *")) == ["you said “my”", "thy"]
    tab.click("Next cue")
    tab.click("Line!")
    expect tab.is_visible("Not for thy fairy kingdom.") and not tab.is_visible("Your speech")
    tab.click("See your result")

    links: List<Text> = [
      "Practice the speech after “Tarry, rash wanton: am not I thy lord?”",
      "Practice the speech after “Give me that boy.”",
    ]
    expect tab.is_visible("1 of 3 right") and tab.texts(css(".missed a")) == links
    tab.click("Back to my lines")
    expect tab.is_visible("You missed 2 speeches:")
    expect tab.is_visible("1 of 3 right") and tab.texts(css(".missed a")) == links
    expect tab.texts(css(".score small"))[0].starts_with("Run begun Mar 1, 2027")
    expect tab.texts(css(".list .badge")) == ["Learned", "Rusty", "Learned", "Rusty", "Learned"]
    tab.click(links[1])
    expect tab.address().ends_with(stage.speech(5).id)
  })
}

test "a late answer from a second tab is refused, and both tabs go on from the saved place" {
  with_server(() => {
    stage = staged()
    stage.start_run(stage.troupe.ann)
    (tab, second) = (open_run(stage), open_run(stage))
    second.set_network(:late_request(2s))
    recite(second, titania[0])
    recite(tab, "what jealous puck")
    expect becomes_true(10s, () => second.screen().contains("You've already answered that speech"))
    expect becomes_true(10s, () => second.is_visible("2 of 3"))
    expect second.value("Your speech") == "" and not stage.card(stage.troupe.ann, 1).is_learned

    kill()
    start([])
    tab.reload()
    expect tab.is_visible("2 of 3")
    stage.choose(stage.troupe.ann, 5, :half)
    expect becomes_true(10s, () => tab.is_visible("You have no run of this scene open."))
    expect tab.is_visible("Not run yet")
  })
}

test "an answer counts once and its marks are shown, whatever the network does" {
  with_server(() => {
    stage = staged()
    stage.start_run(stage.troupe.ann)
    tab = open_run(stage)
    tab.set_network(each(:lost_request(1), :lost_reply(1), :repeat(5s)))
    tab.click("Line!")
    for _ in 0..90 {
      expect tab.is_visible("1 of 3")
      wait(500ms)
    }

    expect tab.is_visible("What, jealous Oberon!")
    expect stage.turn(stage.troupe.ann).position == 1
    expect stage.report().speeches[1].efforts[0].misses == 1
  })
}

test "a rewrite that overtakes an answer is explained, and he's sent to practice first" {
  with_server(() => {
    stage = run_clean()
    stage.run(stage.troupe.ann, titania[..1])
    tab = open_run(stage)
    tab.set_network(:late_request(2s))
    recite(tab, titania[1])
    stage.rewrite(2, "Tarry, rash wanton: am not I thy king!")
    why =
      "Your open run is out of date, since your director has changed one of its speeches or cues."
    expect becomes_true(10s, () => tab.screen().contains("That answer doesn't count."))
    expect becomes_true(10s, () => tab.is_visible(why))

    tab.set_network(:ok)
    tab.click("My lines")
    expect tab.is_visible("3 of 3 right") and tab.is_visible("Out of date")
    expect tab.count(css(".run-panel button")) == 0
    tab.click("Practice the changed speech")
    expect tab.address().ends_with(stage.speech(3).id)
    tab.click("No prompt")
    tab.click("My lines")
    tab.click("Run the scene")
    expect tab.is_visible("1 of 3")
  })
}

test "starting again begins at the first cue, and each scene has its own run" {
  with_server(() => {
    stage = staged()
    ann = stage.troupe.ann
    stage.troupe.add_scene("The bower", [Content { part: "TITANIA", text: "Sing." }])
      .run(ann, [none])
    stage.run(ann, titania[..2])
    tab = open_lines(stage)
    expect tab.texts(css(".score > :first-child")) == ["Not run yet", "0 of 1 right"]
    expect tab.texts(css(".run-panel :is(a, button)"))
      == ["Go on from 3 of 3", "Start again", "Practice the opening speech", "Run the scene"]
    tab.click("Start again")
    expect tab.is_visible("1 of 3") and tab.is_visible("The quarrel")
  })
}

// ## From part way

test "Run from here counts his place from that speech" {
  with_server(() => {
    stage = staged()
    tab = open_lines(stage)
    tab.click(run_button(2))
    expect tab.is_visible("1 of 2") and tab.is_visible("Tarry, rash wanton: am not I thy lord?")
    expect not tab.received_text().contains("thy lady")
    recite(tab, titania[1])
    tab.click("My lines")
    expect tab.texts(css(".run-panel :is(a, button)")) == ["Go on from 2 of 2", "Run the scene"]
    tab.click("Go on from 2 of 2")
    recite(tab, titania[2])
    tab.click("See your result")
    tab.click("Back to my lines")
    expect tab.is_visible("2 of 2 right")
    expect tab.texts(css(".standing")) == ["Not started", "Learned", "Learned"]
  })
}

test "Run from here abandons the run in another tab, and outlasts a restart" {
  with_server(() => {
    stage = staged()
    stage.run(stage.troupe.ann, titania[..1])
    (tab, second) = (open_run(stage), open_lines(stage))
    expect tab.is_visible("2 of 3")
    tab.set_network(:late_request(2s))
    recite(tab, titania[1])
    second.click(run_button(3))
    expect becomes_true(10s, () => tab.screen().contains("That run has been finished or abandoned"))
    expect not stage.card(stage.troupe.ann, 3).is_learned

    kill()
    start([])
    second.reload()
    expect second.is_visible("1 of 1")
    second.click("Line!")
    second.click("See your result")
    expect second.is_visible("0 of 1 right")
  })
}

test "he can run from after a Changed speech, and go on with that run" {
  with_server(() => {
    stage = staged()
    stage.learn(stage.troupe.ann, 1)
    stage.rewrite(0, "Ill met by moonlight, proud queen.")
    tab = open_lines(stage)
    expect tab.texts(css(".run-panel :is(a, button)")) == ["Practice the changed speech"]
    expect [1, 2, 3].map(row => tab.is_disabled(run_button(row))) == [true, false, false]
    tab.click(run_button(2))
    expect tab.is_visible("1 of 2")
    tab.click("My lines")
    expect tab.texts(css(".run-panel :is(a, button)"))
      == ["Go on from 1 of 2", "Practice the changed speech"]

    stage.learn(stage.troupe.ann, 3)
    stage.rewrite(3, "Never.")
    expect becomes_true(10s, () => tab.is_disabled(run_button(2)))
    expect not tab.is_disabled(run_button(3))
  })
}

test "an open run that's out of date offers Start again, unless it's from part way" {
  with_server(() => {
    stage = staged()
    (at, button) = each((1, "Start again"), (3, "Run the scene"))
    stage.start_from(stage.troupe.ann, at)
    stage.cut(5)
    expect open_lines(stage).texts(css(".run-panel :is(.alert, a, button)")) == [
      "Your open run is out of date, since your speeches in the scene are no longer the same.",
      button,
    ]
  })
}

test "he's told why if a cut overtakes Run from here" {
  with_server(() => {
    stage = staged()
    tab = open_lines(stage)
    tab.set_network(:late_request(2s))
    tab.click(run_button(3))
    stage.cut(5)
    expect becomes_true(10s, () => tab.screen().contains("That speech has been cut."))
    expect tab.address().ends_with("/lines") and stage.cue_card(stage.troupe.ann) is none
  })
}

test "a result from part way gives its first cue, until it's out of date" {
  with_server(() => {
    stage = staged()
    stage.run_from(stage.troupe.ann, 3, [none, titania[2]])
    (tab, shown) = (open_lines(stage), css(".run-panel :is(strong, span, a, p:not(.score))"))
    expect tab.texts(shown) == [
      "1 of 2 right",
      "From the cue “Tarry, rash wanton: am not I thy lord?”",
      "You missed 1 speech:",
      "Practice the speech after “Tarry, rash wanton: am not I thy lord?”",
    ]

    if each(false, true) { stage.cut(3) } else { stage.troupe.cast("Ann", "OBERON") }
    expect becomes_true(
      10s,
      () => tab.texts(shown) == ["1 of 2 right", "From part way", "Out of date"],
    )
    expect tab.texts(css(".score small"))[0].starts_with("Run begun Mar 1, 2027")
  })
}

test "from his first speech it's a run of the scene, whose result doesn't say where he began" {
  with_server(() => {
    stage = staged()
    stage.run_from(stage.troupe.ann, 5, [none])
    stage.run(stage.troupe.ann, titania[..1])
    tab = open_lines(stage)
    tab.click(run_button(1))
    expect tab.is_visible("1 of 3")
    for typed in titania {
      recite(tab, typed)
      tab.press("enter")
    }

    expect tab.is_visible("3 of 3 right") and not tab.screen().contains("From")
  })
}
