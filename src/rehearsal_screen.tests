// The screen on which a student rehearses one speech.
import test_tabs { css }
import server/scenarios { becomes_true, wait }
import ./main { with_server }
import ./rehearsal
import ./speeches
import ./tabs { open_editor, open_lines, open_rehearsal, recite }
import ./troupe { Stage, lady, long_speech, staged, titania }

with scenarios

test "a student works from the full text to no prompt, and goes on to his next speech"
    with test_tabs {
  with_server(() => {
    stage = staged()
    tab = open_lines(stage)
    tab.click("Rehearse")
    expect tab.texts(css(".cue p"))
      == ["YOUR CUE, FROM OBERON", "Ill met by moonlight, proud Titania."]
    for start in [
      "What, jealous Oberon!",
      "What, j______ Oberon!",
      "W___, j______",
      "____, _______",
    ] {
      expect tab.texts(css(".prompt"))[0].starts_with(start) and tab.is_focused("Your speech")
      recite(tab, titania[0])
      expect not tab.is_visible("Learned") and not tab.is_visible("Your speech")
      tab.press("enter")
    }

    expect tab.count(css(".prompt")) == 0 and tab.value("Your speech") == ""
    recite(tab, "What, jealous Oberon!")
    expect tab.is_visible("Word perfect, with no prompt. You've learned this speech.")
    tab.click("Next speech")
    expect tab.texts(css(".prompt")) == ["Then I must be thy lady."]
    expect tab.is_visible("Speech 1: Learned") and tab.is_visible("Speech 2: Not started")
  })
}

test "his last speech leads back to My lines, once he has learned it" with test_tabs {
  with_server(() => {
    stage = staged()
    tab = open_rehearsal(stage, at: 5)
    tab.click("Blanks")
    recite(tab, titania[2])
    expect tab.is_visible("Word perfect. Now try it with no prompt at all.")
    tab.click("Go again")
    recite(tab, titania[2])
    expect tab.texts(css(".card :is(button, a)")) == ["Once more", "Finish the scene"]
    expect tab.is_focused("Finish the scene")
    tab.press("enter")
    expect tab.address() == "/plays/{stage.troupe.play_id}/lines"
  })
}

test "mistakes are counted and marked, and the prompt stays as it was" with test_tabs {
  with_server(() => {
    tab = open_rehearsal(staged())
    recite(tab, "must now and ever be my lady")
    expect tab.is_visible("Not quite: 2 words dropped, 3 words added, 1 word changed.")
    expect tab.texts(css(".dropped b")) == ["Then", "I"]
    expect tab.texts(css(".added s")) == ["now", "and", "ever"]
    expect tab.texts(css(".changed > *")) == ["you said “my”", "thy"]
    tab.click("Try again")
    expect tab.texts(css("[aria-pressed=true]")) == ["Full text"]
  })
}

test "an attempt that's blank or too long is refused with the limit, and isn't a miss"
    with test_tabs {
  set_time_limit(2m)  // It has to be typed, since the field takes no pasted text.
  with_server(() => {
    stage = staged()
    tab = open_rehearsal(stage)
    tab.type("Your speech", each(" ", "a".repeat(6_001)))
    tab.click("Check")
    expect tab.is_visible("Type your speech, in up to 6,000 characters.")
    expect stage.report().speeches[3].efforts[0].misses == 0
  })
}

test "words that were copied from a prompt can't be carried off book" with test_tabs {
  with_server(() => {
    tab = open_rehearsal(staged())
    tab.type("Your speech", lady)
    tab.click("No prompt")
    expect tab.value("Your speech") == ""
    tab.reload()
    tab.paste("Your speech", lady)
    expect tab.value("Your speech") == ""
      and tab.is_visible("A speech has to be typed, not pasted.")
  })
}

test "off book, the speech isn't even sent to the page" with test_tabs {
  with_server(() => {
    stage = staged()
    stage.choose(stage.troupe.ann, 3, :off_book)
    received = open_rehearsal(stage).received_text()
    expect received.contains("thy lord") and not received.contains("thy lady")
  })
}

test "a rewrite that overtakes an attempt is explained, and the attempt doesn't count"
    with test_tabs {
  with_server(() => {
    stage = staged()
    tab = open_rehearsal(stage)
    tab.click("No prompt")
    tab.set_network(:late_request(2s))
    recite(tab, lady)
    stage.rewrite(3, "Then I must be thy queen.")
    expect becomes_true(10s, () => tab.screen().contains("so that try doesn't count"))
    expect becomes_true(10s, () => tab.texts(css(".prompt")) == ["Then I must be thy queen."])
    expect tab.has_text(css(".change del"), "lady") and tab.has_text(css(".change ins"), "queen")
    expect not stage.card(stage.troupe.ann, 3).is_learned
  })
}

const late_choice =
  "Your director has just changed this speech or its cue. Read it, and then choose a prompt."

test "a rewrite that overtakes a choice of prompt is shown, and the choice is refused"
    with test_tabs {
  with_server(() => {
    stage = staged()
    stage.rewrite(3, "Good night, Torvald.")
    tab = open_rehearsal(stage)
    recite(tab, "good night torvald")
    tab.click("Go again")
    tab.set_network(:late_request(2s))
    tab.click("No prompt")
    stage.rewrite(3, "Goodbye, Torvald.")
    expect becomes_true(10s, () => tab.is_visible(late_choice))
    expect becomes_true(10s, () => tab.texts(css(".prompt")) == ["Goodbye, Torvald."])
    expect tab.texts(css(".change del")) == ["Good night"]
    expect tab.texts(css(".change ins")) == ["Goodbye"]

    dee = open_editor(stage)
    expect dee.texts(css(".standing"))[3] == "Ann: Changed"
    tab.set_network(:ok)
    tab.click("No prompt")
    expect becomes_true(10s, () => tab.texts(css("[aria-pressed=true]")) == ["No prompt"])
  })
}

// What a director may do while a student has his screen open.
table Revising   | resets: Bool {
  words          | true
  words_and_back | true
  cue            | true
  cut_cue        | true
  move           | true
  punctuation    | false
  other_speech   | false
}

fn Revising.apply(self, stage: Stage) {
  (dee, play_id) = (stage.troupe.dee, stage.troupe.play_id)
  match self {
    :words => stage.rewrite(3, "Stay!")
    :words_and_back => {
      stage.rewrite(3, "Stay!")
      stage.rewrite(3, lady)
    }
    :cue => stage.rewrite(2, "Stay!")
    :cut_cue => stage.cut(2)
    :move => dee.send(Server.speeches.move(play_id, stage.scene_id, stage.speech(2).id, none))
    :punctuation => stage.rewrite(3, "Then I must be thy lady!")
    :other_speech => stage.rewrite(0, "Stay!")
  }
}

test "whatever a student presses is saved just when its wording and cue still stand"
    with test_tabs {
  set_time_limit(2m)
  revising = each(Revising.all)
  with_server(() => {
    stage = staged()
    (ann, place) = (stage.troupe.ann, stage.place(3))
    _ = stage.say(ann, 3, lady)
    tab = open_rehearsal(stage)
    tab.type("Your speech", lady)
    pressed = each("Full text", "Initials", "Blanks", "No prompt", "Check")
    tab.set_network(:late_request(2s))
    tab.click(pressed)
    revising.apply(stage)
    wait(10s)

    card = ann.send(Server.rehearsal.card(place))
    if revising.resets {
      expect card.own_speeches[1].standing is :reset and card.earlier_wording is not none
    } else {
      expect card.conditions.prompt.label == if pressed == "Check" { "Initials" } else { pressed }
    }
  })
}

test "a new cue takes away what was typed for the old one, or the verdict on it" with test_tabs {
  with_server(() => {
    stage = staged()
    stage.rewrite(1, long_speech)
    tab = open_rehearsal(stage)
    tab.type("Your speech", lady)
    if each(false, true) { tab.click("Check") }
    stage.cut(2)
    expect becomes_true(2s, () => tab.screen().contains("so it starts afresh"))
    expect tab.value("Your speech") == ""
    expect tab.texts(css(".cue .speech"))
      == ["Fairies, skip hence: I have forsworn his bed and company."]
  })
}

test "a success hides one step more, whatever the network does" with test_tabs {
  with_server(() => {
    stage = staged()
    tab = open_rehearsal(stage)
    tab.set_network(each(:lost_request(1), :lost_reply(1), :repeat(5s)))
    recite(tab, lady)
    wait(45s)
    expect tab.is_visible("Word perfect. Next time, more of it will be hidden.")
    expect stage.card(stage.troupe.ann, 3).conditions.prompt is :half
  })
}

test "a student is told if the speech that he's rehearsing is cut" with test_tabs {
  with_server(() => {
    stage = staged()
    tab = open_rehearsal(stage)
    stage.cut(3)
    expect becomes_true(5s, () => tab.is_visible("That speech has been cut."))
  })
}

test "the rehearsal screen warns a student just while he has a run of the scene open"
    with test_tabs {
  with_server(() => {
    stage = staged()
    tab = open_rehearsal(stage)
    warning =
      "You have a run of this scene open. Checking a speech or choosing a prompt will abandon it."
    expect not tab.is_visible(warning)
    stage.start_run(stage.troupe.ann)
    expect becomes_true(2s, () => tab.is_visible(warning))
    tab.reload()
    expect not tab.is_focused("Your speech")  // That could scroll the warning out of sight.
    tab.click("Blanks")
    expect not tab.is_visible(warning) and stage.cue_card(stage.troupe.ann) is none
  })
}
