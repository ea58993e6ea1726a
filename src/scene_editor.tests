// The screen on which a director edits a scene's speeches, and her students read them.
import test_server { NetworkMode }
import test_tabs { BrowserTab, css }
import server/scenarios { becomes_true, wait }
import ../share/script { Content }
import ./main { with_server }
import ./tabs { open_editor, open_lines, open_readiness }
import ./troupe { Stage, gather, long_speech, run_clean, staged }

const ill_met = "Ill met by moonlight, proud Titania."
const what_jealous = "What, jealous Oberon!"
const tarry = "Tarry, rash wanton: am not I thy lord?"

test "speeches are entered in order, and once each, whatever the network does"
    with scenarios, test_tabs {
  with_server(() => {
    tab = open_editor(gather().add_scene("The wood", []))
    tab.type("Part", "Puck")
    tab.type("Words", "…!")
    tab.click("Add the speech")
    expect tab.is_visible("Enter the words, in up to 4,000 characters.")

    tab.type("Words", "How now, spirit!")
    tab.set_network(each(:ok, :lost_reply(1)))
    tab.click("Add the speech")
    wait(45s)
    expect tab.is_focused("Part") and tab.value("Part") == ""
    tab.type("Part", "Fairy")
    tab.type("Stage direction", "Singing")
    tab.type("Words", "Over hill, over dale.")
    tab.click("Add the speech")
    expect tab.texts(css(".printed p"))
      == ["PUCK", "How now, spirit!", "FAIRY", "[Singing]", "Over hill, over dale."]
    expect tab.texts(css(".standing")) == ["Not cast", "Not cast"]
  })
}

test "a rewrite says whose progress it will reset, and resets just that" with scenarios, test_tabs {
  with_server(() => {
    stage = staged()
    stage.rewrite(1, long_speech)
    stage.learn_all()
    (tab, field) = (open_editor(stage), css("dialog textarea"))
    opening = "What, jealous Oberon! Fairies, skip hence: I have…"
    tab.click("Edit {opening}")
    tab.click("Rewrite")
    tab.type(field, long_speech.replace("!", "?"))
    expect tab.is_visible("Nobody loses any progress by this.")
    tab.type(field, long_speech.replace("What", "How"))
    expect tab.is_visible("This resets “{opening}” for Ann.")
    tab.type(field, long_speech.replace("bed", "court"))
    expect tab.is_visible("This resets “{opening}” for Ann, and “{tarry}” for Bo.")
    tab.click("Save")
    expect tab.texts(css(".standing")) == [
      "Bo: Learned", "Ann: Changed", "Bo: Changed", "Ann: Learned", "Bo: Learned", "Ann: Learned",
    ]
  })
}

test "a rewrite's warning leaves out a student who is no longer cast, though it resets her"
    with scenarios, test_tabs {
  with_server(() => {
    stage = staged()
    stage.learn(stage.troupe.ann, 5)
    stage.troupe.cast("Ann", "TITANIA", is_cast: false)
    tab = open_editor(stage)
    tab.click("Edit Not for thy fairy kingdom.")
    tab.click("Rewrite")
    tab.type(css("dialog textarea"), "Never.")
    expect tab.is_visible("Nobody loses any progress by this.")
    tab.click("Save")
    stage.troupe.cast("Ann", "TITANIA")
    expect open_lines(stage).texts(css(".standing")) == ["Not started", "Not started", "Changed"]
  })
}

test "new words aren't called harmless while the part is blank" with scenarios, test_tabs {
  with_server(() => {
    stage = staged()
    stage.learn_all()
    tab = open_editor(stage)
    tab.click("Edit {tarry}")
    tab.click("Rewrite")
    tab.type(css("dialog [role=combobox]"), "")
    tab.type(css("dialog textarea"), "Stay!")
    expect not tab.is_visible("Nobody loses any progress by this.")
  })
}

// Typing a long text key by key would take too long.
fn fill(tab: BrowserTab, selector: Str, text: Str) {
  tab.type(css(selector), "")
  if not text.is_empty() { tab.paste(css(selector), text) }
  expect tab.value(css(selector)) == text
}

test "a rewrite is called harmless just when it can be saved, and resets nobody"
    with scenarios, test_tabs {
  set_time_limit(2m)
  with_server(() => {
    stage = staged()
    stage.learn_all()
    tab = open_editor(stage)
    tab.click("Edit {tarry}")
    tab.click("Rewrite")
    for part in ["PUCK", ""] {
      for direction in ["Aside", "a".repeat(201)] {
        for text in [tarry.upper_ascii(), "Stay!", "…", "a".repeat(4_001)] {
          fill(tab, "dialog [role=combobox]", part)
          fill(tab, "dialog input[placeholder^=Optional]", direction)
          fill(tab, "dialog textarea", text)
          expect tab.is_visible("Nobody loses any progress by this.")
            == (part == "PUCK" and direction == "Aside" and text == tarry.upper_ascii())
        }
      }
    }
  })
}

test "a stray click beside a dialog doesn't throw away what's typed in it"
    with scenarios, test_tabs {
  set_time_limit(2m)
  with_server(() => {
    tab = open_editor(staged())
    for button in each(
      ["Edit {tarry}", "Rewrite"],
      ["Edit {tarry}", "Add a speech before"],
      ["Paste several"],
      ["Play options", "Rename the play"],
    ) {
      tab.click(button)
    }

    field = css("dialog textarea, dialog input[required]")
    tab.type(field, "An hour's work")
    tab.point_at(css("dialog"), -20.0, -20.0)
    tab.pointer_down()
    tab.pointer_up()
    expect tab.count(field) == 1 and tab.value(field) == "An hour's work"
    tab.click("Cancel")
    expect tab.count(field) == 0
  })
}

test "a cut says whose cue it changes, and a student's copy follows it" with scenarios, test_tabs {
  with_server(() => {
    stage = staged()
    stage.learn_all()
    dee = open_editor(stage)
    ann = stage.troupe.ann.open_tab(dee.address())
    expect ann.texts(css(".mine .speech"))
      == [what_jealous, "Then I must be thy lady.", "Not for thy fairy kingdom."]
    dee.click("Edit {ill_met}")
    dee.click("Cut")
    expect dee.is_visible("This resets “{what_jealous}” for Ann.")
    dee.click("Cut it")
    expect dee.texts(css(".standing"))
      == ["Ann: Changed", "Bo: Learned", "Ann: Learned", "Bo: Learned", "Ann: Learned"]
    expect becomes_true(
      2s,
      () => ann.texts(css(".part")) == ["TITANIA", "OBERON", "TITANIA", "OBERON", "TITANIA"],
    )
  })
}

// The page and the server each have their own words for it, and both have these.
const refusal = "because this has changed since you"

fn ask_to_cut(tab: BrowserTab, opening: Str) {
  tab.click("Edit {opening}")
  tab.click("Cut")
}

test "a cut's warning says nothing of Run clean, though the scene loses it"
    with scenarios, test_tabs {
  with_server(() => {
    stage = run_clean()
    tab = open_editor(stage)
    ask_to_cut(tab, "Not for thy fairy kingdom.")
    expect tab.is_visible("Nobody loses progress with any other speech.")
    tab.click("Cut it")

    report = open_readiness(stage)
    expect report.texts(css(".scene .badge")) == ["Ready"]
    expect report.texts(css(".runner :is(strong, .badge)"))
      == ["Ann", "3 of 3 right", "Out of date", "Bo", "3 of 3 right"]
  })
}

test "a passage is cut from the top down, but not a speech that's rewritten while she confirms"
    with scenarios, test_tabs {
  with_server(() => {
    stage = staged()
    (tab, texts) = (open_editor(stage), stage.speeches().map(speech => speech.content.text))
    for text in texts[1..5] {
      ask_to_cut(tab, text)
      tab.click("Cut it")
      expect not tab.screen().contains(refusal) and not tab.is_visible(text)
    }

    expect tab.texts(css(".printed .speech")) == [ill_met, "Not for thy fairy kingdom."]
    ask_to_cut(tab, texts[5])
    stage.rewrite(1, "Not for thy fairy land.")
    wait(each(0s, 5s))
    tab.click("Cut it")
    expect tab.screen().contains(refusal)
    expect tab.texts(css(".printed .speech")) == [ill_met, "Not for thy fairy land."]
  })
}

type Change = cut | rewrite | insert | move_down
type Connection = quick | late_request | late_reply | lost_reply

table Connection.mode(self) -> NetworkMode {
  :quick        => :ok
  :late_request => :late_request(3s)
  :late_reply   => :late_reply(3s)
  :lost_reply   => :lost_reply(1)
}

// Changes the third speech. A cut or a move may still be on its way when this returns.
fn Change.make(self, tab: BrowserTab, edit texts: List<Text>) {
  match self {
    :cut => {
      ask_to_cut(tab, texts.remove(2))
      tab.click("Cut it")
    }
    :rewrite | :insert => {
      tab.click("Edit {texts[2]}")
      tab.click(if self is :rewrite { "Rewrite" } else { "Add a speech before" })
      tab.type(css("dialog [role=combobox]"), "Puck")
      tab.type(css("dialog textarea"), "Hark!")
      tab.click(css("dialog .primary"))
      expect becomes_true(30s, () => tab.count(css("dialog textarea")) == 0)
      if self is :rewrite { texts[2] = "Hark!" } else { texts.insert(2, "Hark!") }
    }
    :move_down => {
      tab.press_in("Move {texts[2]}", "space")
      tab.press("down")
      tab.press("space")
      texts.swap(2, 3)
    }
  }
}

fn saved_texts(stage: Stage) -> List<Text> { stage.speeches().map(it => Text(it.content.text)) }

test "after any edit of her own, a cut is refused just if it's rewritten while she confirms"
    with scenarios, test_tabs {
  set_time_limit(2m)
  with_server(() => {
    stage = staged()
    tab = open_editor(stage)
    var texts = saved_texts(stage)
    tab.set_network(each(Connection.all).mode(), optional: true)
    each(Change.all).make(tab, edit texts)

    if each(false, true) {
      ask_to_cut(tab, texts[0])
      stage.rewrite(0, "Stay!")
      texts[0] = "Stay!"
      wait(15s)
      tab.click("Cut it")
      expect tab.screen().contains(refusal) and saved_texts(stage) == texts
    }

    // She cuts the speeches around her edit, and then all the others.
    while not texts.is_empty() {
      ask_to_cut(tab, texts.remove(if texts.size > 2 { 2 } else { 0 }))
      tab.click("Cut it")
      expect becomes_true(30s, () => tab.texts(css(".printed .speech")) == texts)
      expect not tab.screen().contains(refusal) and saved_texts(stage) == texts
    }
  })
}

test "a speech that's put before another resets that one" with scenarios, test_tabs {
  with_server(() => {
    stage = staged()
    _ = stage.say(stage.troupe.bo, 2, tarry)
    tab = open_editor(stage)
    expect tab.texts(css(".standing"))[2] == "Bo: Step 2 of 5"
    tab.click("Edit {tarry}")
    tab.click("Add a speech before")
    tab.type(css("dialog [role=combobox]"), "Puck")
    tab.type(css("dialog textarea"), "Hark!")
    expect tab.is_visible("This resets “{tarry}” for Bo.")
    tab.click(css("dialog .primary"))
    expect tab.texts(css(".standing"))[2..4] == ["Not cast", "Bo: Changed"]
  })
}

test "a move that would reset someone's work waits for a yes" with scenarios, test_tabs {
  with_server(() => {
    stage = staged()
    stage.learn(stage.troupe.bo, 0)
    (tab, answer) = (open_editor(stage), each("Cancel", "Move it"))
    tab.press_in("Move {ill_met}", "space")
    tab.press("down")
    tab.press("space")
    expect tab.is_visible("This resets “{ill_met}” for Bo.")
    tab.click(answer)
    expect stage.speech(if answer == "Cancel" { 0 } else { 1 }).content.text == ill_met
  })
}

test "pasted speeches are added after the others, and reset nothing" with scenarios, test_tabs {
  with_server(() => {
    stage = staged()
    stage.learn_all()
    tab = open_editor(stage)
    tab.click("Paste several")
    tab.type("Script to paste", "I go.")
    expect tab.has_text(css("dialog .alert"), "Begin with") and tab.is_disabled("Add 0 speeches")
    tab.type("Script to paste", "PUCK: I go.\nFAIRY: Farewell.")
    tab.click("Add 2 speeches")
    expect tab.texts(css(".printed .speech"))[6..] == ["I go.", "Farewell."]
    expect stage.standings(stage.troupe.ann, 1) == [:learned, :learned, :learned]
  })
}

test "the example is four speeches, and a cue keeps its line break" with scenarios, test_tabs {
  with_server(() => {
    stage = staged().troupe.add_scene("The wood", [])
    tab = open_editor(stage)
    for button in ["Paste several", "Show an example", "Add 4 speeches"] { tab.click(button) }
    expect stage.speeches().map(it => (it.content.part, it.content.direction))
      == [("OBERON", ""), ("TITANIA", "To her train"), ("OBERON", ""), ("TITANIA", "")]
    expect stage.card(stage.troupe.bo, 2).briefing.cue
      == "Fairies, skip hence:\nI have forsworn his bed and company."
  })
}

test "a printed play's speeches are shown and saved under their own parts"
    with scenarios, test_tabs {
  pasted = """
    HELMER: Is that my lark?
    NORA [opening parcels]: Yes, it is!
    MRS. LINDE. How do you do, Nora?
    McMURPHY [aside] Hello.
    """

  with_server(() => {
    stage = gather().add_scene("The parlor", [])
    tab = open_editor(stage)
    tab.click("Paste several")
    tab.type("Script to paste", pasted)
    expect tab.texts(css("dialog .part")) == ["HELMER", "NORA", "MRS. LINDE", "MCMURPHY"]
    tab.click("Add 4 speeches")
    expect stage.speeches().map(speech => speech.content) == [
      Content { part: "HELMER", text: "Is that my lark?" },
      Content { part: "NORA", text: "Yes, it is!", direction: "opening parcels" },
      Content { part: "MRS. LINDE", text: "How do you do, Nora?" },
      Content { part: "MCMURPHY", text: "Hello.", direction: "aside" },
    ]
  })
}
