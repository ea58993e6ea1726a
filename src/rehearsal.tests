import server/scenarios
import ./main { with_server }
import ./troupe { lady, long_speech, staged }

with scenarios

test "each success hides more, and only the one with no prompt makes a speech learned" {
  with_server(() => {
    stage = staged()
    ann = stage.troupe.ann
    var shown = List<Text>()
    for _ in 0..5 {
      card = stage.card(ann, 3)
      expect not card.is_learned
      shown.push(card.prompt_text)
      expect stage.say(ann, 3, lady).is_right
    }

    expect shown == [
      "Then I must be thy lady.",
      "Then I must b_ thy l___.",
      "T___ I m___ b_ t__ l___.",
      "____ _ ____ __ ___ ____.",
      "",
    ]
    expect stage.card(ann, 3).is_learned
  })
}

test "a speech that's partly typed, or has a word too many, isn't learned" {
  with_server(() => {
    stage = staged()
    ann = stage.troupe.ann
    stage.choose(ann, 3, :off_book)
    for typed in ["then I must be thy", "{lady} love", "then I must be my lady", "?"] {
      expect not stage.say(ann, 3, typed).is_right
    }

    expect stage.standings(ann, 3) == [:unstarted, :learning(:off_book), :unstarted]
  })
}

test "a slip, or a look at the prompt, doesn't undo what's been learned" {
  with_server(() => {
    stage = staged()
    ann = stage.troupe.ann
    stage.learn(ann, 3)
    stage.choose(ann, 3, :half)
    expect stage.say(ann, 3, "no idea").next_prompt is :half
    expect stage.card(ann, 3).is_learned
  })
}

test "an edit resets the speeches whose words or cues it changes, and no others" {
  with_server(() => {
    stage = staged()
    (ann, bo) = (stage.troupe.ann, stage.troupe.bo)
    stage.rewrite(1, long_speech)
    stage.learn_all()

    stage.rewrite(1, long_speech.replace("!", "?").upper_ascii())
    expect stage.standings(ann, 1) == [:learned, :learned, :learned]
    stage.rewrite(1, long_speech.replace("jealous", "envious"))
    expect stage.standings(ann, 1) == [:reset, :learned, :learned]
    expect stage.standings(bo, 0) == [:learned, :learned, :learned]
    stage.cut(1)
    expect stage.standings(bo, 0) == [:learned, :reset, :learned]
    expect stage.standings(ann, 2) == [:learned, :learned]
  })
}

test "& has to be said, and may be spelled out with no reset, but not taken out" {
  with_server(() => {
    stage = staged()
    (ann, bo) = (stage.troupe.ann, stage.troupe.bo)
    stage.rewrite(2, "Salt & pepper, please.")
    expect not stage.say(bo, 2, "salt pepper please").is_right
    expect stage.say(bo, 2, each("salt and pepper please", "salt & pepper please")).is_right
    stage.learn_all()

    (text, standing) = each(
      ("Salt and pepper, please.", Standing.learned),
      ("Salt, pepper, please.", Standing.reset),
    )

    stage.rewrite(2, text)
    expect stage.standings(bo, 2) == [:learned, standing, :learned]
    expect stage.standings(ann, 3) == [:learned, standing, :learned]
  })
}

test "a word that the printer broke is right typed whole, and mending it resets nothing" {
  with_server(() => {
    stage = staged()
    ann = stage.troupe.ann
    stage.rewrite(5, "Not for thy fairy king-\ndom.")
    expect stage.card(ann, 5).prompt_text == "Not for thy fairy king-\ndom."
    expect stage.say(ann, 5, "not for thy fairy kingdom now").marks
        .filter(it => it is not :right(_))
      == [:added("now")]

    typed = Attempt("not for thy fairy {each("kingdom", "king-dom", "king dom")}")
    expect stage.say(ann, 5, typed).is_right
    stage.start_from(ann, 5)
    expect stage.answer(ann, typed) is :right(_)
    stage.rewrite(5, "Not for thy fairy kingdom.")
    expect stage.card(ann, 5).is_learned
  })
}

test "an attempt at the old wording or the old cue never counts, even if it has the new words" {
  with_server(() => {
    stage = staged()
    ann = stage.troupe.ann
    stage.choose(ann, 3, :off_book)
    seen = stage.card(ann, 3).conditions
    stage.rewrite(each(2, 3), "Something new.")
    stage.choose(ann, 3, :off_book)

    expect ann.send(
      Server.rehearsal.attempt(stage.place(3), seen, each(lady, "something new"))
    ) fails e and e.message.starts_with("Your director has just changed this speech or its cue")
    expect not stage.card(ann, 3).is_learned
  })
}

test "an attempt from a screen that still showed a prompt doesn't count as one without" {
  with_server(() => {
    stage = staged()
    ann = stage.troupe.ann
    seen = stage.card(ann, 3).conditions
    stage.choose(ann, 3, :off_book)
    expect ann.send(Server.rehearsal.attempt(stage.place(3), seen, lady)) fails e
      and e.message == "Your prompt has changed since you began, so that try doesn't count."
  })
}

test "a student practices only his own part, and has his progress back if he's recast in it" {
  with_server(() => {
    stage = staged()
    (troupe, place) = (stage.troupe, stage.place(3))
    stage.learn(troupe.ann, 3)
    troupe.cast("Ann", "TITANIA", is_cast: false)
    for someone in [troupe.ann, troupe.bo, troupe.dee] {
      trying = Server.rehearsal.attempt(place, Conditions { revision: 1, prompt: :whole }, lady)
      expect someone.send(trying) fails e and e.message == "You aren't cast as TITANIA."
      expect someone.send(Server.rehearsal.choose_prompt(place, 1, :half)) fails e
        and e.kind is :forbidden
    }

    for name in ["Ann", "Bo"] { troupe.cast(name, "TITANIA") }
    expect stage.card(troupe.ann, 3).is_learned and not stage.card(troupe.bo, 3).is_learned
  })
}
