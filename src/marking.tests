fn marked(speech: Str, attempt: Str) -> Text {
  pieces = mark(speech, attempt).map(piece => match piece {
    :right(text) => "{text}"
    :dropped(word) => "[-{word}]"
    :added(word) => "[+{word}]"
    :changed(scripted, typed) => "[{typed}>{scripted}]"
  })

  pieces.join("")
}

test "dropped, added and changed words are marked in the script's own text" {
  speech = "Ill met by moonlight, proud Titania."
  expect marked(speech, "ill met by moonlight proud titania") == speech
  expect marked(speech, "ill met by moonlight titania") == "Ill met by moonlight, [-proud] Titania."
  expect marked(speech, "well met by the moonlight proud")
    == "[well>Ill] met by [+the]moonlight, proud [-Titania]."
  expect marked("No.", "oh no sir") == "[+oh]No.[+sir]"
  expect marked("No, sir.", "?") == "[-No], [-sir]."
}

test "a misspelled word is paired with the one that was meant" {
  expect marked("my proud Titania", "my titanya") == "my [-proud] [titanya>Titania]"
  expect marked("my Titania", "my proud titanya") == "my [+proud][titanya>Titania]"
}

test "a hyphen isn't marked, even beside a real mistake" {
  expect marked("Come to-morrow night", "come tomorrow") == "Come to-morrow [-night]"
  expect marked("Come here to-morrow", "come tomorrow") == "Come [-here] to-morrow"
  expect marked("Come tomorrow", "go to-morrow") == "[go>Come] tomorrow"
}

test "a hyphenated word that's typed as one isn't marked, whatever stands near it" {
  expect marked("Speak to-night to me", "say tonight to me") == "[say>Speak] to-night to me"
  expect marked("I am a-weary of it", "I aweary of it") == "I [-am] a-weary of it"
  expect marked("A will-o'-the-wisp, my lord", "a willothewisp my liege")
    == "A will-o'-the-wisp, my [liege>lord]"
}

test "a word that's broken at the end of a line isn't marked, even beside a real mistake" {
  typed = each("kingdom", "king-dom", "king dom")
  expect marked("Thy king-\ndom.", "thy {typed} now") == "Thy king-\ndom.[+now]"
}

test "& is marked as any word is" {
  expect marked("Salt & pepper, please.", "salt pepper please") == "Salt [-&] pepper, please."
  expect marked("Salt&pepper, please.", "salt and pepper") == "Salt&pepper, [-please]."
  expect marked("Salt, pepper", "salt & pepper") == "Salt, [+&]pepper"
  expect marked("Sand S", "s&") == "[-Sand] S[+&]"
}

test "a changed word is one mistake, even beside a word like it" {
  expect marked("O that this too too solid flesh", "oh that this to too solid flesh")
    == "[oh>O] that this [to>too] too solid flesh"
}

test "a wrong attempt shows a mistake, even if each of its words matches by itself" {
  // The stroke joins "=" to make "≠", which isn't a letter, but it counts as one when it's alone.
  expect marked("a =\u{338}", "a \u{338}") == "[a \u{338}>a =\u{338}]"
}

test "a speech of over a thousand words is marked word by word to its end" {
  set_time_limit(2m)
  start = "a ".repeat(1_199)
  expect marked("{start}b c d", "oh {start}x y d") == "[+oh]{start}[x>b] [y>c] d"
}

type Mistake = dropped | added | changed

// The proofs would let the marks blame the whole speech for one slip.
test "one mistake is marked at its own word, and nothing else is" (
  size: u8,
  place: u8,
  mistake: Mistake,
) {
  scripted = List.filled_by(Int(size) + 2, n => "Word{n}")
  at = Int(place) % scripted.size
  var typed = scripted.map(word => word.lower_ascii()), expected = copy scripted
  match mistake {
    :dropped => _ = typed.remove(at)
    :added => typed.insert(at, "oh")
    :changed => typed[at] = "oh"
  }

  expected[at] = match mistake {
    :dropped => "[-Word{at}]"
    :added => "[+oh]Word{at}"
    :changed => "[oh>Word{at}]"
  }

  expect marked(scripted.join(", "), typed.join(" ")) == expected.join(", ")
}

// Several of these are made of the others.
table Sample | text: Str {
  to         | "to"
  too        | "too"
  night      | "night"
  tonight    | "to-night"
  broken     | "to-\nnight"
  softly     | "no\u{ad} \n where"
  now        | "now"
  here       | "here"
  nowhere    | "nowhere"
  ith        | "i'th'"
  wisp       | "will-o'-the-wisp"
  ampersand  | "&"
  spelled    | "and"
}

type Delivery = exact | run_together | spaced | dropped | after(Sample) | replaced(Sample)

// The words that are wrong, in the script and the attempt together, and the marks that that takes.
data Blame { words: Int = 0, marks: Int = 0 }

fn Blame.add(edit self, scripted: Str, typed: Str) {
  (in_script, in_typed) = (words.find_all(scripted).size, words.find_all(typed).size)
  @words += in_script + in_typed
  @marks += max(in_script, in_typed)
}

test "the marks never blame more than the student got wrong" (spoken: List<(Sample, Delivery)>) {
  var attempt = "", deserved = Blame {}
  for (sample, delivery) in spoken {
    attempt.add(match delivery {
      :exact => "{sample.text} "
      :run_together => "{words.key(sample.text)} "
      :spaced => "{sample.text.replace("-", " ").replace("'", " ")} "
      :dropped => ""
      :after(extra) => "{extra.text} {sample.text} "
      :replaced(other) => "{other.text} "
    })

    match delivery {
      :exact | :run_together | :spaced => {}
      :dropped => deserved.add(sample.text, "")
      :after(extra) => deserved.add("", extra.text)
      :replaced(other) => deserved.add(sample.text, other.text)
    }
  }

  var given = Blame {}
  for piece in mark(spoken.map(((sample, _)) => sample.text).join(", "), attempt) {
    match piece {
      :right(_) => {}
      :dropped(scripted) => given.add(scripted, "")
      :added(typed) => given.add("", typed)
      :changed(scripted, typed) => given.add(scripted, typed)
    }
  }

  expect (given.words, given.marks) <= (deserved.words, deserved.marks)
}

const fragments: [Str] = ["to", "morrow", "To", "é", "a", " ", " ", ", ", "-", "'", "&", "nd"]

fn written(choices: [u8]) -> Text {
  choices.map(choice => Text(fragments[Int(choice) % fragments.size])).join("")
}

fn check_marks(speech: Str, attempt: Str) {
  marks = mark(speech, attempt)
  expect marks.all(piece => piece is :right(_)) == words.are_same(speech, attempt)

  scripted = marks.map(piece => match piece {
    :right(text) | :dropped(text) | :changed(text, _) => "{text}"
    :added(_) => ""
  })

  expect scripted.join("") == speech
  expect compare(speech, attempt).map(piece => piece.typed).join("") == attempt
}

test "the marks spell out both texts, and show a mistake just when there is one" (
  speech: List<u8>,
  attempt: List<u8>,
) {
  check_marks(written(speech), written(attempt))
}

test "any two texts can be marked" (speech: Text, attempt: Text) { check_marks(speech, attempt) }
