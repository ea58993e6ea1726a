// All that a student is shown if he never makes a mistake.
fn ladder(speech: Str) -> List<Text> {
  var prompt = Prompt.whole, shown: List<Text> = [prompt.show(speech)]
  while prompt is not :off_book {
    prompt = prompt.after_success(speech)
    shown.push(prompt.show(speech))
  }

  shown
}

test "a prompt fades in four steps" {
  expect ladder("What, jealous Oberon? I'll go.") == [
    "What, jealous Oberon? I'll go.",
    "What, j______ Oberon? I'__ go.",
    "W___, j______ O_____? I'__ g_.",
    "____, _______ ______? _'__ __.",
    "",
  ]
}

test "a letter of several bytes gets one blank, and a hyphen begins a new word" {
  expect ladder("’Tis Éloïse, o’er-bold")[1..4]
    == ["’Tis É_____, o’er-b___", "’T__ É_____, o’__-b___", "’___ ______, _’__-____"]
}

test "a short speech skips the steps that would hide nothing more" {
  expect ladder("No.") == ["No.", "N_.", "__.", ""]
  expect ladder("O!") == ["O!", "_!", ""]
}

test "& is hidden as a word of one letter is" {
  expect ladder("Salt & pepper, please.")[1..4]
    == ["Salt & pepper, p_____.", "S___ & p_____, p_____.", "____ _ ______, ______."]
  expect ladder("Tom&Jerry") == ["Tom&Jerry", "T__&J____", "_________", ""]
}

fn letters_in(text: Str) -> Int {
  var count = 0
  for c in text.chars {
    if words.is_spoken(c) { count += 1 }
  }

  count
}

test "each success shows fewer letters, until not even the blanks are left" (speech: Text) {
  shown = ladder(speech)
  expect shown[0] == speech and shown[shown.size - 1] == ""
  for at in 1..shown.size - 1 { expect letters_in(shown[at]) < letters_in(shown[at - 1]) }
}

test "wherever & stands, each prompt treats it as it would a word of one letter" (
  choices: List<u8>,
) {
  speech = words.from_fragments(choices)
  prompt = each(Prompt.all)
  lettered = prompt.show(speech.replace("&", "<x>"))
  expect prompt.show(speech) == lettered.replace("<x>", "&").replace("<_>", "_")
}
