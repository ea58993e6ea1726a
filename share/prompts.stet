// The prompts that a student is given, from the most help to none.
import ./words

pub table Prompt | label: Str {
  whole          | "Full text"
  half           | "Half"
  initials       | "Initials"
  blanks         | "Blanks"
  off_book       | "No prompt"
}

// The speech as this prompt shows it, with an underscore for each hidden letter.
pub fn Prompt.show(self, speech: Str) -> Text {
  claim if self is :off_book { result == "" }

  if self is :off_book { return "" }
  var shown = "", copied = 0
  for position, word in words.find_all(speech) {
    shown.add(speech[copied..word.start])
    shown.add(@fade(word.within(speech), position))
    copied = word.end
  }

  shown + speech[copied..]
}

fn Prompt.fade(self, word: Str, position: Int) -> Text {
  if self is :whole or (self is :half and position % 2 == 0) { return word }
  var faded = ""
  for c in word.chars {
    is_initial = faded.is_empty() and self is not :blanks
    faded.push_char(if is_initial or not words.is_letter(c) { c } else { '_' })
  }

  faded
}

// The prompt that follows a success. One that would look just the same is skipped, as hiding every
// other word would for a speech that has only one.
pub fn Prompt.after_success(self, speech: Str) -> Prompt {
  claim result is :off_book or Int(result) > Int(self)

  for next in Prompt.all {
    if Int(next) > Int(self) and next.show(speech) != @show(speech) { return next }
  }

  :off_book
}
