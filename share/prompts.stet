// The prompts that a student is given, from the most help to none.
import ./words

pub table Prompt | label: Str {
  whole          | "Full text"
  half           | "Half"
  initials       | "Initials"
  blanks         | "Blanks"
  off_book       | "No prompt"
}

// The speech as this prompt shows it, with an underscore for each hidden letter or "&".
pub fn Prompt.show(self, speech: Str) -> Text {
  claim if self is :off_book {
    result == ""
  } else {
    is_faded(result.char_list(), speech.char_list(), self)
  }

  if self is :off_book { return "" }
  chars = speech.char_list()
  var shown = "", word_number = 0, is_in_word = false
  for at, c in chars {
    invariant word_number == words.word_count(chars[..at])
    invariant is_in_word == words.ends_in_word(chars[..at])
    invariant shown.char_list().size == at

    is_letter = words.is_letter(c)
    is_initial = c == '&' or (is_letter and not is_in_word)
    if is_initial { word_number += 1 }
    next = if words.is_spoken(c) and @hides(word_number, is_initial) { '_' } else { c }
    shown.push_char(next)
    is_in_word = is_letter or (is_in_word and words.is_apostrophe(c))
  }

  shown
}

fn Prompt.hides(self, word_number: Int, is_initial: Bool) -> Bool {
  match self {
    :whole => false
    :half => word_number % 2 == 0 and not is_initial
    :initials => not is_initial
    :blanks | :off_book => true
  }
}

pub spec fn is_faded(shown: [Char], speech: [Char], prompt: Prompt) -> Bool {
  shown.size == speech.size and every at, c in shown { c == shown_at(speech, at, prompt) }
}

spec fn shown_at(speech: [Char], at: Int, prompt: Prompt) -> Char {
  require 0 <= at < speech.size

  is_shown = not words.is_spoken(speech[at])
    or prompt is :whole
    or (prompt is :half and words.word_count(speech[..at + 1]) % 2 == 1)
    or (prompt is :half | :initials and words.is_initial(speech[at], speech[..at]))

  if is_shown { speech[at] } else { '_' }
}

// The prompt that follows a success. One that would look just the same is skipped, as hiding every
// other word would for a speech that has only one.
pub fn Prompt.after_success(self, speech: Str) -> Prompt {
  claim result is :off_book or Int(result) > Int(self)
  claim result is :off_book or hides_more(result.show(speech), @show(speech))
  claim every skipped: Prompt {
    if Int(self) < Int(skipped) < Int(result) { skipped.show(speech) == @show(speech) }
  }

  for next in Prompt.all {
    if Int(next) > Int(self) and next.show(speech) != @show(speech) { return next }
  }

  :off_book
}

// Some letter has become a blank, and nothing else has changed, so no hidden letter has come back.
pub spec fn hides_more(later: Str, earlier: Str) -> Bool {
  (now, before) = (later.char_list(), earlier.char_list())
  later != earlier and now.size == before.size and every at, c in now {
    c == before[at] or (c == '_' and words.is_spoken(before[at]))
  }
}
