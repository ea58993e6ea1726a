// What a word is, and when two texts have the same ones. Capitals and punctuation never count.
import unicode

// A word's place in its text, in bytes. An apostrophe between two letters is part of the word.
pub data Word { start: Size, end: Size }

pub fn Word.within(self, text: Str) -> Str {
  from text

  text[@start..@end]
}

// Digits and accents count as letters. Unicode also counts one of the apostrophes, and some
// invisible marks that no student could type.
pub fn is_letter(c: Char) -> Bool {
  not is_apostrophe(c)
    and not unicode.is_default_ignorable(c)
    and (unicode.is_letter(c) or unicode.is_digit(c) or unicode.mark_category(c) is not none)
}

fn is_apostrophe(c: Char) -> Bool { c is '\'' | '’' | '‘' | 'ʼ' }

pub fn has_any(text: Str) -> Bool {
  for c in text.chars {
    if is_letter(c) { return true }
  }

  false
}

pub fn find_all(text: Str) -> List<Word> {
  claim every word in result { word.start <= text.size and text.is_boundary(word.start) }

  var found = List<Word>(), is_in_word = false
  for (at, c) in unicode.char_indices(text) {
    if is_letter(c) {
      end = at + c.utf8_size()
      if is_in_word { found[found.size - 1].end = end } else { found.push(Word { start: at, end }) }
      is_in_word = true
    } else if not is_apostrophe(c) {
      is_in_word = false
    }
  }

  found
}

// Just the letters, in the form in which they're compared.
pub fn key(text: Str) -> Text {
  var kept = ""
  for letter in spell(text) { kept.push_char(letter.char) }
  kept
}

// Whether the texts differ only in capitals, punctuation and the amount of space between words.
//
// Punctuation with no space beside it may or may not part two words, so "to-morrow" matches both
// "tomorrow" and "to morrow". Those two don't match each other.
pub fn are_same(a: Str, b: Str) -> Bool {
  claim if a == b { result }
  claim never panics
  claim terminates

  if a == b { return true }
  (first, second) = (spell(a), spell(b))
  if first.size != second.size { return false }
  for at, letter in first {
    if letter.char != second[at].char { return false }
    if not gaps_agree(letter.gap, second[at].gap) { return false }
  }

  true
}

// What lies between a letter and the one before it.
type Gap = closed | punctuation | space

data Letter { char: Char, gap: Gap }

table gaps_agree(a: Gap, b: Gap) -> Bool {
  :closed | :space  => false
  :space  | :closed => false
  _       | _       => true
}

fn spell(text: Str) -> List<Letter> {
  var letters = List<Letter>(), gap = Gap.space
  for char in unicode.nfc(unicode.fold_full(unicode.nfd(text))).chars {
    if is_letter(char) {
      letters.push(Letter { char, gap })
      gap = :closed
    } else if unicode.trim("{char}").is_empty() {
      gap = :space
    } else if gap is :closed {
      gap = :punctuation
    }
  }

  letters
}
