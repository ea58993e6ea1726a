// What a word is, and when two texts have the same ones. Capitals and punctuation never count.
// "&" isn't punctuation. It's the word "and", and is a word by itself whatever it touches.
part proofs/words

import unicode

// A word's place in its text, in bytes. An apostrophe between two letters is part of the word.
pub data Word { start: Size, end: Size }

pub fn Word.within(self, text: Str) -> Str {
  from text

  text[@start..@end]
}

// Digits, numerals and accents count as letters. Unicode also counts one of the apostrophes, and
// some invisible marks that no student could type. Saved speeches have to pass `has_any`, so a
// character that counts can't be taken out of this.
pub fn is_letter(c: Char) -> Bool {
  not is_apostrophe(c)
    and not unicode.is_default_ignorable(c)
    and (unicode.is_letter(c)
      or unicode.is_digit(c)
      or is_numeral(c)
      or unicode.mark_category(c) is not none)
}

// What a student has to type, and a prompt can hide.
pub fn is_spoken(c: Char) -> Bool { is_letter(c) or c == '&' }

// Such as Ⅷ or ½. A raised figure isn't one, since in a script it usually points to a footnote.
fn is_numeral(c: Char) -> Bool {
  c >= '¼' and (c is '¼'..='¾' | '⅐'..='⅟' | '↉' or unicode.category(c) is :letter_number)
}

pub fn is_apostrophe(c: Char) -> Bool { c is '\'' | '’' | '‘' | 'ʼ' }

pub fn has_any(text: Str) -> Bool {
  for c in text.chars {
    if is_spoken(c) { return true }
  }

  false
}

// Whether a letter that followed these characters would go on with a word, and not begin one.
pub spec fn ends_in_word(chars: [Char]) -> Bool {
  last = chars.last() else return false
  is_letter(last) or (is_apostrophe(last) and ends_in_word(chars[..chars.size - 1]))
}

pub spec fn word_count(chars: [Char]) -> Int {
  claim 0 <= result <= chars.size

  last = chars.last() else return 0
  earlier = chars[..chars.size - 1]
  word_count(earlier) + if is_initial(last, earlier) { 1 } else { 0 }
}

// Whether this character begins a word, when it follows those.
pub spec fn is_initial(c: Char, earlier: [Char]) -> Bool {
  c == '&' or (is_letter(c) and not ends_in_word(earlier))
}

// Whether a word begins at this byte.
pub spec fn begins_word(text: Str, at: Int) -> Bool {
  0 <= at < text.size
    and text.is_boundary(at)
    and text[at..].char_list().first() is some(first)
    and is_initial(first, text[..at].char_list())
}

pub fn find_all(text: Str) -> List<Word> {
  claim result.size == word_count(text.char_list())
  claim every earlier, word in result {
    begins_word(text, word.start) and word_count(text[..word.start].char_list()) == earlier
  }

  var found = List<Word>(), is_in_word = false, at = 0
  for c in text.chars {
    invariant 0 <= at <= text.size and text.is_boundary(at) and _rest == text[at..]
    invariant found.size == word_count(text[..at].char_list())
    invariant is_in_word == ends_in_word(text[..at].char_list())

    end = at + c.utf8_size()
    proof next_char_is_added(text, at, c)
    if is_letter(c) {
      if is_in_word { found[found.size - 1].end = end } else { found.push(Word { start: at, end }) }
      is_in_word = true
    } else if not is_apostrophe(c) {
      if c == '&' { found.push(Word { start: at, end }) }
      is_in_word = false
    }

    at = end
  }

  found
}

// The text from its `count`th word from the end, or all of it if it has no more words than that.
pub fn ending(text: Str, count: Size) -> Str {
  require count > 0
  claim is_ending(result, text, count)
  claim never panics
  claim terminates

  found = find_all(text)
  if found.size <= count { return text }
  start = found[found.size - count].start
  proof chars_split(text, start)
  proof word_counts_add(text[..start].char_list(), text[start..].char_list())
  text[start..]
}

pub spec fn is_ending(end: Str, text: Str, count: Int) -> Bool {
  if word_count(text.char_list()) <= count { return end == text }
  start = text.size - end.size
  begins_word(text, start) and end == text[start..] and word_count(end.char_list()) == count
}

// Just the letters, in the form in which they're compared.
pub fn key(text: Str) -> Text {
  claim result.char_list() == letters_of(text)

  var kept = ""
  for letter in spell(text) { kept.push_char(letter.char) }
  kept
}

// Whether the texts differ only in capitals, punctuation and the amount of space between words.
//
// Punctuation with no space beside it may or may not part two words, so "to-morrow" matches both
// "tomorrow" and "to morrow". Those two don't match each other. A line break after that hyphen
// changes nothing.
pub fn are_same(a: Str, b: Str) -> Bool {
  claim result == (letters_of(a) == letters_of(b) and are_parted_alike(a, b))
  claim if a == b { result }
  claim never panics
  claim terminates

  if a == b { return true }
  (first, second) = (spell(a), spell(b))
  if first.size != second.size { return false }
  for at, letter in first {
    if letter.char != second[at].char { return false }
    if not gaps_agree(letter.gap, second[at].gap) { return false }
  }

  true
}

// What the text so far ends with.
type Tail = word | hyphen | hyphen_and_break | other

// The text without the line break, or the spaces beside it, wherever a hyphen ends a line straight
// after a word. An apostrophe may end that word, as in "will-o'-".
pub fn unbroken(text: Str) -> Text {
  var joined = "", blanks = "", tail = Tail.other
  for c in text.chars {
    if tail is :hyphen | :hyphen_and_break and is_blank(c) {
      blanks.push_char(c)
      if c == '\n' { tail = :hyphen_and_break }
      continue
    }

    if tail is :hyphen { joined.add(blanks) }
    blanks.clear()
    joined.push_char(c)
    tail = match tail {
      _ if is_letter(c) => :word
      :word if is_apostrophe(c) => :word
      :word if is_hyphen(c) => :hyphen
      else => :other
    }
  }

  joined + blanks
}

fn is_hyphen(c: Char) -> Bool { c is '-' | '\u{ad}' | '\u{2010}' | '\u{2011}' }
fn is_blank(c: Char) -> Bool { c.is_space() or unicode.is_default_ignorable(c) }

// A text's characters, with no capitals or broken words, and with each accent written in one way.
fn folded(text: Str) -> List<Char> {
  lowered = unicode.fold_full(unicode.nfd(as_typed(unbroken(text))))

  // Turkish pairs I with ı and İ with i, so the dot on an i can't count.
  unicode.nfc(lowered.replace("ı", "i").replace("i\u{307}", "i")).char_list()
}

// The text as a keyboard would have it, with "&" spelled out. A hyphen lets "1½" be typed with a
// space or without.
fn as_typed(text: Str) -> Text {
  var typed = ""
  without_keycaps = text.replace("\u{fe0f}\u{20e3}", "")
  for c in without_keycaps.chars {
    if is_numeral(c) {
      typed.add("-{unicode.nfkd("{c}")}-")
    } else if c == '&' {
      typed.add(" and ")
    } else if c is '\u{2adc}' | '\u{1d15e}'..='\u{1d164}' | '\u{1d1bb}'..='\u{1d1c0}' {
      // Unicode would take these symbols apart, and leave a piece that counts as an accent.
      typed.push('-')
    } else {
      typed.push_char(c)
    }
  }

  typed
}

pub spec fn letters_of(text: Str) -> [Char] { folded(text).filter(is_letter) }

// No two letters touch in one text, and have a space between them in the other.
pub spec fn are_parted_alike(a: Str, b: Str) -> Bool {
  (in_a, in_b) = (fillers(folded(a)), fillers(folded(b)))
  every at in 1..min(in_a.size, in_b.size) - 1 {
    not (in_a[at].is_empty() and in_b[at].any(c => c.is_space()))
      and not (in_b[at].is_empty() and in_a[at].any(c => c.is_space()))
  }
}

// What stands before each letter, and then what follows the last.
spec fn fillers(chars: [Char]) -> [[Char]] { chars.split_where(is_letter) }

// Nobody is marked right with a letter missing, extra or different, or wrong over punctuation.
pub proof fn only_words_count(a: Str, b: Str) {
  claim if letters_of(a) != letters_of(b) { not are_same(a, b) }
  claim are_same(a, b) == are_same(b, a)
  claim if without_punctuation(folded(a)) == without_punctuation(folded(b)) { are_same(a, b) }

  spaces_outlast_punctuation(folded(a))
  spaces_outlast_punctuation(folded(b))
}

spec fn without_punctuation(chars: [Char]) -> [Char] {
  chars.filter(c => is_letter(c) or c.is_space())
}

// What lies between a letter and the one before it.
type Gap = closed | punctuation | space

data Letter { char: Char, gap: Gap }

table gaps_agree(a: Gap, b: Gap) -> Bool {
  :closed | :space  => false
  :space  | :closed => false
  _       | _       => true
}

fn spell(text: Str) -> List<Letter> {
  claim result.map(it => it.char) == letters_of(text)
  claim fillers(folded(text)).size == result.size + 1
  claim every at, letter in result { letter.gap == gap_at(folded(text), at) }

  var letters = List<Letter>(), gap = Gap.space
  chars = folded(text)
  for done, char in chars {
    invariant letters.map(it => it.char) == chars[..done].filter(is_letter)
    invariant fillers(chars[..done]).size == letters.size + 1
    invariant every at, letter in letters { letter.gap == gap_at(chars[..done], at) }
    invariant gap == gap_at(chars[..done], letters.size)

    proof fillers_grow(chars[..done], char)
    prove chars[..done + 1] == chars[..done] + [char]
    if is_letter(char) {
      letters.push(Letter { char, gap })
      gap = :closed
    } else if char.is_space() {
      gap = :space
    } else if gap is :closed {
      gap = :punctuation
    }
  }

  letters
}
