// The steps behind the claims in words.stet.
part of words

spec fn gap_at(chars: [Char], at: Int) -> Gap {
  require 0 <= at < fillers(chars).size

  filler = fillers(chars)[at]
  if at == 0 or filler.any(c => c.is_space()) { return :space }
  if filler.is_empty() { :closed } else { :punctuation }
}

// A letter starts a new filler, and any other character joins the last.
proof fn fillers_grow(chars: [Char], c: Char) {
  decreases chars.size

  spec earlier = fillers(chars)
  spec last = earlier.size - 1
  claim fillers(chars + [c])
    == if is_letter(c) { earlier + [[]] } else { earlier[..last] + [earlier[last] + [c]] }

  if chars.find_where(is_letter) is some(at) {
    fillers_grow(chars[at + 1..], c)
    prove (chars + [c]).find_where(is_letter) == at
    prove (chars + [c])[at + 1..] == chars[at + 1..] + [c]
  }
}

proof fn spaces_outlast_punctuation(chars: [Char]) {
  decreases chars.size

  spec bare = without_punctuation(chars)
  claim bare.filter(is_letter) == chars.filter(is_letter)
  claim fillers(bare).size == fillers(chars).size
  claim every at, filler in fillers(chars) {
    fillers(bare)[at].is_empty() == not filler.any(c => c.is_space())
  }

  if chars.last() is some(last) {
    spec earlier = chars[..chars.size - 1]
    spaces_outlast_punctuation(earlier)
    fillers_grow(earlier, last)
    fillers_grow(without_punctuation(earlier), last)
    prove chars == earlier + [last]
    prove bare == without_punctuation(earlier) + without_punctuation([last])
  }
}

proof fn chars_split(text: Str, at: Int) {
  require 0 <= at <= text.size and text.is_boundary(at)
  claim text.char_list() == text[..at].char_list() + text[at..].char_list()

  utf8_chars_cut(text, at)
}

proof fn next_char_is_added(text: Str, at: Int, c: Char) {
  require 0 <= at < text.size and text.is_boundary(at) and text[at..].char_list().first() == c

  spec end = at + c.utf8_size()
  claim end <= text.size and text.is_boundary(end)
  claim text[..end].char_list() == text[..at].char_list() + [c]

  prove end <= text.size and text.is_boundary(end)
  chars_split(text[..end], at)
}

// Cutting a text between two words loses none, and makes none.
proof fn word_counts_add(before: [Char], after: [Char]) {
  require not ends_in_word(before) or after.first() == '&'
  decreases after.size
  claim word_count(before + after) == word_count(before) + word_count(after)
  claim ends_in_word(before + after) == ends_in_word(after)

  if after.size > 1 { word_counts_add(before, after[..after.size - 1]) }
}
