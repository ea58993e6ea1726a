// The steps behind the claims in words.stet.
part of words

spec fn gap_at(chars: [Char], at: Int) -> Gap {
  require 0 <= at < fillers(chars).size

  filler = fillers(chars)[at]
  if at == 0 or filler.any(c => c.is_space()) { return :space }
  if filler.is_empty() { :closed } else { :punctuation }
}

// A letter starts a new filler, and any other character joins the last.
proof fn fillers_grow(chars: [Char], c: Char) {
  decreases chars.size

  spec earlier = fillers(chars)
  spec last = earlier.size - 1
  claim fillers(chars + [c])
    == if is_letter(c) { earlier + [[]] } else { earlier[..last] + [earlier[last] + [c]] }

  if chars.find_where(is_letter) is some(at) {
    fillers_grow(chars[at + 1..], c)
    prove (chars + [c]).find_where(is_letter) == at
    prove (chars + [c])[at + 1..] == chars[at + 1..] + [c]
  }
}

proof fn spaces_outlast_punctuation(chars: [Char]) {
  decreases chars.size

  spec bare = without_punctuation(chars)
  claim bare.filter(is_letter) == chars.filter(is_letter)
  claim fillers(bare).size == fillers(chars).size
  claim every at, filler in fillers(chars) {
    fillers(bare)[at].is_empty() == not filler.any(c => c.is_space())
  }

  if chars.last() is some(last) {
    spec earlier = chars[..chars.size - 1]
    spaces_outlast_punctuation(earlier)
    fillers_grow(earlier, last)
    fillers_grow(without_punctuation(earlier), last)
    prove chars == earlier + [last]
    prove bare == without_punctuation(earlier) + without_punctuation([last])
  }
}
