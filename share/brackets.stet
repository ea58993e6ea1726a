// Which of a text's brackets pair with which. Square and round ones each pair without regard to the
// other kind, and a bracket with no partner is just punctuation.

// Where the two brackets stand, in bytes.
pub data Pair { opening: Int, closing: Int }

// Each list is in the order in which its pairs open.
pub type Brackets { square: List<Pair>, round: List<Pair> }

pub fn Brackets.new(text: Str) -> Brackets {
  Brackets { square: find_pairs(text, '[', ']'), round: find_pairs(text, '(', ')') }
}

// The pair of either kind that opens at this position.
pub fn Brackets.pair_at(self, opening: Int) -> Pair? {
  search(@square, opening) else search(@round, opening)
}

// The square pairs that aren't inside another, in order.
pub fn outer_squares(text: Str) -> List<Pair> {
  var outer = List<Pair>()
  for pair in find_pairs(text, '[', ']') {
    if outer.last() is some(earlier) and pair.opening < earlier.closing { continue }
    outer.push(pair)
  }

  outer
}

fn find_pairs(text: Str, opener: u8, closer: u8) -> List<Pair> {
  var pairs = List<Pair>(), unclosed = List<Int>()
  if not text.has(closer) { return pairs }
  for at, byte in text.bytes {
    if byte == opener { unclosed.push(at) }
    if byte == closer and unclosed.pop() is some(opening) {
      pairs.push(Pair { opening, closing: at })
    }
  }

  pairs.sort_by(pair => pair.opening)
  pairs
}

fn search(pairs: [Pair], opening: Int) -> Pair? {
  next = try pairs.get(pairs.partition_point(pair => pair.opening < opening))
  if next.opening == opening { next } else { none }
}
