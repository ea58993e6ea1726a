// Marks the words that an attempt dropped, added or changed.
import ../share/words
import ../share/words { Word }

// A piece of the marked speech. Apart from what was added, the pieces spell out the script's text.
pub type Mark =
  | right(Text)  // This includes the spaces and punctuation between words.
  | dropped(Text)
  | added(Text)
  | changed(scripted: Text, typed: Text)

pub fn mark(speech: Str, attempt: Str) -> List<Mark> {
  claim result == compare(speech, attempt).map(piece => piece.mark)
  claim result.all(it => it is :right(_)) == words.are_same(speech, attempt)

  compare(speech, attempt).map(piece => piece.mark)
}

// A mark, beside the span of the attempt that it's about.
data Piece { mark: Mark, typed: Text }

fn compare(speech: Str, attempt: Str) -> List<Piece> {
  claim are_fair(result, speech, attempt)
  claim result.all(it => it.mark is :right(_)) == words.are_same(speech, attempt)

  if words.are_same(speech, attempt) { return [Piece { mark: :right(speech), typed: attempt }] }

  var pieces = List<Piece>(), script_done = 0, typed_done = 0
  for pair in line_up(speech, attempt) {
    invariant 0 <= script_done <= speech.size and 0 <= typed_done <= attempt.size
    invariant are_fair(pieces, speech[..script_done], attempt[..typed_done])
    invariant pieces.any(it => it.mark is not :right(_)) or (script_done == 0 and typed_done == 0)

    (scripted, typed) = (pair.scripted.within(speech), pair.typed.within(attempt))
    if words.are_same(scripted, typed) { continue }
    between = judge(speech[script_done..pair.scripted.start], attempt[typed_done..pair.typed.start])
    pieces.push(between)

    // This step saves a long search.
    prove are_fair(pieces, speech[..pair.scripted.start], attempt[..pair.typed.start])
    pieces.push(judge(scripted, typed))
    (script_done, typed_done) = (pair.scripted.end, pair.typed.end)
  }

  pieces.push(judge(speech[script_done..], attempt[typed_done..]))
  pieces
}

// The pieces spell out both texts, and each one's mark is true of it.
spec fn are_fair(pieces: [Piece], speech: [u8], attempt: [u8]) -> Bool {
  pieces.flat_map(scripted_in) == speech
    and pieces.flat_map(typed_in) == attempt
    and pieces.all(is_true)
}

spec fn scripted_in(piece: Piece) -> [u8] {
  match piece.mark {
    :right(text) | :dropped(text) | :changed(text, _) => text.bytes
    :added(_) => []
  }
}

spec fn typed_in(piece: Piece) -> [u8] { piece.typed.bytes }

spec fn is_true(piece: Piece) -> Bool {
  match piece.mark {
    :right(scripted) => words.are_same(scripted, piece.typed)
    :dropped(scripted) => piece.typed == "" and not words.are_same(scripted, "")
    :added(typed) => piece.typed == typed and not words.are_same("", typed)
    :changed(scripted, typed) => piece.typed == typed
      and scripted != ""
      and typed != ""
      and not words.are_same(scripted, typed)
  }
}

fn judge(scripted: Str, typed: Str) -> Piece {
  claim scripted_in(result) == scripted.bytes and typed_in(result) == typed.bytes
  claim is_true(result) and (result.mark is :right(_)) == words.are_same(scripted, typed)

  if words.are_same(scripted, typed) { return Piece { mark: :right(scripted), typed } }
  if typed.is_empty() { return Piece { mark: :dropped(scripted), typed } }
  if scripted.is_empty() { return Piece { mark: :added(typed), typed } }
  Piece { mark: :changed(scripted, typed), typed }
}

// ## Lining the texts up
// This only suggests where to cut them. A poor choice marks more than it has to, but never falsely.

// A place in a text, in bytes. It may have several words, or none.
data Span { start: Size, end: Size }

fn Span.within(self, text: Str) -> Str {
  from text

  text[@start..@end]
}

// A span of each text. One of them is empty if the other was dropped or added.
data Pair { scripted: Span, typed: Span }

// Pairs the words so that as few as possible are blamed. A diff wouldn't do, since one word may
// match several, as "tomorrow" does "to-morrow".
fn line_up(speech: Str, attempt: Str) -> List<Pair> {
  (script, typed) = (tokens_of(speech), tokens_of(attempt))

  // `costs[i * width + j]` is the least cost of what follows i scripted words and j typed ones.
  width = typed.size + 1
  var costs = List.filled((script.size + 1) * width, i32(0))
  for i in reverse 0..=script.size {
    for j in reverse 0..=typed.size {
      if best_step(script[i..], typed[j..], costs[i * width + j..], width) is some(step) {
        costs[i * width + j] = step.cost
      }
    }
  }

  var pairs = List<Pair>(), i = 0, j = 0
  while best_step(script[i..], typed[j..], costs[i * width + j..], width) is some(step) {
    pairs.push(Pair {
      scripted: span_of(script[i..], step.scripted, speech),
      typed: span_of(typed[j..], step.typed, attempt),
    })

    (i, j) = (i + step.scripted, j + step.typed)
  }

  pairs
}

// How many words of each text the next pair takes, and the cost of that pair and all after it.
data Step { scripted: Int, typed: Int, cost: i32 }

// A changed word blames one in each text. The discounts only settle ties: first for one mark in
// place of two, and then for pairing a misspelled word with the one that was meant.
const word_cost = 100_000
const changed_cost = 2 * word_cost - 100
const misspelled_cost = changed_cost - 1

// `costs` begins at the entry for these words. Returns none at the end of both texts.
inline fn best_step(script: [Token], typed: [Token], costs: [i32], width: Int) -> Step? {
  if script.is_empty() and typed.is_empty() { return none }
  if typed.is_empty() { return step_of(1, 0, word_cost, costs, width) }
  if script.is_empty() { return step_of(0, 1, word_cost, costs, width) }

  pairing = if script[0].opening.0 != typed[0].opening.0 {
    step_of(1, 1, changed_cost, costs, width)
  } else if count_pieces(script, typed[0]) is some(count) {
    step_of(count, 1, 0, costs, width)
  } else if count_pieces(typed, script[0]) is some(count) {
    step_of(1, count, 0, costs, width)
  } else if script[0].opening == typed[0].opening {
    step_of(1, 1, misspelled_cost, costs, width)
  } else {
    step_of(1, 1, changed_cost, costs, width)
  }

  pairing
    .or_cheaper(step_of(1, 0, word_cost, costs, width))
    .or_cheaper(step_of(0, 1, word_cost, costs, width))
}

fn step_of(scripted: Int, typed: Int, cost: i32, costs: [i32], width: Int) -> Step {
  Step { scripted, typed, cost: cost + costs[scripted * width + typed] }
}

fn Step.or_cheaper(self, other: Step) -> Step {
  if other.cost < @cost { other } else { self }
}

// `opening` is the key's first two bytes, which a misspelling usually keeps. "&" counts as having a
// space on each side.
data Token { word: Word, key: Text, opening: (u8?, u8?), follows_space: Bool, has_apostrophe: Bool }

fn tokens_of(text: Str) -> List<Token> {
  var tokens = List<Token>()
  for word in words.find_all(text) {
    with_previous = words.unbroken(text[(tokens.last()?.word.start else 0)..word.end])
    key = words.key(word.within(text))
    tokens.push(Token {
      word,
      opening: (key.bytes.get(0), key.bytes.get(1)),
      key,
      follows_space: with_previous.char_list().any(c => c == '&' or c.is_space()),
      has_apostrophe: word.within(text).char_list().any(words.is_apostrophe),
    })
  }

  tokens
}

// If the first few of these words spell `whole`, returns how many they are. A space can part them
// only if `whole` has an apostrophe for it to stand for.
inline fn count_pieces(pieces: [Token], whole: Token) -> Int? {
  var rest: [u8] = whole.key.bytes
  for at, piece in pieces {
    if at > 0 and piece.follows_space and not whole.has_apostrophe { return none }
    rest = try rest.strip_prefix(piece.key)
    if rest.is_empty() { return at + 1 }
  }

  none
}

// The first `count` of a text's remaining words, or for none, the place just before them.
fn span_of(remaining: [Token], count: Int, text: Str) -> Span {
  start = remaining.first()?.word.start else text.size
  Span { start, end: if count == 0 { start } else { remaining[count - 1].word.end } }
}
