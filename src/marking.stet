// Marks the words that an attempt dropped, added or changed.
import diff
import ../share/words
import ../share/words { Word }

// A piece of the marked speech. Apart from what was added, the pieces spell out the script's text.
pub type Mark =
  | right(Text)  // This includes the spaces and punctuation between words.
  | dropped(Text)
  | added(Text)
  | changed(scripted: Text, typed: Text)

pub fn mark(speech: Str, attempt: Str) -> List<Mark> {
  claim result == compare(speech, attempt).map(piece => piece.mark)
  claim result.all(it => it is :right(_)) == words.are_same(speech, attempt)

  compare(speech, attempt).map(piece => piece.mark)
}

// A mark, beside the stretch of the attempt that it's about.
data Piece { mark: Mark, typed: Text }

fn compare(speech: Str, attempt: Str) -> List<Piece> {
  claim are_fair(result, speech, attempt)
  claim result.all(it => it.mark is :right(_)) == words.are_same(speech, attempt)

  if words.are_same(speech, attempt) { return [Piece { mark: :right(speech), typed: attempt }] }

  var pieces = List<Piece>(), script_done = 0, typed_done = 0
  for slip in find_slips(speech, attempt) {
    invariant 0 <= script_done <= speech.size and 0 <= typed_done <= attempt.size
    invariant are_fair(pieces, speech[..script_done], attempt[..typed_done])
    invariant pieces.any(it => it.mark is not :right(_)) or (script_done == 0 and typed_done == 0)

    (scripted, typed) = (slip.scripted.within(speech), slip.typed.within(attempt))

    // A long attempt's diff can miss words that match.
    if words.are_same(scripted, typed) { continue }
    between = judge(speech[script_done..slip.scripted.start], attempt[typed_done..slip.typed.start])
    pieces.push(between)

    // This step saves a long search.
    prove are_fair(pieces, speech[..slip.scripted.start], attempt[..slip.typed.start])
    pieces.push(judge(scripted, typed))
    (script_done, typed_done) = (slip.scripted.end, slip.typed.end)
  }

  pieces.push(judge(speech[script_done..], attempt[typed_done..]))
  pieces
}

// The pieces spell out both texts, and each one's mark is true of it.
spec fn are_fair(pieces: [Piece], speech: [u8], attempt: [u8]) -> Bool {
  pieces.flat_map(scripted_in) == speech
    and pieces.flat_map(typed_in) == attempt
    and pieces.all(is_true)
}

spec fn scripted_in(piece: Piece) -> [u8] {
  match piece.mark {
    :right(text) | :dropped(text) | :changed(text, _) => text.bytes
    :added(_) => []
  }
}

spec fn typed_in(piece: Piece) -> [u8] { piece.typed.bytes }

spec fn is_true(piece: Piece) -> Bool {
  match piece.mark {
    :right(scripted) => words.are_same(scripted, piece.typed)
    :dropped(scripted) => piece.typed == "" and not words.are_same(scripted, "")
    :added(typed) => piece.typed == typed and not words.are_same("", typed)
    :changed(scripted, typed) => piece.typed == typed
      and scripted != ""
      and typed != ""
      and not words.are_same(scripted, typed)
  }
}

fn judge(scripted: Str, typed: Str) -> Piece {
  claim scripted_in(result) == scripted.bytes and typed_in(result) == typed.bytes
  claim is_true(result) and (result.mark is :right(_)) == words.are_same(scripted, typed)

  if words.are_same(scripted, typed) { return Piece { mark: :right(scripted), typed } }
  if typed.is_empty() { return Piece { mark: :dropped(scripted), typed } }
  if scripted.is_empty() { return Piece { mark: :added(typed), typed } }
  Piece { mark: :changed(scripted, typed), typed }
}

// ## Lining the texts up
// This only suggests where to cut them. A poor choice marks more than it has to, but never falsely.

// The two words that make one mistake. One of them is empty if the other was dropped or added.
data Slip { scripted: Word, typed: Word }

fn find_slips(speech: Str, attempt: Str) -> List<Slip> {
  var marker = Marker { script: Side(speech), typed: Side(attempt) }
  for change in diff.items(copy marker.script.keys, copy marker.typed.keys) {
    :same(in_script, in_typed) = change else continue
    marker.mark_differences(in_script, in_typed)
    marker.accept(1, 1)
  }

  marker.mark_differences(marker.script.keys.size, marker.typed.keys.size)
  marker.slips
}

// One of the two texts. `next` is the first of its words that hasn't been marked.
type Side { text: Text, words: List<Word>, keys: List<Text>, next: Int = 0 }

fn Side.new(text: Str) -> Side {
  found = words.find_all(text)
  Side { text, keys: found.map(word => words.key(word.within(text))), words: found }
}

fn Side.upcoming(self, count: Int) -> Text {
  Text(@text[@words[@next].start..@words[@next + count - 1].end])
}

fn Side.take_word(edit self) -> Word {
  @next += 1
  @words[@next - 1]
}

// The place just before the next word, for one that only the other side has.
fn Side.no_word(self) -> Word {
  start = @words.get(@next)?.start else @text.size
  Word { start, end: start }
}

type Marker { script: Side, typed: Side, slips: List<Slip> = [] }

// Marks the words that come before the next two that match, which are at these positions.
fn Marker.mark_differences(edit self, script_end: Int, typed_end: Int) {
  while @script.next < script_end or @typed.next < typed_end {
    (script_left, typed_left) = (script_end - @script.next, typed_end - @typed.next)
    if @respelling(script_left, typed_left) is some((script_count, typed_count)) {
      @accept(script_count, typed_count)
    } else if typed_left == 0 or (script_left > typed_left and @fits_better_after(1, 0)) {
      @slips.push(Slip { scripted: @script.take_word(), typed: @typed.no_word() })
    } else if script_left == 0 or (typed_left > script_left and @fits_better_after(0, 1)) {
      @slips.push(Slip { scripted: @script.no_word(), typed: @typed.take_word() })
    } else {
      @slips.push(Slip { scripted: @script.take_word(), typed: @typed.take_word() })
    }
  }
}

// If one side's next word is several on the other, as "tomorrow" is in "to-morrow", returns how
// many words that is on each side.
fn Marker.respelling(self, script_left: Int, typed_left: Int) -> (Int, Int)? {
  for (script_count, typed_count) in [(2, 1), (1, 2), (3, 1), (1, 3)] {
    if script_count > script_left or typed_count > typed_left { continue }
    if words.are_same(@script.upcoming(script_count), @typed.upcoming(typed_count)) {
      return (script_count, typed_count)
    }
  }

  none
}

// Whether skipping these words would pair a misspelled word with the one that was meant.
fn Marker.fits_better_after(self, script_skip: Int, typed_skip: Int) -> Bool {
  not @begin_alike(0, 0) and @begin_alike(script_skip, typed_skip)
}

fn Marker.begin_alike(self, script_skip: Int, typed_skip: Int) -> Bool {
  @script.keys[@script.next + script_skip].first_bytes(2)
    == @typed.keys[@typed.next + typed_skip].first_bytes(2)
}

fn Marker.accept(edit self, script_count: Int, typed_count: Int) {
  @script.next += script_count
  @typed.next += typed_count
}
