// Marks the words that an attempt dropped, added or changed.
import diff
import ../share/words
import ../share/words { Word }

// A piece of the marked speech. Apart from what was added, the pieces spell out the script's text.
pub type Mark =
  | right(Text)  // This includes the spaces and punctuation between words.
  | dropped(Text)
  | added(Text)
  | changed(scripted: Text, typed: Text)

pub fn mark(speech: Str, attempt: Str) -> List<Mark> {
  if words.are_same(speech, attempt) { return [:right(speech)] }

  var marker = Marker { script: Side(speech), typed: Side(attempt) }
  for change in diff.items(copy marker.script.keys, copy marker.typed.keys) {
    :same(in_script, in_typed) = change else continue
    marker.mark_differences(in_script, in_typed)
    marker.accept(1, 1)
  }

  marker.mark_differences(marker.script.keys.size, marker.typed.keys.size)
  marker.copy_up_to(speech.size)
  marker.marks
}

// One of the two texts. `next` is the first of its words that hasn't been marked.
type Side { text: Text, words: List<Word>, keys: List<Text>, next: Int = 0 }

fn Side.new(text: Str) -> Side {
  found = words.find_all(text)
  Side { text, keys: found.map(word => words.key(word.within(text))), words: found }
}

fn Side.upcoming(self, count: Int) -> Text {
  Text(@text[@words[@next].start..@words[@next + count - 1].end])
}

fn Side.take_word(edit self) -> Text {
  word = @upcoming(1)
  @next += 1
  word
}

// `copied` is how many of the script's bytes are in `marks`.
type Marker { script: Side, typed: Side, marks: List<Mark> = [], copied: Int = 0 }

// Marks the words that come before the next two that match, which are at these positions.
fn Marker.mark_differences(edit self, script_end: Int, typed_end: Int) {
  while @script.next < script_end or @typed.next < typed_end {
    (script_left, typed_left) = (script_end - @script.next, typed_end - @typed.next)
    if @respelling(script_left, typed_left) is some((script_count, typed_count)) {
      @accept(script_count, typed_count)
    } else if typed_left == 0 or (script_left > typed_left and @fits_better_after(1, 0)) {
      word = @take_scripted()
      @marks.push(:dropped(word))
    } else if script_left == 0 or (typed_left > script_left and @fits_better_after(0, 1)) {
      @copy_up_to(@script.words.get(@script.next)?.start else @script.text.size)
      @marks.push(:added(@typed.take_word()))
    } else {
      word = @take_scripted()
      @marks.push(:changed(word, @typed.take_word()))
    }
  }
}

// If one side's next word is several on the other, as "tomorrow" is in "to-morrow", returns how
// many words that is on each side.
fn Marker.respelling(self, script_left: Int, typed_left: Int) -> (Int, Int)? {
  for (script_count, typed_count) in [(2, 1), (1, 2), (3, 1), (1, 3)] {
    if script_count > script_left or typed_count > typed_left { continue }
    if words.are_same(@script.upcoming(script_count), @typed.upcoming(typed_count)) {
      return (script_count, typed_count)
    }
  }

  none
}

// Whether skipping these words would pair a misspelled word with the one that was meant.
fn Marker.fits_better_after(self, script_skip: Int, typed_skip: Int) -> Bool {
  not @begin_alike(0, 0) and @begin_alike(script_skip, typed_skip)
}

fn Marker.begin_alike(self, script_skip: Int, typed_skip: Int) -> Bool {
  @script.keys[@script.next + script_skip].first_bytes(2)
    == @typed.keys[@typed.next + typed_skip].first_bytes(2)
}

fn Marker.accept(edit self, script_count: Int, typed_count: Int) {
  @script.next += script_count
  @typed.next += typed_count
}

// Takes the script's next word to be marked, once all that comes before it has been copied.
fn Marker.take_scripted(edit self) -> Text {
  Word { start, end } = copy @script.words[@script.next]
  @copy_up_to(start)
  @copied = end
  @script.take_word()
}

fn Marker.copy_up_to(edit self, end: Int) {
  if @copied < end { @marks.push(:right(@script.text[@copied..end])) }
  @copied = end
}
