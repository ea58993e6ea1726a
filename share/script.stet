// A scene's speeches, their cues, and which of them an edit resets. The page uses this too, to tell
// a director what an edit will cost before she makes it.
import ./words

pub type PartName = Text
  where it.char_list().any(words.is_letter) and it.char_count() <= 40,
    "Name the part, in up to 40 characters."

pub type SpeechText = Text
  where words.has_any(it) and it.char_count() <= 4_000,
    "Enter the words, in up to 4,000 characters."

pub type Direction = Text where it.char_count() <= 200, "Keep the direction to 200 characters."

// What a director writes. A stage direction isn't spoken, so it's neither learned nor part of a
// cue.
pub data Content { part: PartName, text: SpeechText, direction: Direction = "" }

// `revision` goes up when the speech's words or its cue change. Progress is made at one revision,
// and counts for no other, so raising it is what resets a speech.
pub data Speech { key id: Text, content: Content, revision: Int = 1 }

const opening_words = 8
const cue_words = 10

// Enough of a speech to know it by.
pub fn Speech.opening(self) -> Text {
  found = words.find_all(@content.text)
  if found.size <= opening_words { return @content.text }
  "{@content.text[..found[opening_words - 1].end]}…"
}

// The end of the speech before the one at this position. A scene's first speech has the cue "".
pub fn cue(speeches: [Speech], at: Int) -> Str {
  require 0 <= at < speeches.size
  claim if at == 0 {
    result == ""
  } else {
    words.is_ending(result, speeches[at - 1].content.text, 10)
  }

  last_words(text_before(speeches, at))
}

fn text_before(speeches: [Speech], at: Int) -> Str {
  if at == 0 { "" } else { speeches[at - 1].content.text }
}

fn last_words(text: Str) -> Str { words.ending(text, cue_words) }

// The whole texts are compared too, since a new hyphen can move where the last ten words begin.
fn give_same_cue(a: Str, b: Str) -> Bool {
  claim result == (words.are_same(a, b) or words.are_same(last_words(a), last_words(b)))
  claim never panics

  words.are_same(a, b) or words.are_same(last_words(a), last_words(b))
}

pub fn has_distinct_ids(speeches: [Speech]) -> Bool {
  claim result == speeches.all_distinct(speech => speech.id)

  var seen = Set<Text>()
  for at, speech in speeches {
    invariant every id in seen { speeches[..at].any(it => it.id == id) }

    if seen.has(speech.id) { return false }
    seen.add(speech.id)
  }

  true
}

// The revision that the speech at this position has to have, once `before` is edited into `after`.
fn due_revision(before: [Speech], after: [Speech], at: Int) -> Int {
  revision_for(before, after[at].id, after[at].content.text, text_before(after, at))
}

fn revision_for(before: [Speech], id: Str, text: Str, lead_in: Str) -> Int {
  claim every i in 0..before.size {
    if before[i].id == id and before.all_distinct(speech => speech.id) {
      (result == before[i].revision)
        == (words.are_same(before[i].content.text, text)
          and give_same_cue(text_before(before, i), lead_in))
    }
  }

  // A revision never goes back, which would revive the progress that was made at an earlier one.
  claim every speech in before {
    if speech.id == id and before.all_distinct(it => it.id) { result >= speech.revision }
  }

  was_at = before.find_where(speech => speech.id == id) else return 1
  is_unchanged = words.are_same(before[was_at].content.text, text)
    and give_same_cue(text_before(before, was_at), lead_in)

  if is_unchanged { before[was_at].revision } else { before[was_at].revision + 1 }
}

pub fn has_due_revisions(before: [Speech], after: [Speech]) -> Bool {
  claim result
    == every at in 0..after.size { after[at].revision == due_revision(before, after, at) }
  claim if result and before.all_distinct(speech => speech.id) {
    every speech in after { follows_on(before, speech) }
  }

  for at, speech in after {
    if speech.revision != due_revision(before, after, at) { return false }
  }

  true
}

// This much carries over any run of edits, as `are_same` wouldn't: see "now-here" in NOTES.md.
spec fn follows_on(before: [Speech], later: Speech) -> Bool {
  every earlier in before {
    earlier.id != later.id
      or later.revision > earlier.revision
      or (later.revision == earlier.revision
        and words.letters_of(later.content.text) == words.letters_of(earlier.content.text))
  }
}

// Gives each speech of an edited scene its revision. Every kind of edit ends with this, so none has
// to work out what it has changed.
pub fn revised(before: [Speech], edited: [Speech]) -> List<Speech> {
  claim has_due_revisions(before, result)
  claim result.size == edited.size
  claim result.all_distinct(speech => speech.id) == edited.all_distinct(speech => speech.id)
  claim every at in 0..edited.size {
    result[at].id == edited[at].id and result[at].content == edited[at].content
  }

  List.filled_by(edited.size, at => Speech {
    ..edited[at],
    revision: due_revision(before, edited, at),
  })
}

// The speeches that this edit would reset, as they were before it.
pub fn reset_by(before: [Speech], edited: [Speech]) -> List<Speech> {
  spec after = revised(before, edited)
  claim every speech in result { before.has(speech) and is_reset_in(after, speech) }
  claim if before.all_distinct(speech => speech.id) {
    every speech in before {
      if is_reset_in(after, speech) { result.has(speech) }
    }
  }

  revised(before, edited).filter_map(speech => {
    copy before.first_where(
      earlier => earlier.id == speech.id and earlier.revision != speech.revision
    )
  })
}

spec fn is_reset_in(after: [Speech], earlier: Speech) -> Bool {
  any speech in after {
    speech.id == earlier.id and speech.revision != earlier.revision
  }
}

// The two ways to let a student down are to take away work that he needn't redo, and to call a
// speech learned when he'd now say the wrong words, or wait for the wrong cue.
pub proof fn edits_are_fair(before: [Speech], after: [Speech], was_at: Size, at: Size) {
  require has_due_revisions(before, after) and before.all_distinct(speech => speech.id)
  require was_at < before.size and at < after.size and before[was_at].id == after[at].id

  spec is_kept = after[at].revision == before[was_at].revision
  spec has_same_words = words.are_same(before[was_at].content.text, after[at].content.text)
  spec shows_same_cue = words.are_same(cue(before, was_at), cue(after, at))
  spec follows_same_words = words.are_same(text_before(before, was_at), text_before(after, at))

  claim if has_same_words and (follows_same_words or shows_same_cue) { is_kept }
  claim if not has_same_words { not is_kept }
  claim if has_same_words and not follows_same_words and not shows_same_cue { not is_kept }

  prove after[at].revision == due_revision(before, after, at)
}
