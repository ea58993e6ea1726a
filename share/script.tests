fn speech(id: Str, text: SpeechText) -> Speech {
  Speech { id, content: Content { part: "PUCK", text }, revision: 3 }
}

const long = "One two three four five six seven eight nine ten eleven to-morrow."

fn scene() -> List<Speech> {
  [
    speech("a", "Who's there?"),
    speech("b", long),
    speech("c", "Ay."),
    speech("d", "Ay!"),
    speech("e", "Go."),
  ]
}

// The ids of the speeches that an edit resets, run together.
fn resets(make_edit: fn(edit List<Speech>)) -> Text {
  var edited = scene()
  make_edit(edit edited)
  reset_by(scene(), edited).map(it => it.id).join("")
}

fn rewriting(at: Int, text: SpeechText) -> Text {
  resets(all => { all[at].content.text = text })
}

test "a cue is the last ten words of the speech before" {
  expect cue(scene(), 0) == ""
  expect cue(scene(), 1) == "Who's there?"
  expect cue(scene(), 2) == "four five six seven eight nine ten eleven to-morrow."
}

test "a cue keeps all of a speech of ten words, and never begins at an apostrophe" {
  ten = "“I’ll two three four five six seven eight nine ten!”"
  expect cue([speech("a", ten), speech("b", "Ay.")], 1) == ten
  expect cue([speech("a", "Où? {ten}"), speech("b", "Ay.")], 1) == ten.replace("“", "")
}

test "a cue counts & as a word" {
  cueing = speech("a", "One two & four five six&eight nine ten & twelve.")
  expect cue([cueing, speech("b", "Ay.")], 1) == "& four five six&eight nine ten & twelve."
}

test "& is enough for a speech, but not for a part's name" {
  expect SpeechText.of("&") is not none and PartName.of("&") is none
}

test "a rewrite resets its speech, and the next one only if it reaches the cue" {
  expect rewriting(1, long.replace("three", "thrice")) == "b"
  expect rewriting(1, long.replace("four", "forty")) == "bc"
  expect rewriting(4, "Stay.") == "e"
}

test "capitals, punctuation, a direction or a new speaker reset nothing" {
  expect rewriting(0, "WHOS THERE!") == ""
  expect rewriting(1, long.replace("to-morrow", "tomorrow")) == ""
  expect resets(all => { all[1].content.direction = "Aside" }) == ""
  expect resets(all => { all[1].content.part = "OBERON" }) == ""
}

test "a cut resets the next speech, unless its cue has the same words as before" {
  expect resets(all => { _ = all.remove(0) }) == "b"
  expect resets(all => { _ = all.remove(1) }) == "c"
  expect resets(all => { _ = all.remove(each(3, 4)) }) == ""
}

test "a new speech resets only the one that it now cues" {
  expect resets(all => all.insert(0, speech("x", "Hark!"))) == "a"
  expect resets(all => all.insert(2, speech("x", "Hark!"))) == "c"
  expect resets(all => all.push(speech("x", "Hark!"))) == ""
}

test "a move resets each speech that gets another cue" {
  expect resets(all => all.swap(0, 1)) == "bac"
  expect resets(all => all.swap(2, 3)) == "dc"
}

test "changing a speech back doesn't bring back its old revision" {
  var edited = scene()
  edited[4].content.text = "Stay."
  expect revised(revised(scene(), edited), scene()).map(it => it.revision) == [3, 3, 3, 3, 5]
}

test "two edits of punctuation reset nothing, even if one edit that did both would" {
  apart = [speech("a", "Now here.")]
  hyphenated = revised(apart, [speech("a", "Now-here.")])
  joined = [speech("a", "Nowhere.")]
  expect revised(hyphenated, joined)[0].revision == 3
  expect revised(apart, joined)[0].revision == 4
}
