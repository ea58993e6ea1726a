fn words_in(text: Str) -> List<Text> { find_all(text).map(word => Text(word.within(text))) }

test "words are parted by spaces and punctuation, but not by an apostrophe" {
  expect words_in("'Tis o’er—well-met, 2 lords!") == ["Tis", "o’er", "well", "met", "2", "lords"]
  expect words_in(each("", " … ", "'")).is_empty()
}

test "capitals, punctuation and spacing don't count" {
  expect are_same("Ill met by moonlight,\nproud Titania.", "  ill met by MOONLIGHT proud  titania")
  expect are_same("I’ll not—nay, I won't!", each("Ill not nay I wont", "Iʼll not, nay; I won’t"))
  expect are_same("To-morrow", each("tomorrow", "to morrow", "to - morrow"))
  expect are_same("i' th' morning", "i'th'morning")
  expect are_same("«Où ça\u{a0}?» Straße", "OU\u{300} ÇA STRASSE")
}

test "nobody has to type an invisible character that was pasted into the script" {
  expect are_same("My heart ❤\u{fe0f} is moon\u{ad}light", "my heart is moonlight")
  expect are_same("moon\u{feff}light", each("moonlight", "moon light"))
}

test "every letter counts, and so does where the words are parted" {
  expect not are_same("to be or not", each("to be or", "to be or not to", "be to or not", ""))
  expect not are_same("now here", each("nowhere", "no where", "no-where"))
  expect not are_same("belovèd", "beloved")
  expect not are_same("Act 2", "Act 3")
}

type Filler = space | comma | dash | new_line

table Filler.text(self) -> Str {
  :space    => " "
  :comma    => ", "
  :dash     => "—"
  :new_line => "!\n"
}

// Some of these run together into others.
type Sample = a | part | apart | no | now | here | nowhere

fn written(words: [(Sample, Filler)]) -> Text {
  words.map(((word, filler)) => "{word.name.upper_ascii()}{filler.text()}").join("")
}

test "a text matches its bare words, and no longer does if one is left out" (
  words: List<(Sample, Filler)>,
  dropped: u8,
) {
  var bare = words.map(((word, _)) => Text(word.name))
  expect are_same(written(words), bare.join(" "))
  if bare.is_empty() { return }
  _ = bare.remove(Int(dropped) % bare.size)
  expect not are_same(written(words), bare.join(" "))
}

test "the order of two texts doesn't matter" (a: Text, b: Text) {
  expect are_same(a, b) == are_same(b, a)
  expect are_same(a, "“{a}”")
}
