fn words_in(text: Str) -> List<Text> { find_all(text).map(word => Text(word.within(text))) }

test "words are parted by spaces and punctuation, but not by an apostrophe" {
  expect words_in("'Tis o’er—well-met, 2 lords!") == ["Tis", "o’er", "well", "met", "2", "lords"]
  expect words_in(each("", " … ", "'")).is_empty()
}

test "capitals, punctuation and spacing don't count" {
  expect are_same("Ill met by moonlight,\nproud Titania.", "  ill met by MOONLIGHT proud  titania")
  expect are_same("I’ll not—nay, I won't!", each("Ill not nay I wont", "Iʼll not, nay; I won’t"))
  expect are_same("To-morrow", each("tomorrow", "to morrow", "to - morrow"))
  expect are_same("i' th' morning", "i'th'morning")
  expect are_same("«Où ça\u{a0}?» Straße", "OU\u{300} ÇA STRASSE")
}

test "a word that's broken at the end of a line can be typed as one or as two" {
  broken = each("king-\ndom", "king\u{ad}\ndom", "king\u{2010}\r\ndom", "king- \n\t dom")
  expect are_same("Thy {broken}.", each("thy kingdom", "thy king-dom", "thy king dom"))
}

test "a dash, two hyphens or a hyphen beside a space still parts two words" {
  parted = each("Wait—\n", "Wait–\n", "Wait--\n", "Wait -\n", "Wait,-\n", "Wait\n-", "Wait- ")
  expect are_same("{parted}listen.", "wait listen")
  expect not are_same("{parted}listen.", "waitlisten")
}

test "a fraction at the end of a line isn't joined to the next word" {
  expect not are_same("1½\n2", "1 1/22")
}

test "nobody has to type an invisible character that was pasted into the script" {
  expect are_same("My heart ❤\u{fe0f} is moon\u{ad}light", "my heart is moonlight")
  expect are_same("moon\u{feff}light", each("moonlight", "moon light"))
}

test "nobody has to type a musical note or a keycap" {
  expect are_same("La \u{1d15f} la", "la la") and are_same("Press 1\u{fe0f}\u{20e3}", "press 1")
}

test "a Roman numeral or a fraction is a word, and can be typed with ordinary keys" {
  expect not are_same("Henry Ⅷ", each("Henry", "Henry Ⅴ"))
  expect not are_same("1½ pints", each("1 pints", "1¾ pints"))
  expect are_same("Henry Ⅷ", "henry viii") and are_same("1½ pints", "1 1/2 pints")
}

test "& is the word and, whatever it touches" {
  salt = "Salt & pepper, please."
  expect are_same(
    salt,
    each("salt and pepper please", "salt & pepper please", "salt&pepper please"),
  )
  expect not are_same(salt, "salt pepper please") and not are_same("band", "b&")
  expect words_in("R&D && &'s") == ["R", "&", "D", "&", "&", "&", "s"]
}

test "no other sign is a word" {
  expect are_same("£5", "$5") and are_same("1.5", "15") and are_same("a + b", "a b")
}

test "every letter counts, and so does where the words are parted" {
  expect not are_same("to be or not", each("to be or", "to be or not to", "be to or not", ""))
  expect not are_same("now here", each("nowhere", "no where", "no-where"))
  expect not are_same("belovèd", "beloved")
  expect not are_same("Act 2", "Act 3")
}

test "a Turkish i matches its capital, which may or may not have a dot" {
  expect are_same("İstanbul", "istanbul")
  expect are_same("Işık", each("ışık", "IŞIK"))
}

// The proofs take `folded` and `is_letter` as given, so these tests try them on every character.
fn all_chars() -> List<Char> {
  var chars = List<Char>()
  for code in 0..0x11_0000 {
    if Char.of(u32(code)) is some(c) { chars.push(c) }
  }

  chars
}

test "any letter has to be typed, and may be typed in either case" {
  set_time_limit(2m)
  expect all_chars()[..128].filter(is_letter).map(c => "{c}").join("")
    == "0123456789ABCDEFGHIJKLMNOPQRSTUVWXYZabcdefghijklmnopqrstuvwxyz"

  for c in all_chars().filter(is_letter) {
    expect not are_same("{c}", "") and not are_same("{c}", if c == '0' { "1" } else { "0" })
    expect are_same("{c}", unicode.upper("{c}")) and are_same("{c}", unicode.lower("{c}"))
  }
}

test "no punctuation or invisible mark has to be typed, or parts a word" {
  set_time_limit(2m)
  for c in all_chars() {
    if (unicode.category(c).label.starts_with("P") and c != '&')
        or unicode.is_default_ignorable(c) {
      expect not is_spoken(c) and are_same("{c}to{c}day{c} I", "today I")
    }
  }
}

test "a character has to be typed just when the prompts hide it" {
  set_time_limit(2m)
  for c in all_chars() {
    if unicode.category(c) is :unassigned | :private_use { continue }
    expect are_same("{c}", "") == not is_spoken(c)
  }
}

test "each numeral and fraction has to be typed, and may be spelled out" {
  set_time_limit(2m)
  for c in all_chars().filter(it => unicode.category(it).label.starts_with("N")) {
    spelled = unicode.nfkd("{c}").replace("\u{2044}", "/")
    if unicode.category(c) is :letter_number or spelled.has('/') {
      expect not are_same("No. {c}", "No.") and are_same("No. {c}", "No. {spelled}")
    }
  }
}

type Filler = space | comma | dash | new_line

table Filler.text(self) -> Str {
  :space    => " "
  :comma    => ", "
  :dash     => "—"
  :new_line => "!\n"
}

// Some of these run together into others.
type Sample = a | part | apart | no | now | here | nowhere

fn written(words: [(Sample, Filler)]) -> Text {
  words.map(((word, filler)) => "{word.name.upper_ascii()}{filler.text()}").join("")
}

test "a text matches its bare words, and no longer does if one is left out" (
  words: List<(Sample, Filler)>,
  dropped: u8,
) {
  var bare = words.map(((word, _)) => Text(word.name))
  expect are_same(written(words), bare.join(" "))
  if bare.is_empty() { return }
  _ = bare.remove(Int(dropped) % bare.size)
  expect not are_same(written(words), bare.join(" "))
}

test "each word is found whole, wherever it stands" (words: List<(Sample, Filler)>) {
  expect words_in(written(words)) == words.map(((word, _)) => word.name.upper_ascii())
}

// What a printer may put between two pieces of text, with a line break after it or without.
table Joint   | printed: Str | is_hyphen: Bool {
  hyphen      | "-"          | true
  true_hyphen | "\u{2010}"   | true
  hard_hyphen | "\u{2011}"   | true
  soft_hyphen | "\u{ad}"     | true
  dash        | "—"          | false
  two_hyphens | "--"         | false
  spaced      | " -"         | false
  comma       | ","          | false
}

table Break | printed: Str {
  absent    | ""
  bare      | "\n"
  windows   | "\r\n"
  padded    | " \u{a0}\n\t "
  doubled   | "\n\n"
  invisible | "\u{200b}\n\u{200b} "
}

table Piece  | printed: Str {
  plain      | "king"
  capital    | "O"
  accented   | "cafe\u{301}"
  number     | "20"
  apostrophe | "o’"
}

table Typing | typed: Str {
  closed     | ""
  hyphenated | "-"
  spaced     | " "
}

test "wherever the lines break, just the pieces that a hyphen joins can be typed as one word" (
  pieces: List<(Piece, Joint, Break, Typing)>,
) {
  var script = "", attempt = "", is_right = true
  for (piece, joint, line_break, typing) in pieces {
    script.add("{piece.printed}{joint.printed}{line_break.printed}")
    attempt.add("{key(piece.printed)}{typing.typed}")
    is_parted = joint is :spaced or (line_break is not :absent and not joint.is_hyphen)
    if is_parted and typing is :closed { is_right = false }
  }

  expect are_same("{script}end", "{attempt}end") == is_right
}

const fragments: [Str] = ["&", "&", "and", "b", "\u{301}", "½", " ", ", ", "-", "'"]

pub fn from_fragments(choices: [u8]) -> Text {
  choices.map(choice => Text(fragments[Int(choice) % fragments.size])).join("")
}

test "wherever & stands, a text has the words that it would with that spelled out" (
  choices: List<u8>,
  others: List<u8>,
) {
  text = from_fragments(choices)
  spelled = text.replace("&", " and ")
  expect words_in(text).map(word => word.replace("&", "and")) == words_in(spelled)
  expect has_any(text) == has_any(spelled)
  for attempt in [spelled, text.replace("&", each("and", " ", "")), from_fragments(others)] {
    expect are_same(text, attempt) == are_same(spelled, attempt)
  }
}

test "the order of two texts doesn't matter" (a: Text, b: Text) {
  expect are_same(a, b) == are_same(b, a)
  expect are_same(a, "“{a}”")
}
