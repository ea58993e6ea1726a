test "a name can end with a colon, a period or its line" {
  name = each("PUCK: ", "PUCK. ", "PUCK.\r\n", "  PUCK\n\n")
  expect read("{name}How now, spirit!") == [Content { part: "PUCK", text: "How now, spirit!" }]
  expect read("MRS. MALAPROP{each(": ", ".\n")}Sir!")[0].part == "MRS. MALAPROP"
}

test "a name can have a sign in it, or characters that only look ordinary" {
  name = each("GUARD #1", "NORA & RANK", "RENE\u{301}E", "FIRST\u{a0}WITCH", "NORA\u{a0}")
  expect read("HELMER: Well?\n{name}: Halt!").map(it => Text(it.text)) == ["Well?", "Halt!"]
}

test "a line of shouted words isn't a name" {
  verse = "Stay.\n{each("NO, NO.", "HELP!", "WHO?", "GO; NOW: go.")}\nWell."
  expect read("OBERON: {verse}").map(it => Text(it.text)) == [verse]
}

test "a colon or a period in the verse doesn't start a speech" {
  verse = "Stay.\nTarry, rash wanton: am not I thy lord?\nO. Well."
  expect read("OBERON: {verse}\n\n2ND FAIRY: NO.").map(it => Text(it.text)) == [verse, "NO."]
}

test "what's in square brackets isn't spoken" {
  expect read("[Enter PUCK]\nPUCK: I go, [bowing\nlow] I go.\n[EXIT]")
    == [Content { part: "PUCK", text: "I go, I go.", direction: "Enter PUCK; bowing low; EXIT" }]
}

test "nothing is left out without saying so" {
  expect read("Puck: How now!\nFAIRY: Hail!") fails e and e.reason.starts_with("Begin with")
  expect read("SCENE II\nFAIRY: Hail!") fails e
    and e.reason == "SCENE II has a speech with no words."
  expect read("PUCK: {"ho ".repeat(2_000)}") fails e and e.reason.contains("over 4,000")
}

test "a direction with no speech is refused, but a blank paste isn't" {
  expect read("[Enter NORA]") fails e and e.reason.starts_with("Begin with")
  expect read(each("", " \n")).is_empty()
}

test "any text is read or refused" (text: Text) {
  _ = read("PUCK: {text}") catch _ { return }
}

test "a direction can stand between a name and its colon, period or end of line" {
  well = Content { part: "HELMER", text: "Well?" }
  expect read("HELMER: Well?\nNORA [aside]. Oh! [She hides the bag] Nothing.")
    == [well, Content { part: "NORA", text: "Oh! Nothing.", direction: "aside; She hides the bag" }]
  expect read("HELMER\nWell?\nNORA (at the door)\nGood night.")
    == [well, Content { part: "NORA", text: "Good night.", direction: "at the door" }]
  expect read("HELMER: Well?\nNORA (busy opening parcels). It is!")
    == [well, Content { part: "NORA", text: "It is!", direction: "busy opening parcels" }]
  expect read("NORA (laughing): Yes, it is.")
    == [Content { part: "NORA", text: "Yes, it is.", direction: "laughing" }]
}

test "a name and a direction in square brackets start a speech, with no colon or period" {
  expect read("HELMER: Well?\nNORA [aside] Oh! [Sits] No.\nMRS. LINDE [rising] [coldly] Never.")
    == [
      Content { part: "HELMER", text: "Well?" },
      Content { part: "NORA", text: "Oh! No.", direction: "aside; Sits" },
      Content { part: "MRS. LINDE", text: "Never.", direction: "rising; coldly" },
    ]
}

test "that doesn't go for round brackets, or for a name with a period that isn't a title's" {
  expect read("NORA. I [sobbing] can't.\nHELMER (aside) Oh!")
    == [Content { part: "NORA", text: "I can't.\nHELMER (aside) Oh!", direction: "sobbing" }]
  expect read("NORA: No.\nHELMER (aside) [low] Oh!")
    == [Content { part: "NORA", text: "No.\nHELMER (aside) Oh!", direction: "low" }]
}

test "a word in a name can have Mc or Mac before its capitals" {
  pasted = "HARDING: Who are you?\nMcMURPHY: The new man.\nMcDonald sent me.\nLADY MacDUFF. Go."
  expect read(pasted) == [
    Content { part: "HARDING", text: "Who are you?" },
    Content { part: "MCMURPHY", text: "The new man.\nMcDonald sent me." },
    Content { part: "LADY MACDUFF", text: "Go." },
  ]
}

test "no other small letter can be in a name" {
  line = each("McDonald", "Mac", "Mc DUFF", "MacDUFFs", "mcDUFF", "OLDMcDUFF", "DeVERE", "BIG Mac")
  expect read("NORA: Well?\n{line}: no.").map(it => Text(it.text)) == ["Well?\n{line}: no."]
}

test "a heading's direction isn't enough for a speech" {
  expect read("HELMER: Well?\nNORA [nods]:\nHELMER: Good.") fails e
    and e.reason == "NORA has a speech with no words."
}

test "round brackets are spoken anywhere but in a heading" {
  text = each(
    "I know (and so do you) the sum.",
    "(And so do you.)",
    "Ask\nNORA (my wife) for it.",
    "Ask\nNORA (my wife) or me (later).",
    "So say\nI (and you): no.",
  )

  expect read("HELMER{each(": ", ". ", "\n")}{text}")
      .map(it => (it.part, Text(it.text), it.direction))
    == [("HELMER", text, "")]
}

test "round brackets and a colon are spoken after a heading, unless that ends in a period" {
  expect read("HELMER{each(": ", "\n", ".\n")}(Yes): the sum.")
    == [Content { part: "HELMER", text: "(Yes): the sum." }]
  expect read("HELMER. (Yes): the sum.")
    == [Content { part: "HELMER", text: "the sum.", direction: "Yes" }]
}

test "a name and round brackets inside a long direction don't start a speech" {
  expect read("HELMER: Well? [Enter\nNORA (cloaked)\nRANK (lame).\nThey sit]") == [
    Content {
      part: "HELMER",
      text: "Well?",
      direction: "Enter NORA (cloaked) RANK (lame). They sit",
    },
  ]
}

test "a direction isn't spoken if it holds another, or a line that looks like a heading" {
  direction = each("sits [slowly] by the stove", "Enter RANK and\nMRS. LINDE. They sit.")
  expect read("HELMER: Well? [{direction}] Go on.")
    == [Content { part: "HELMER", text: "Well? Go on.", direction: direction.replace("\n", " ") }]
}

test "a bracket that's left open doesn't take the words before the next direction" {
  expect read("HELMER: Well? [sits\nGo on. [Exit]")
    == [Content { part: "HELMER", text: "Well? [sits\nGo on.", direction: "Exit" }]
}

test "a bracket that's left open doesn't swallow the next speech" {
  unclosed = each("Well? [sits", "Well?\nRANK [sits", "Well?\nRANK (sits")
  pasted = "HELMER: {unclosed}\nNORA{each("", " [aside]", " (aside)")}: Oh :) [Exit]"
  expect read(pasted).map(it => Text(it.text)) == [unclosed, "Oh :)"]
}

test "an unclosed direction is spoken, and capitals that begin a wrapped line start a part" {
  expect read("OBERON: Give me that boy. [Exit.\nNORA: I rang the\nBBC. They said no.") == [
    Content { part: "OBERON", text: "Give me that boy. [Exit." },
    Content { part: "NORA", text: "I rang the" },
    Content { part: "BBC", text: "They said no." },
  ]
}

test "a speech's directions have 200 characters in all, with what joins them" {
  letters = "a".repeat(99)
  expect read("NORA: [{letters}] Oh! [{letters}]")[0].direction == "{letters}; {letters}"
  expect read("NORA: [{letters}] Oh! [{letters}a]") fails e
    and e.reason == "NORA has a direction of over 200 characters. Shorten it."
}

test "a heading's direction counts toward the 200 characters" {
  expect read("NORA ({"a".repeat(197)}): Oh! [b]")[0].direction.size == 200
  expect read("NORA ({"a".repeat(198)}): Oh! [b]") fails e and e.reason.contains("over 200")
}

test "a title's period doesn't end a name when the rest of the name follows" {
  expect read("MRS. LINDE. How do you do, Nora?")
    == [Content { part: "MRS. LINDE", text: "How do you do, Nora?" }]

  pasted = """
    DR. RANK. Thanks for the light.
    DR. RANK: Sleep well.
    DR. RANK [going]. Good night.
    """

  expect read(pasted) == [
    Content { part: "DR. RANK", text: "Thanks for the light." },
    Content { part: "DR. RANK", text: "Sleep well." },
    Content { part: "DR. RANK", text: "Good night.", direction: "going" },
  ]
}

test "a title's period ends a name when anything else follows" {
  text = each("Come in.", "I am. Here.", "NO! Go.", "42. Next.", "... Well.")
  expect read("DR. {text}").map(it => (it.part, Text(it.text))) == [("DR", text)]
}

test "any other period ends a name that has no colon or line of its own" {
  expect read("NORA. I. Am. Leaving.\nDR. Come in.")
    == [Content { part: "NORA", text: "I. Am. Leaving." }, Content { part: "DR", text: "Come in." }]

  part: PartName = each("PROF", "GUEST", "ADAMS", "1ST", "DR. RANK")
  expect read("{part}. NO. Never.") == [Content { part, text: "NO. Never." }]
  expect read("{part}. NO [aside]. Never.")[0].part == part
}

test "capitals after a name's period can be more of the name, unless a colon comes first" {
  (line, part) = each(("NO.\nGo.", "NORA. NO"), ("10:30, I think.", "NORA. 10"))
  expect read("NORA. {line}")[0].part == part
  expect read("NORA: {line.replace("\n", " ")}").map(it => it.part) == ["NORA"]
  expect read("DR. I [sobbing] can't.")[0].part == "DR. I"
  expect read("DR: I [sobbing] can't.")[0].part == "DR"
}

test "a name can end in a period if a colon follows, and is saved without it" {
  pasted = """
    SARAH: Are you well?
    J.B.: I am.
    MR. T.J.: Come in.
    JOSEPH K. (rising): Who is it?
    MRS. B. [aside] (low): Oh.
    GEORGE JR.: Me.
    J.B.
    Good.
    """

  expect read(pasted) == [
    Content { part: "SARAH", text: "Are you well?" },
    Content { part: "J.B", text: "I am." },
    Content { part: "MR. T.J", text: "Come in." },
    Content { part: "JOSEPH K", text: "Who is it?", direction: "rising" },
    Content { part: "MRS. B", text: "Oh.", direction: "aside; low" },
    Content { part: "GEORGE JR", text: "Me." },
    Content { part: "J.B", text: "Good." },
  ]
}

test "a name can end in several periods only if a space parts them from its colon" {
  expect read("NORA... : Oh.") == [Content { part: "NORA...", text: "Oh." }]
  expect read("NORA...: Oh.") == [Content { part: "NORA", text: "..: Oh." }]
}

test "with no colon after it or its directions, a name's period ends the heading" {
  (line, part, text) = each(
    ("NORA. Listen: it is late.", "NORA", "Listen: it is late."),
    ("NORA. (aside) Oh.", "NORA", "(aside) Oh."),
    ("NORA. (aside)\nOh: no.", "NORA", "(aside)\nOh: no."),
    ("NORA. (aside). Oh.", "NORA", "(aside). Oh."),
    ("JOSEPH K. Who?", "JOSEPH K", "Who?"),
  )

  expect read(line).map(it => (it.part, Text(it.text), it.direction)) == [(part, text, "")]
}

test "a line that only looks like such a heading goes on with what's before it" {
  line = each("K.: Who?", "NO, J.B.: go.", "J.B. (rising) Who?", "J.B. (rising)", "J.B..: Who?")
  expect read("NORA: Well?\n{line}").map(it => Text(it.text)) == ["Well?\n{line}"]
  expect read("NORA (to\nJ.B. (who nods)): Well?")
    == [Content { part: "NORA", text: "Well?", direction: "to J.B. (who nods)" }]
}

test "two names with a comma aren't a heading" {
  expect read("HELMER: Well?\nNORA, RANK: Oh!").map(it => Text(it.text))
    == ["Well?\nNORA, RANK: Oh!"]
}

// The pieces from which a script is printed, each beside what it should be read as.
table Name          | printed: Str      | can_end_at_period: Bool {
  plain             | "NORA"            | true
  numbered          | "2ND MAID"        | true
  accented          | "ANNE-RENÉE"      | true
  dotted            | "PROF. HIGGINS"   | false
  mr                | "MR. X"           | true
  mrs               | "MRS. LINDE"      | true
  ms                | "MS.O’NEIL"       | true
  dr                | "DR.\u{a0}RANK"   | true
  st                | "ST. JOAN OF ARC" | true
  title_alone       | "DR"              | true
  title_within      | "OLD MR. EKDAL"   | true
  two_titles        | "MRS. ST. JOHN"   | true
  title_and_initial | "MR. J. SMITH"    | false
  initials          | "J.B"             | false
  titled_initials   | "MR. T.J"         | false
  hashed            | "GUARD #1"        | true
  together          | "NORA & RANK"     | true
  slashed           | "NORA/RANK"       | true
  mc                | "McMURPHY"        | true
  mac               | "LADY MacDUFF"    | true
  title_and_mc      | "MRS.McÉWAN"      | true
  two_macs          | "MacKAY-McCOY"    | true
  macs_together     | "McKAY&MacCOY"    | true
}

table Aside  | printed: Str                  | direction: Str             | is_square: Bool {
  absent     | ""                            | ""                         | false
  square     | " [aside]"                    | "aside"                    | true
  round      | " ( at the  door )"           | "at the door"              | false
  tight      | "(ASIDE)"                     | "ASIDE"                    | false
  spaced     | "\u{a0}[aside] "              | "aside"                    | true
  punctuated | " [to DR. RANK: softly.]"     | "to DR. RANK: softly."     | true
  nested     | " (to Rank (who nods) [low])" | "to Rank (who nods) [low]" | false
  wrapped    | " (opening\n  parcels)"       | "opening parcels"          | false
  doubled    | " [rising] (coldly)"          | "rising; coldly"           | false
  two_square | "[rising] [to\nRANK]"         | "rising; to RANK"          | true
}

table Ending      | printed: Str {
  colon           | ": "
  period          | ". "
  line            | "\n"
  colon_and_line  | ":\n"
  period_and_line | ".\r\n"
  space           | " "
  nothing         | ""
}

table Body  | printed: Str                | text: Str                   | direction: Str {
  plain     | "Yes, it is!"               | "Yes, it is!"               | ""
  stopped   | "Well. I say: no."          | "Well. I say: no."          | ""
  directed  | "[Sits] Oh! [Hides it] No." | "Oh! No."                   | "Sits; Hides it"
  bracketed | "(I know.)\nAnd (so): you." | "(I know.)\nAnd (so): you." | ""
  left_open | "Ask\nRANK (or me"          | "Ask\nRANK (or me"          | ""
  remarking | "(I know) you."             | "(I know) you."             | ""
  unclosed  | "(I know you."              | "(I know you."              | ""
  scottish  | "McDonald.\nMac: me."       | "McDonald.\nMac: me."       | ""
  closing   | "First, a)."                | "First, a)."                | ""
}

data Printed { name: Name, has_period: Bool, aside: Aside, ending: Ending, body: Body }

fn Printed.text(self) -> Text {
  ending = if @can_end_as_drawn() { @ending } else { Ending.colon }
  period = if @has_period and ending is :colon | :colon_and_line { "." } else { "" }
  "{@name.printed}{period}{@aside.printed}{ending.printed}{@body.printed}\n"
}

// By the limits in README.md. Round brackets that end a heading's line would be a direction.
fn Printed.can_end_as_drawn(self) -> Bool {
  match @ending {
    :period => @name.can_end_at_period
    :space | :nothing => @name.can_end_at_period and @aside.is_square and @body is not :bracketed
    else => true
  }
}

fn expect_read_back(speeches: [Printed], has_entrance: Bool) {
  entrance = if has_entrance { "[Enter all]\n" } else { "" }
  contents = read(entrance + speeches.map(speech => speech.text()).join(""))
  expect contents.size == speeches.size
  for at, speech in speeches {
    opening = if has_entrance and at == 0 { "Enter all" } else { "" }
    directions = [opening, speech.aside.direction, speech.body.direction]
    expect contents[at].part == unicode.upper(speech.name.printed)
    expect contents[at].text == speech.body.text
    expect contents[at].direction == directions.filter(it => not it.is_empty()).join("; ")
  }
}

test "a printed script is read back, with each word where it belongs" (
  first: Printed,
  others: List<Printed>,
  has_entrance: Bool,
) {
  expect_read_back([first] + others, has_entrance)
}

test "every form of heading starts a speech, whether or not it's the first" {
  has_period = each(false, true)
  for name in Name.all {
    for aside in Aside.all {
      for ending in Ending.all {
        expect_read_back(
          Body.all.map(body => Printed { name, has_period, aside, ending, body }),
          true,
        )
      }
    }
  }
}

const name_scraps: [Str] = ["J", "B", "MR", "Mc", "NORA", "2", ".", ". ", " ", "-", "\u{200b}"]

type FewChoices = List<u8> where it.size <= 8

test "whatever names a part on a line of its own names the same part before a colon" (
  choices: FewChoices,
  aside: Aside,
) {
  name = choices.map(choice => Text(name_scraps[Int(choice) % name_scraps.size])).join("")
    + each("", ".")
  [first, alone] = read("HELMER: Well?\n{name}\nOh.") else return
  if alone.text != "Oh." { return }
  expect read("HELMER: Well?\n{name}{aside.printed}: Oh.")
    == [first, Content { ..alone, direction: Direction(aside.direction) }]
}

// The ways in which a word processor or a PDF changes text, without changing how it looks.
type Typesetting =
  | loose_accents
  | hard_spaces
  | thin_spaces
  | hard_hyphens
  | turned_quotes
  | hidden_marks

fn Typesetting.apply(self, text: Str) -> Text {
  match self {
    :loose_accents => unicode.nfd(text)
    :hard_spaces => text.replace(" ", "\u{a0}").replace(":", "\u{a0}:")
    :thin_spaces => text.replace(" ", "\u{202f}").replace(":", "\u{202f}:")
    :hard_hyphens => text.replace("-", "\u{2011}")
    :turned_quotes => text.replace("’", "‘")
    :hidden_marks => "\u{feff}" + text.replace("\n", "\n\u{200b}")
  }
}

test "a script is read the same, however it was typeset" (
  speeches: List<Printed>,
  typesetting: Typesetting,
) {
  plain = speeches.map(speech => speech.text()).join("")
  (expected, contents) = (read(plain), read(typesetting.apply(plain)))
  expect contents.size == expected.size
  for at, content in contents {
    expect words.are_same(content.part, expected[at].part)
    expect words.are_same(content.text, expected[at].text)
    expect words.are_same(content.direction, expected[at].direction)
  }
}

// Scraps of a script, to be run together in any order.
table Scrap    | printed: Str {
  name         | "NORA"
  title        | "DR. "
  mc           | "Mc"
  word         | "yes"
  direction    | "[aside]"
  remark       | "(low)"
  colon        | ":"
  period       | "."
  space        | " "
  new_line     | "\n"
  open_square  | "["
  close_square | "]"
  open_round   | "("
  close_round  | ")"
}

// A part is saved in capitals.
fn sorted_words(text: Str) -> List<Text> {
  words.find_all(text).map(word => word.within(text).replace("Mc", "MC")).sorted()
}

test "a paste keeps each of its words once, or is refused with a reason" (scraps: List<Scrap>) {
  pasted = each("", "[Enter all]", "HELMER: Well?\n", "HELMER: Well?\nNORA")
    + scraps.map(scrap => scrap.printed).join("")
  contents = read(pasted) catch e {
    expect not e.reason.is_blank()
    return
  }

  kept = contents.map(it => "{it.part} {it.direction} {it.text}").join(" ")
  expect sorted_words(kept) == sorted_words(pasted)
}

type FewScraps = List<Scrap> where it.size <= 20

test "whatever is in a pair of square brackets is a direction, wherever it stands" (
  scraps: FewScraps,
) {
  paired = scraps.filter(scrap => scrap is not :open_square | :close_square)
  inside = "sits" + each(" ", "\n", "\nNORA") + paired.map(scrap => scrap.printed).join("")
  pasted = each(
    "[…]\nHELMER: Well? Go on.",
    "HELMER […]: Well? Go on.",
    "HELMER […] Well? Go on.",
    "HELMER. […] Well? Go on.",
    "HELMER: Well? […] Go on.",
    "HELMER\nWell? Go on.\n[…]",
  )

  expect read(pasted.replace("…", inside) + "\nNORA: Yes.") == [
    Content { part: "HELMER", text: "Well? Go on.", direction: unicode.words(inside).join(" ") },
    Content { part: "NORA", text: "Yes." },
  ]
}
