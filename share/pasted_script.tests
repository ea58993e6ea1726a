test "a name can end with a colon, a period or its line" {
  name = each("PUCK: ", "PUCK. ", "PUCK.\r\n", "  PUCK\n\n")
  expect read("{name}How now, spirit!") == [Content { part: "PUCK", text: "How now, spirit!" }]
  expect read("MRS. MALAPROP{each(": ", ".\n")}Sir!")[0].part == "MRS. MALAPROP"
}

test "a colon or a period in the verse doesn't start a speech" {
  verse = "Stay.\nTarry, rash wanton: am not I thy lord?\nO. Well."
  expect read("OBERON: {verse}\n\n2ND FAIRY: NO.").map(it => Text(it.text)) == [verse, "NO."]
}

test "what's in square brackets isn't spoken" {
  expect read("[Enter PUCK]\nPUCK: I go, [bowing\nlow] I go.\n[EXIT]")
    == [Content { part: "PUCK", text: "I go, I go.", direction: "Enter PUCK; bowing low; EXIT" }]
}

test "nothing is left out without saying so" {
  expect read("Puck: How now!\nFAIRY: Hail!") fails e and e.reason.starts_with("Begin with")
  expect read("SCENE II\nFAIRY: Hail!") fails e
    and e.reason == "SCENE II has a speech with no words."
  expect read("PUCK: {"ho ".repeat(2_000)}") fails e and e.reason.contains("over 4,000")
}

test "any text is read or refused" (text: Text) {
  _ = read("PUCK: {text}") catch _ { return }
}
