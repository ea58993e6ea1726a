// Reads speeches from text that's laid out as scripts usually are. Each begins with a part's name
// in capitals, which is followed by a colon or a period, or has a line to itself.
import unicode
import ./script { Content, Direction, PartName, SpeechText }
import ./words

pub data Unreadable { reason: Text }

pub fn read(pasted: Str) -> List<Content> {
  // What comes before the first name can only be a direction, and goes with the first speech.
  var preamble = "", sections = List<(PartName, Text)>()
  for line in pasted.lines() {
    if split_name(unicode.trim(line)) is some((part, rest)) {
      sections.push((part, rest))
    } else if sections.is_empty() {
      preamble.add("{line}\n")
    } else {
      sections[sections.size - 1].1.add("\n{line}")
    }
  }

  if words.has_any(split_directions(preamble).0) {
    fail Unreadable { reason: "Begin with a part's name in capitals, as in “PUCK: How now!”" }
  }

  if not sections.is_empty() { sections[0].1 = preamble + sections[0].1 }
  sections.map(((part, body)) => to_content(part, body))
}

// The period is tried last, since a name such as "MRS. MALAPROP" has one.
fn split_name(line: Str) -> (PartName, Text)? {
  whole_line: (Str, Str?) = (line.strip_suffix(".") else line, none)
  for (name, rest) in [line.cut(':'), whole_line, line.cut('.')] {
    if is_name(name) and PartName.of(name.trim()) is some(part) {
      return (part, Text(rest else ""))
    }
  }

  none
}

// One capital isn't enough, or a line that begins "O." or "I:" would start a speech.
fn is_name(text: Str) -> Bool {
  chars = text.char_list()
  chars.count(unicode.is_upper) > 1
    and not text.ends_with(".")
    and chars.all(c => unicode.is_upper(c) or c is '0'..='9' | ' ' | '.' | '-' | '\'' | '’')
}

fn to_content(part: PartName, body: Str) -> Content {
  (spoken, directions) = split_directions(body)
  if not words.has_any(spoken) {
    fail Unreadable { reason: "{part} has a speech with no words." }
  }

  lines = spoken.lines().map(line => unicode.words(line).join(" "))
  text = SpeechText.of(lines.filter(line => not line.is_empty()).join("\n")) else fail Unreadable {
    reason: "{part} has a speech of over 4,000 characters. Split it in two.",
  }

  direction = Direction.of(directions.join("; "))
    else fail Unreadable { reason: "{part} has a direction of over 200 characters. Shorten it." }
  Content { part, text, direction }
}

// Returns what's outside square brackets, and what's in each pair.
fn split_directions(body: Str) -> (Text, List<Text>) {
  var spoken = "", directions = List<Text>(), rest = body
  loop {
    (before, some(opened)) = rest.cut('[') else break
    (inside, some(after)) = opened.cut(']') else break
    spoken.add("{before} ")
    directions.push(unicode.words(inside).join(" "))
    rest = after
  }

  (spoken + rest, directions)
}
