// Reads speeches from text that's laid out as scripts usually are. Each begins with a heading, and
// headings.stet finds those.
import unicode
import ./brackets { Pair }
import ./headings
import ./script { Content, Direction, PartName, SpeechText }
import ./words

pub data Unreadable { reason: Text }

// A speech whose heading has been read. Its body may hold more directions.
data Section { part: PartName, directions: List<Text>, body: Text }

pub fn read(pasted: Str) -> List<Content> {
  text = pasted.lines().join("\n")
  found = headings.find_all(text)
  var sections = List<Section>()
  for at, heading in found {
    sections.push(Section {
      part: heading.part,
      directions: heading.directions.map(pair => direction_in(text, pair)),
      body: text[heading.end..found.get(at + 1)?.start else text.size],
    })
  }

  // What comes before the first name can only be a direction, and goes with the first speech.
  preamble = text[..found.first()?.start else text.size]
  (spoken, directions) = split_directions(preamble)
  if words.has_any(spoken) or (sections.is_empty() and words.has_any(preamble)) {
    fail Unreadable { reason: "Begin with a part's name in capitals, as in “PUCK: How now!”" }
  }

  if not sections.is_empty() {
    edit first = sections[0]
    first.directions = directions + copy first.directions
    first.body = spoken + first.body
  }

  sections.map(to_content)
}

fn to_content(section: Section) -> Content {
  part = section.part
  (spoken, directions) = split_directions(section.body)
  if not words.has_any(spoken) {
    fail Unreadable { reason: "{part} has a speech with no words." }
  }

  lines = spoken.lines().map(line => unicode.words(line).join(" "))
  text = SpeechText.of(lines.filter(line => not line.is_empty()).join("\n")) else fail Unreadable {
    reason: "{part} has a speech of over 4,000 characters. Split it in two.",
  }

  direction = Direction.of((section.directions + directions).join("; "))
    else fail Unreadable { reason: "{part} has a direction of over 200 characters. Shorten it." }
  Content { part, text, direction }
}

// Returns what's outside square brackets, and what's in each pair.
fn split_directions(body: Str) -> (Text, List<Text>) {
  var spoken = "", directions = List<Text>(), done = 0
  for pair in brackets.outer_squares(body) {
    spoken.add("{body[done..pair.opening]} ")
    directions.push(direction_in(body, pair))
    done = pair.closing + 1
  }

  (spoken + body[done..], directions)
}

fn direction_in(text: Str, pair: Pair) -> Text {
  unicode.words(text[pair.opening + 1..pair.closing]).join(" ")
}
