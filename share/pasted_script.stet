// Reads speeches from text that's laid out as scripts usually are. Each begins with a heading: a
// part's name in capitals, perhaps a direction, and then a colon, a period or the end of the line.
// After a direction in square brackets, it needs none of those. With a colon, the name may end in a
// period of its own.
import unicode
import ./script { Content, Direction, PartName, SpeechText }
import ./words

pub data Unreadable { reason: Text }

// A speech whose heading has been read. Its body may hold more directions.
data Section { part: PartName, directions: List<Text> = [], body: Text }

pub fn read(pasted: Str) -> List<Content> {
  // What comes before the first name can only be a direction, and goes with the first speech.
  var preamble = "", sections = List<Section>()
  for passage in split_passages(pasted) {
    headed = with_directed_heading(passage)
      else with_open_heading(passage)
      else with_plain_heading(passage)
    if headed is some(section) {
      sections.push(section)
    } else if sections.is_empty() {
      preamble.add(passage)
    } else {
      sections[sections.size - 1].body.add(passage)
    }
  }

  (spoken, directions) = split_directions(preamble)
  if words.has_any(spoken) or (sections.is_empty() and words.has_any(preamble)) {
    fail Unreadable { reason: "Begin with a part's name in capitals, as in “PUCK: How now!”" }
  }

  if not sections.is_empty() {
    edit first = sections[0]
    first.directions = directions + copy first.directions
    first.body = spoken + first.body
  }

  sections.map(to_content)
}

// Cuts the text before each line that may be a heading, unless it's in square brackets. So a
// direction can run over several lines, but one that's left open can't swallow the next speech.
fn split_passages(pasted: Str) -> List<Text> {
  text = pasted.lines().join("\n")
  directions = find_directions(text)
  var passages: List<Text> = [""], at = 0
  for line in text.split('\n') {
    // "J.B. (" begins a heading only if a colon follows its directions, perhaps on a later line.
    may_be_heading = with_plain_heading(line) is not none
      or name_before_bracket(line) is not none
      or with_directed_heading(text[at..]) is not none
    if may_be_heading and not directions.any(it => it.opening < at <= it.closing) {
      passages.push("")
    }

    passages[passages.size - 1].add("{line}\n")
    at += line.size + 1
  }

  passages
}

// Where a pair of square brackets stands, in bytes.
data Brackets { opening: Int, closing: Int }

// The outermost pairs, in order. A bracket with no partner is just punctuation.
fn find_directions(text: Str) -> List<Brackets> {
  var found = List<Brackets>(), unclosed = List<Int>()
  for at, byte in text.bytes {
    if byte == '[' { unclosed.push(at) }
    if byte == ']' and unclosed.pop() is some(opening) {
      found.truncate(found.partition_point(earlier => earlier.opening < opening))
      found.push(Brackets { opening, closing: at })
    }
  }

  found
}

// The period is tried last, since a name such as "PROF. HIGGINS" has one.
fn with_plain_heading(passage: Str) -> Section? {
  (first_line, more) = passage.cut('\n')
  line = unicode.trim(first_line)
  if line.cut(':') is (name, some(rest)) and to_part_before_colon(name) is some(part) {
    return Section { part, body: "{rest}\n{more else ""}" }
  }

  whole_line: (Str, Str?) = (line.strip_suffix(".") else line, none)
  for (name, rest) in [whole_line, cut_at_period(line)] {
    if to_part(name) is some(part) {
      return Section { part, body: "{rest else ""}\n{more else ""}" }
    }
  }

  none
}

// Reads a passage that begins like "NORA [aside]:" or "NORA (at the door)".
fn with_directed_heading(passage: Str) -> Section? {
  (name, bracketed) = try cut_at_bracket(passage)
  part = try to_part_before_colon(name)
  var directions = List<Text>(), rest = bracketed
  while rest.starts_with("[") or rest.starts_with("(") {
    (inside, after) = try cut_at_closing_bracket(rest)
    directions.push(unicode.words(inside).join(" "))
    rest = unicode.split_prefix_where(after, c => c.is_space() and c != '\n').1
  }

  if rest.strip_prefix(":") is some(body) { return Section { part, directions, body } }
  ending = rest.cut('\n').0
  is_ended = unicode.trim(ending) is "" | "." or (ending.starts_with(".") and is_all_one_name(part))
  if not is_ended { return none }
  Section { part: try to_part(name), directions, body: rest.trim_prefix(".") }
}

// Reads a passage that begins like "NORA [aside] Oh!". The direction stays in the body for now.
fn with_open_heading(passage: Str) -> Section? {
  (part, body) = try name_before_bracket(passage)
  is_directed = body.starts_with("[") and cut_at_closing_bracket(body) is not none
  if is_directed and is_all_one_name(part) { Section { part, body } } else { none }
}

// "MRS. LINDE" is, but "NORA. I" may be a name and the start of a speech.
fn is_all_one_name(part: Str) -> Bool { cut_at_period(part).1 is none }

// Also returns the rest of the text, from the bracket on.
fn name_before_bracket(text: Str) -> (PartName, Str)? {
  (name, rest) = try cut_at_bracket(text)
  (try to_part(name), rest)
}

// Cuts before the first bracket, if that's on the first line.
fn cut_at_bracket(text: Str) -> (Str, Str)? {
  (name, rest) = unicode.split_prefix_where(text, c => c is not '[' | '(' | '\n')
  if rest.is_empty() or rest.starts_with("\n") { none } else { some((unicode.trim(name), rest)) }
}

// For text that begins with a bracket, returns what's inside the pair, and what follows it.
fn cut_at_closing_bracket(text: Str) -> (Str, Str)? {
  opening = text[0]
  closing: u8 = if opening == '(' { ')' } else { ']' }
  var depth = 0
  for at, byte in text.bytes {
    if byte == opening { depth += 1 }
    if byte == closing { depth -= 1 }
    if depth == 0 { return (text[1..at], text[at + 1..]) }
  }

  none
}

// Cuts at the first period that can end a name. A title's can't, if more of the name follows it.
fn cut_at_period(line: Str) -> (Str, Str?) {
  var end = line.cut('.').0.size
  while end < line.size and ends_with_title(line[..end + 1]) {
    next = line[end + 1..].cut('.').0
    longer = line[..end + 1 + next.size]
    if not next.char_list().any(unicode.is_upper) or to_part(longer) is none { break }
    end = longer.size
  }

  (line[..end], line[end..].strip_prefix("."))
}

fn ends_with_title(text: Str) -> Bool {
  before_period = text.strip_suffix(".") else return false
  unicode.split_suffix_where(before_period, words.is_letter).1 is "MR" | "MRS" | "MS" | "DR" | "ST"
}

// Invisible marks are left out, or they'd make a second part that looks like the first.
fn to_part(printed: Str) -> PartName? {
  name = capitalize_macs(unicode.split_where(printed, unicode.is_default_ignorable).join(""))
  if is_name(name) { PartName.of(unicode.trim(name)) } else { none }
}

// "J.B.:" names the same part as "J.B." does on a line of its own.
fn to_part_before_colon(printed: Str) -> PartName? {
  name = unicode.trim(printed)
  to_part(name.strip_suffix(".") else name) else to_part(printed)
}

// "McMURPHY" becomes "MCMURPHY", and "McDonald" becomes "MCDonald", which still isn't a name.
fn capitalize_macs(name: Str) -> Text {
  var capitalized = "", done = 0
  for word in words.find_all(name) {
    spelled = word.within(name)
    rest = spelled.strip_prefix("Mc") else spelled.strip_prefix("Mac") else continue
    if rest.char_list().first() is some(next) and unicode.is_upper(next) {
      prefix_end = word.end - rest.size
      capitalized.add(name[done..word.start] + name[word.start..prefix_end].upper_ascii())
      done = prefix_end
    }
  }

  capitalized + name[done..]
}

// One capital isn't enough, or a line that begins "O." or "I:" would start a speech.
fn is_name(text: Str) -> Bool {
  chars = text.char_list()
  chars.count(unicode.is_upper) > 1 and not text.ends_with(".") and chars.all(may_be_in_name)
}

// A comma isn't allowed, or "NO, NO." would start a speech.
fn may_be_in_name(c: Char) -> Bool {
  unicode.is_upper(c)
    or unicode.mark_category(c) is not none
    or c.is_space()
    or words.joins_letters(c)
    or c is '0'..='9' | '.' | '-' | '\u{2010}' | '\u{2011}' | '#' | '&' | '/'
}

fn to_content(section: Section) -> Content {
  part = section.part
  (spoken, directions) = split_directions(section.body)
  if not words.has_any(spoken) {
    fail Unreadable { reason: "{part} has a speech with no words." }
  }

  lines = spoken.lines().map(line => unicode.words(line).join(" "))
  text = SpeechText.of(lines.filter(line => not line.is_empty()).join("\n")) else fail Unreadable {
    reason: "{part} has a speech of over 4,000 characters. Split it in two.",
  }

  direction = Direction.of((section.directions + directions).join("; "))
    else fail Unreadable { reason: "{part} has a direction of over 200 characters. Shorten it." }
  Content { part, text, direction }
}

// Returns what's outside square brackets, and what's in each pair.
fn split_directions(body: Str) -> (Text, List<Text>) {
  var spoken = "", directions = List<Text>(), done = 0
  for pair in find_directions(body) {
    spoken.add("{body[done..pair.opening]} ")
    directions.push(unicode.words(body[pair.opening + 1..pair.closing]).join(" "))
    done = pair.closing + 1
  }

  (spoken + body[done..], directions)
}
