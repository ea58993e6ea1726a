// Finds the headings in a pasted script. Each begins a line, and has a part's name in capitals,
// perhaps some directions, and then one of the endings in `Form`. Positions are in bytes.
import unicode
import ./brackets { Brackets, Pair, outer_squares }
import ./script { PartName }
import ./words

// The speech's words follow `end`.
pub data Heading { part: PartName, directions: List<Pair> = [], start: Int, end: Int }

// The forms that README.md gives.
type Form =
  | colon             // "NORA: Yes." or "NORA (laughing): Yes."
  | own_line          // "NORA" or "NORA."
  | directed_line     // "NORA (at the door)" or "NORA (at the door)."
  | period            // "NORA. Yes." or "NORA (laughing). Yes."
  | square_direction  // "NORA [aside] Oh!"

// The periods that a name has.
type Periods =
  | only_titles  // "NORA" or "MRS. LINDE"
  | inner        // "PROF. HIGGINS"
  | last         // "J.B."

// A period that isn't a title's may be what ends the heading, as in "NORA. I [sobbing] can't." So
// it's part of the name only in a form that leaves no doubt.
table Form.allows(self, periods: Periods) -> Bool {
  _                   | :only_titles => true
  :colon or :own_line | _            => true
  :directed_line      | :inner       => true
  _                   | _            => false
}

// A heading has to end before the next line that begins like one. So its directions can run over
// several lines, but one that's left open can't swallow the next speech.
pub fn find_all(text: Str) -> List<Heading> {
  brackets = Brackets(text)
  starts = spoken_line_starts(text).filter(at => begins_like_heading(text, at, brackets))
  var found = List<Heading>()
  for at, start in starts {
    limit = starts.get(at + 1) else text.size
    if read(text[..limit], start, brackets) is some(heading) { found.push(heading) }
  }

  found
}

// A line that begins inside square brackets is left out, since that's part of a direction.
fn spoken_line_starts(text: Str) -> List<Int> {
  directions = outer_squares(text)
  var starts = List<Int>(), at = 0
  for line in text.split('\n') {
    next = directions.get(directions.partition_point(pair => pair.closing < at))
    if (next?.opening else at) >= at { starts.push(at) }
    at += line.size + 1
  }

  starts
}

// "NORA (" does, whatever follows. "J.B. (" does only if it turns out to be a heading.
fn begins_like_heading(text: Str, start: Int, brackets: Brackets) -> Bool {
  (printed, rest) = cut_after_name(text[start..])
  has_bracket = rest.starts_with("[") or rest.starts_with("(")
  (has_bracket and to_name(printed) is some(name) and name.periods is not :last)
    or read(text, start, brackets) is not none
}

// The longest name is tried first, or "PROF. HIGGINS: Sit." would be said by PROF.
fn read(text: Str, start: Int, brackets: Brackets) -> Heading? {
  with_longest_name(text, start, brackets) else with_name_up_to_period(text, start)
}

fn with_longest_name(text: Str, start: Int, brackets: Brackets) -> Heading? {
  (printed, rest) = cut_after_name(text[start..])
  name = try to_name(printed)
  Ending { form, directions, end } = try read_ending(text, text.size - rest.size, brackets)
  if form.allows(name.periods) { Heading { part: name.part, directions, start, end } } else { none }
}

// This is the form `period` with no direction, where only the period shows how far the name goes.
fn with_name_up_to_period(text: Str, start: Int) -> Heading? {
  (printed, some(_)) = cut_at_period(text[start..].cut('\n').0) else return none
  Heading { part: try to_part(printed), start, end: start + printed.size + 1 }
}

// ## What follows a name

data Ending { form: Form, directions: List<Pair>, end: Int }

fn read_ending(text: Str, name_end: Int, brackets: Brackets) -> Ending? {
  var directions = List<Pair>(), at = name_end
  while brackets.pair_at(at) is some(pair) and pair.closing < text.size {
    directions.push(pair)
    at = pair.closing + 1
    at += unicode.split_prefix_where(text[at..], c => c.is_space() and c != '\n').0.size
  }

  rest = text[at..].cut('\n').0
  end = if rest.starts_with(":") or rest.starts_with(".") { at + 1 } else { at }
  if rest.starts_with(":") { return Ending { form: :colon, directions, end } }
  if unicode.trim(rest) is "" | "." {
    form = if directions.is_empty() { Form.own_line } else { Form.directed_line }
    return Ending { form, directions, end }
  }

  if rest.starts_with(".") { return Ending { form: :period, directions, end } }

  // Round brackets are spoken in this form, so the brackets are all left to the speech's body.
  if directions.is_empty() or text[name_end] != '[' { return none }
  Ending { form: :square_direction, directions: [], end: name_end }
}

// ## Names

data Name { part: PartName, periods: Periods }

// Cuts at the first bracket, colon or end of line. Spaces are kept only before a colon, where they
// let a name end in several periods, as in "NORA... :".
fn cut_after_name(text: Str) -> (Str, Str) {
  (name, rest) = unicode.split_prefix_where(text, c => c is not '[' | '(' | ':' | '\n')
  (if rest.starts_with(":") { name } else { unicode.trim(name) }, rest)
}

// A name's last period isn't saved, so "J.B.:" and "J.B." both give the part J.B.
fn to_name(printed: Str) -> Name? {
  if unicode.trim(printed).strip_suffix(".") is some(bare) and to_part(bare) is some(part) {
    return Name { part, periods: :last }
  }

  part = try to_part(printed)
  periods = if cut_at_period(part).1 is none { Periods.only_titles } else { Periods.inner }
  Name { part, periods }
}

// Cuts at the first period that can end a name. A title's can't, if more of the name follows it.
fn cut_at_period(line: Str) -> (Str, Str?) {
  var end = line.cut('.').0.size
  while end < line.size and ends_with_title(line[..end + 1]) {
    next = line[end + 1..].cut('.').0
    longer = line[..end + 1 + next.size]
    if not next.char_list().any(unicode.is_upper) or to_part(longer) is none { break }
    end = longer.size
  }

  (line[..end], line[end..].strip_prefix("."))
}

fn ends_with_title(text: Str) -> Bool {
  before_period = text.strip_suffix(".") else return false
  unicode.split_suffix_where(before_period, words.is_letter).1 is "MR" | "MRS" | "MS" | "DR" | "ST"
}

// Invisible marks are left out, or they'd make a second part that looks like the first.
fn to_part(printed: Str) -> PartName? {
  visible = unicode.split_where(printed, unicode.is_default_ignorable).join("")
  if visible.ends_with(".") { return none }
  name = capitalize_macs(visible)
  if is_name(name) { PartName.of(unicode.trim(name)) } else { none }
}

// "McMURPHY" becomes "MCMURPHY", and "McDonald" becomes "MCDonald", which still isn't a name.
fn capitalize_macs(name: Str) -> Text {
  if not name.contains("Mc") and not name.contains("Mac") { return name }
  var capitalized = "", done = 0
  for word in words.find_all(name) {
    spelled = word.within(name)
    rest = spelled.strip_prefix("Mc") else spelled.strip_prefix("Mac") else continue
    if rest.char_list().first() is some(next) and unicode.is_upper(next) {
      prefix_end = word.end - rest.size
      capitalized.add(name[done..word.start] + name[word.start..prefix_end].upper_ascii())
      done = prefix_end
    }
  }

  capitalized + name[done..]
}

// One capital isn't enough, or a line that begins "O." or "I:" would start a speech.
fn is_name(text: Str) -> Bool {
  chars = text.char_list()
  chars.count(unicode.is_upper) > 1 and chars.all(may_be_in_name)
}

// A comma isn't allowed, or "NO, NO." would start a speech.
fn may_be_in_name(c: Char) -> Bool {
  unicode.is_upper(c)
    or unicode.mark_category(c) is not none
    or c.is_space()
    or words.is_apostrophe(c)
    or c is '0'..='9' | '.' | '-' | '\u{2010}' | '\u{2011}' | '#' | '&' | '/'
}
