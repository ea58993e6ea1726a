// The code that lets someone into a company. It's short enough to copy from a blackboard, and at
// nearly 50 bits, too long to guess.

// This leaves out the letters and digits that look like each other.
const alphabet = "ABCDEFGHJKMNPQRSTUVWXYZ23456789"

pub fn random() -> Text {
  var code = ""
  for _ in 0..10 { code.push(alphabet[Random.below(alphabet.size)]) }
  tidy(code)
}

// Puts what someone typed in the form that's saved and shown, as in "ABCDE-23456".
pub fn tidy(typed: Str) -> Text {
  bare = typed.trim().upper_ascii().replace("-", "").replace(" ", "")
  first = bare.first_bytes(5)
  "{first}-{bare[first.size..]}"
}

expect tidy(each(" abcde 23456 ", "ABCDE23456", "ABCDE-23456")) == "ABCDE-23456"
