// These say what makes a code too long to guess, so they don't use the module's own figures.
const characters = "23456789ABCDEFGHJKMNPQRSTUVWXYZ"

// The ten characters of a code.
pub fn characters_of(code: Str) -> List<Char> {
  (first, second) = code.cut('-')
  expect first.char_count() == 5 and second?.char_count() == 5
  code.replace("-", "").char_list()
}

test "a code has ten characters, and each can be any of 31, whatever the others are" {
  codes = List.filled_by(30_000, _ => characters_of(random()))
  for at in 0..10 {
    expect Set.of(codes.map(code => code[at])) == Set.of(characters.char_list())
    for other in 0..at {
      expect Set.of(codes.map(code => (code[at], code[other]))).size == 31 * 31
    }
  }

  expect Set.of(codes).size == codes.size
}
