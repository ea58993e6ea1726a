// Moving a scene or a speech. The page does the same, to show a move before it's been saved.

// Puts the row that has this id just before the one that has `next_id`, or else last. Returns none
// if either is missing.
pub fn moved<T: Copy>(rows: [T], id_of: fn(T) -> Text, id: Str, next_id: Text?) -> List<T>? {
  // A move never loses a row, or repeats one.
  claim if result is some(reordered) { is_permutation(reordered, rows) }

  var others: List<T> = rows
  row = others.remove(try rows.find_where(it => id_of(it) == id))
  at = if next_id is some(next) {
    try others.find_where(it => id_of(it) == next)
  } else {
    others.size
  }

  others.insert(at, row)
  others
}

// Each move is a row's id and the next row's. One that no longer fits is left out.
pub fn after_moves<T: Copy>(rows: [T], id_of: fn(T) -> Text, moves: [(Text, Text?)]) -> List<T> {
  var result: List<T> = rows
  for (id, next_id) in moves {
    if moved(result, id_of, id, next_id) is some(reordered) { result = reordered }
  }

  result
}

test "a row moves up, down or to the end, unless it or its neighbor has gone" {
  expect moved([1, 2, 3], n => "{n}", "3", "1") == some([3, 1, 2])
  expect moved([1, 2, 3], n => "{n}", "1", "3") == some([2, 1, 3])
  expect moved([1, 2, 3], n => "{n}", "1", none) == some([2, 3, 1])
  expect moved([1, 2, 3], n => "{n}", each("1", "4"), "4") is none
}
