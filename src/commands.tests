fn parsed(line: Str) -> Command { parse(line, Phrasebook.stock()) }

test "a statement begins with who believes it" {
  expect parsed(each("down she sings", " Down:  She sings. "))
    == :change(:say(Statement { words: "she sings", believers: :down }))
  expect parsed(each("she sings", "down", "show me", "up is she kind?")) fails Objection { .. }
}

test "an edit takes line numbers" {
  expect parsed("insert 2 It is untrue that") == :change(:by_hand(:insert(2, "It is untrue that")))
  expect parsed("move 1  3") == :change(:by_hand(:move(1, 3)))
  expect parsed(
    each("move 1", "move 1 2 3", "move a b", "move 1 99999999999999999999")
  ) fails Objection { message: "Write that as: move N M" }
  expect parsed(each("delete", "delete 1 2", "insert", "insert but")) fails Objection { .. }
}
