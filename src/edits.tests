import ./samples { apples, kind, link, said, shortest, stock }

fn edited(by_hand: Edit) -> List<Line> { apply(shortest().lines(), by_hand, stock()) }

test "each edit does what it says" {
  expect edited(:insert(1, "but")) == [link(:but), apples(), link(:untrue), kind()]
  expect edited(:insert(4, "but")) == [apples(), link(:untrue), kind(), link(:but)]
  expect edited(:delete(2)) == [apples(), kind()]
  expect edited(:move(1, 3)) == [link(:untrue), kind(), apples()]
  expect edited(:move(3, 1)) == [kind(), apples(), link(:untrue)]
  expect edited(:swap(1, 3)) == [kind(), link(:untrue), apples()]
  expect edited(:reword(2, "I doubt that")) == [apples(), link(:doubt), kind()]
  expect edited(:reword(3, "She bakes.")) == [apples(), link(:untrue), said(:up, "she bakes")]
}

test "a line outside the poem is refused" {
  number = each(0, 4, -1, Int.min_value(), Int.max_value())
  by_hand = each(Edit.delete(number), :move(number, 1), :move(1, number), :swap(1, number))
  expect edited(by_hand) fails Objection { message: "That needs a line number from 1 to 3." }
  expect edited(:insert(5, "but")) fails Objection { .. }
  expect apply([], :delete(1), stock()) fails Objection {
    message: "There are no lines to edit yet.",
  }
}

test "rewording can't repeat a statement, or slip in words that the partner can't read" {
  expect edited(:reword(1, "She is KIND")) fails Objection { message: "Line 3 already says that." }
  expect edited(:reword(3, "she is KIND"))[2] == said(:up, "she is KIND")
  expect edited(:reword(3, "she is kind and")) fails Objection { .. }
  expect edited(:reword(2, "hogwash")) fails Objection { .. }
}

test "only a phrase can be inserted, and that's checked before its line number" {
  expect edited(:insert(each(1, 99), each("", "hogwash"))) fails Objection {
    message: "I don't know what that would do to its neighbors. Type phrases for the ones I know.",
  }
}
