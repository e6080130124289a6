import ./samples { shortest }

test "a poem keeps its lines" (lines: List<Line>) { expect Poem.of(lines).lines() == lines }

test "a denial attaches to a different neighbor in each direction" {
  poem = shortest()
  expect poem.statement_after(1, :downward)?.words == "she is kind"
  expect poem.statement_after(1, :upward)?.words == "she steals my apples"
  expect poem.stance(1, each(Direction.all)) == Stance { affirms: false }
}

test "nothing is read after the last gap of a reading" {
  expect shortest().statement_after(2, :downward) is none
  expect shortest().statement_after(0, :upward) is none
}
