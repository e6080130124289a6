import ./samples { apples, kind, link, shortest }

test "a draft has numbered lines, and a clean copy has none" {
  expect both_poems(shortest(), :numbered).join("\n") == """

    Read downward, by the complainer:
      1  She steals my apples.
      2  It is untrue that
      3  she is kind.

    Read upward, by the admirer:
      3  She is kind.
      2  It is untrue that
      1  she steals my apples.
    """
  expect both_poems(shortest(), :clean)[2] == "  She steals my apples."
}

test "a warning names the statement that has gone the wrong way" {
  expect warnings(Poem.of([kind(), link(:untrue), apples()])) == [
    `! Read downward, line 1 is affirmed, but you asked for it to be denied: "she is kind".`,
    `! Read downward, line 3 is denied, but you asked for it to be affirmed: "she steals my apples".`,
    `! Read upward, line 1 is denied, but you asked for it to be affirmed: "she is kind".`,
    `! Read upward, line 3 is affirmed, but you asked for it to be denied: "she steals my apples".`,
  ]
}

test "a warning names the last line of a reading that dangles" {
  expect warnings(Poem.of([link(:but), apples(), link(:untrue), kind(), link(:suspect)])) == [
    `! Read upward, the poem is left dangling at line 1: "but".`,
    `! Read downward, the poem is left dangling at line 5: "I suspect".`,
  ]
}

test "a warning quotes a tangle in the order that it's read" {
  expect warnings(Poem.of([apples(), link(:but), link(:untrue), kind()])) == [
    `! Read upward, lines 3 to 1 make no sentence: "it is untrue that / but / she steals my apples".`,
  ]
  expect warnings(Poem.of([apples(), link(:untrue), link(:but), kind()]))
    == [`! Read downward, lines 2 to 4 make no sentence: "it is untrue that / but / she is kind".`]
}
