import ./samples { apples, kind, link, said, shortest }

test "the two speakers disagree" {
  expect paraphrase(shortest(), :downward)
    == ["I'm sure that she steals my apples.", "I deny that she is kind."]
  expect paraphrase(shortest(), :upward)
    == ["I'm sure that she is kind.", "I deny that she steals my apples."]
}

test "what's affirmed comes first, and a tentative speaker is shown as one" {
  poem = Poem.of([apples(), link(:unlikely), kind(), link(:dare_say), said(:both, "it rains")])
  expect paraphrase(poem, :downward) == [
    "I'm sure that she steals my apples.",
    "I suspect that it rains.",
    "I doubt that she is kind.",
  ]
}

test "a broken poem is paraphrased as it stands" {
  expect paraphrase(Poem.of([apples(), kind()]), :downward)
    == ["I'm sure that she steals my apples.", "I'm sure that she is kind."]
  expect paraphrase(Poem.of([link(:will_not), kind()]), :downward)
    == ["I can't get out whether she is kind."]
}
