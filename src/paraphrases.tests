import ./listener
import ./phrases { Role, Stock }
import ./samples { apples, kind, link, said, shortest }

test "the two speakers disagree" {
  expect paraphrase(shortest(), :downward)
    == ["I'm sure that she steals my apples.", "I deny that she is kind."]
  expect paraphrase(shortest(), :upward)
    == ["I'm sure that she is kind.", "I deny that she steals my apples."]
}

test "what's affirmed comes first, and a tentative speaker is shown as one" {
  poem = Poem.of([apples(), link(:unlikely), kind(), link(:dare_say), said(:both, "it rains")])
  expect paraphrase(poem, :downward) == [
    "I'm sure that she steals my apples.",
    "I suspect that it rains.",
    "I doubt that she is kind.",
  ]
}

test "a broken poem is paraphrased as it stands" {
  expect paraphrase(Poem.of([apples(), kind()]), :downward)
    == ["I'm sure that she steals my apples.", "I'm sure that she is kind."]
  expect paraphrase(Poem.of([link(:will_not), kind()]), :downward)
    == ["I can't get out whether she is kind."]
}

// The run stands at both ends too, so that it opens each reading and may leave it dangling.
fn expect_listener_agrees(run: [Stock]) {
  links = run.map(phrase => link(phrase))
  poem = Poem.of(links + [apples()] + links + [kind()] + links)
  for direction in Direction.all {
    heard = listener.hear(verses.reading(poem, direction).map(verse => verse.text()))
    expect paraphrase(poem, direction) == heard.paraphrase()
  }
}

test "every phrase, and every pair of them, is paraphrased as a listener hears it" {
  for first in Stock.all {
    expect_listener_agrees([first])
    for second in Stock.all { expect_listener_agrees([first, second]) }
  }
}

test "every run of three or four roles is paraphrased as a listener hears it" {
  examples = Role.all.filter_map(role => Stock.all.first_where(phrase => phrase.role == role))
  opening = [each(examples), each(examples)]
  for third in examples {
    expect_listener_agrees(opening + [third])
    for fourth in examples { expect_listener_agrees(opening + [third, fourth]) }
  }
}

test "any run of stock phrases is paraphrased as a listener hears it" (run: List<Stock>) {
  expect_listener_agrees(run)
}
