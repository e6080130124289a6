import unicode

test "a phrase is found as it's printed" (phrase: Stock) {
  expect Phrasebook.stock().find("{unicode.upper(phrase.words)}{phrase.mark}")
    == Phrase.stock(phrase)
}

test "every role has a choice of phrases" {
  expect Phrasebook.stock().with_role(each(Role.all)).size >= 3
}
