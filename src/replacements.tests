// Replacing words, as the writer sees it.
import ./sessions { Session }
import ./typing { session_after, statement_words }
import ./tidying

fn words_after(statement: Str, command: Str) -> Text {
  var session = session_after(["both {statement}"])
  expect session.answer(command).lines[0] == "Replaced in 1 line."
  statement_words(session)[0]
}

fn Session.expect_refused(edit self, command: Str, reason: Str) {
  before = self
  expect @answer(command).lines == [reason]
  expect self == before
}

test "OLD and NEW are parted at the first with that stands by itself" {
  expect words_after("she sings", "REPLACE: sings \t With\u{a0}toys with me") == "she toys with me"
  expect words_after("she is put up with, alas", "replace with, alas with with")
    == "she is put up with"

  var session = session_after(["both she sings with me"])
  operands = each("with with to", "sings with, x", "\u{200b} with x", "sings with \u{200b}")
  session.expect_refused("replace {operands}", "Write that as: replace OLD with NEW")
}

test "OLD is found however it's spaced or pasted, but its punctuation counts" {
  expect words_after("her old cat purrs", "replace old   c\u{ad}at with dog") == "her dog purrs"
  expect words_after("she & I row", "replace & with and") == "she and I row"

  var session = session_after(["both she steals apples."])
  sought = each("apples!", "steals.", "\u{1b}")
  session.expect_refused("replace {sought} with x", "No statement says that.")
}

test "a statement is searched with a full stop even where none is printed" {
  expect words_after(`she shouts "Stop!"`, `replace "Stop!". with loudly`) == "she shouts loudly"
}

test "NEW goes in as it was typed, and then the whole statement is tidied" {
  expect words_after("Pat likes Pat", "replace pat with The Cat") == "the Cat likes The Cat"
  expect words_after("she likes Pat", "replace she with i") == "I likes Pat"
  expect words_after("she likes Pat", "replace pat with Zoe\u{308}!") == "she likes Zoë"
}

test "a line that comes out as it was is still counted" {
  expect words_after("she sings", "replace she with She") == "she sings"
}

test "one statement that wouldn't be plain stops them all from changing" {
  var session = session_after(["both her cat purrs", "both cat hair is on my cat"])
  (substitute, reason) =
    each(("cat and", tidying.NotPlain.dangles), ("but", :leans_back), ("Besides, dog", :leans_back))
  session.expect_refused("replace cat with {substitute}", "I can't change line 3. {reason.message}")
}

test "the first line that can't be changed is the one that's named" {
  var session = session_after(["both she digs", "both her cat purrs", "both I hate her cat"])
  (substitute, reason) =
    each(("dog. It", tidying.NotPlain.several_sentences), ("\u{1b}[2J", :unprintable))
  session.expect_refused("replace cat with {substitute}", "I can't change line 3. {reason.message}")
}

test "a statement can't become a question, or lose all its words" {
  var session = session_after(["both she sings"])
  (substitute, reason) = each(("who?", tidying.NotPlain.question), ("...", :no_words))
  session.expect_refused(
    "replace she sings with {substitute}",
    "I can't change line 1. {reason.message}",
  )
}

test "a statement can't become a phrase" {
  var session =
    session_after(["teach denial pigs fly", "teach connective and mind you", "both geese fly"])
  session.expect_refused(
    each("replace geese with Pigs", "replace geese fly with and mind you"),
    "I can't change line 1. That's one of your phrases, so it can't be a statement.",
  )
  expect session.answer("replace geese fly with I suspect").lines
    == ["I can't change line 1. {tidying.NotPlain.dangles.message}"]
}

test "a statement can't become the same as another, whether or not that one changes too" {
  var session = session_after(["both her cat's dog", "both her cat's cat", "both her dog’s cat"])
  session.expect_refused("replace dog with CAT", "Lines 1 and 3 would say the same thing.")
  session.expect_refused("replace dog's with Cat’s", "Lines 3 and 5 would say the same thing.")
  session.expect_refused("replace cat with dog", "Lines 1 and 3 would say the same thing.")
}

test "a statement can become what another was, if that one changes too" {
  var session = session_after(["both her cat purrs", "both her old cat purrs"])
  expect session.answer("replace cat with old cat").lines[0] == "Replaced in 2 lines."
  expect statement_words(session) == ["her old cat purrs", "her old old cat purrs"]
}

test "replacing any words that are copied from a printed line is the same as retyping it" {
  ending = each("Mrs. B.", "6 a.m.", "Elm St.", "No. 9", "my apples!", "(the U.S.)", "“Rex”…")
  var before = session_after(["both she likes {ending}"])
  printed = before.answer("quit").lines[2].words().list()
  for start in 0..printed.size {
    for end in start + 1..=printed.size {
      var replaced = copy before, retyped = copy before
      reply = replaced.answer("replace {printed[start..end].join(" ")} with Zed")
      _ = retyped.answer("reword 1 {printed[..start].join(" ")} Zed {printed[end..].join(" ")}")
      expect reply.lines[0] != "No statement says that."
      expect replaced.poem == retyped.poem
    }
  }
}
