// The guesses about a statement's words: whether it's plain, how it ends, and how it begins.
import server/scenarios
import ./transcripts {
  Page, Turn, added, adds, agreed, disputed, draft, expect_conversation, holds, leans_back, pigs,
  said_again, several_sentences, teaches,
}

const dangles = "That ends on a connective, so a reading could be left dangling."

test "a statement that's left hanging on so or yet is refused" with scenarios {
  expect_conversation(
    [
      ("both she sings, and so", dangles),
      ("down she sings, yet", dangles),
      ("up she sings—so", dangles),
      ("neither She sings AND YET...", dangles),
      adds(1, :both, "she sings"),
      ("reword 1 she sings - yet", dangles),
    ],
    agreed(["she sings"]),
  )
}

test "a statement can end on a so or a yet that joins nothing" with scenarios {
  expect_conversation(
    [
      adds(1, :both, "I told her so"),
      ("undo", "Undone."),
      adds(1, :both, "she has ten cats or so"),
      ("undo", "Undone."),
      adds(1, :both, "she hasn't thanked me yet"),
      ("undo", "Undone."),
      adds(1, :both, "she is a so-and-so"),
    ],
    agreed(["she is a so-and-so"]),
  )
}

test "an ellipsis can end a sentence with no space after it" with scenarios {
  page = agreed(["Dr. He's dog barks"])
  expect_conversation(
    [
      ("down she sings...Ann weeps", several_sentences),
      ("down she sings…Children weep", several_sentences),
      ("up she sings ...I weep", several_sentences),
      ("up she got an A...She wept", several_sentences),
      ("teach denial never...Pigs will fly before I say", several_sentences),
      ("both She is...unusual", added(1, :both, "she is...unusual")),
      ("reword 1 she sings …She weeps", several_sentences),
      ("replace unusual with Ann", "I can't change line 1. {several_sentences}"),
      ("reword 1 Dr. He's dog barks", holds(page)),
    ],
    page,
  )
}

test "a statement with two faults is refused for the one that's looked for first" with scenarios {
  expect_conversation(
    [
      ("both is she \u{1b} kind?", "That has a character that I can't print."),
      ("both She sings. Is she kind?", "I can't deny a question. Please make it a statement."),
      ("both But she sings. She digs", several_sentences),
      ("both But she sings and", leans_back),
      ("both Besides, she sings and", dangles),
    ],
    Page {},
  )
}

test "a fourth stop can end a sentence, and a quoted stop needs no other" with scenarios {
  shouted = Page {
    downward: `She shouts "Stop!"`,
    upward: `She shouts "Stop!"`,
    complainer: `I'm sure that she shouts "Stop!"`,
    admirer: `I'm sure that she shouts "Stop!"`,
  }

  expect_conversation(
    [
      ("both she is.... unusual", several_sentences),
      ("both she mows at 6 a.m.... Ann weeps", several_sentences),
      adds(1, :both, "she is....unusual"),
      ("undo", "Undone."),
      (`both She shouts "Stop!"`, added(1, :both, `she shouts "Stop!"`)),
    ],
    shouted,
  )
}

test "a grade keeps its minus, so it's another statement" with scenarios {
  expect_conversation(
    [
      teaches("denial", pigs),
      adds(1, :down, "her pie gets an A"),
      adds(3, :up, "her pie gets an A-"),
      ("up her pie gets an a-!", said_again(3, :up, "her pie gets an a-")),
    ],
    disputed("her pie gets an A", "her pie gets an a-"),
  )
}

test "a final hyphen is dropped unless it's the minus of a grade" with scenarios {
  page = agreed(["she gets a B-"])
  expect_conversation(
    [
      ("both she gets a C--", added(1, :both, "she gets a C")),
      ("reword 1 she gets a D -", holds(agreed(["she gets a D"]))),
      ("reword 1 she sings-", holds(agreed(["she sings"]))),
      ("reword 1 she can't-", holds(agreed(["she can't"]))),
      ("reword 1 she gets a C-.", holds(agreed(["she gets a C-"]))),
      ("replace C-. with B-", draft("Replaced in 1 line.", page)),
    ],
    page,
  )
}

test "a name that only begins like a common word keeps its capital" with scenarios {
  expect_conversation(
    [
      teaches("denial", pigs),
      adds(1, :down, "she is loud"),
      adds(3, :up, "A&E knows her as a hero"),
    ],
    disputed("she is loud", "A&E knows her as a hero"),
  )
}

// The praise follows a denial in the downward reading, so it's printed there as it's stored.
fn rewords_praise(typed: Str, stored: Str) -> Turn {
  ("reword 3 {typed}", holds(disputed("she is loud", stored)))
}

test "what follows a first word's opening letters decides whether it stays as typed"
    with scenarios {
  expect_conversation(
    [
      teaches("denial", pigs),
      adds(1, :down, "she is loud"),
      adds(3, :up, "she is kind"),
      rewords_praise("A/C is her gift", "A/C is her gift"),
      rewords_praise("A+ is her grade", "A+ is her grade"),
      rewords_praise("A1 Plumbing loves her", "A1 Plumbing loves her"),
      rewords_praise("An-Mei loves her", "An-Mei loves her"),
      rewords_praise("No-one is kinder", "No-one is kinder"),
      rewords_praise("i9 chips are her gift", "i9 chips are her gift"),
      rewords_praise("She's kind", "she's kind"),
      rewords_praise("She, alas, is kind", "she, alas, is kind"),
      rewords_praise("She--alas--is kind", "she--alas--is kind"),
      rewords_praise("i'm fond of her", "I'm fond of her"),
    ],
    disputed("she is loud", "I'm fond of her"),
  )
}
