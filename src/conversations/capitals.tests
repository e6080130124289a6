// Which lines of a hinge get a capital.
import server/scenarios
import ./transcripts {
  Page, added, adds, draft, expect_conversation, flagged, holds, teaches, witch,
}

test "my refusal has a capital when it answers a question" with scenarios {
  expect_conversation(
    [
      teaches("refusal", "you can't make me"),
      teaches("pretense", "fool myself"),
      ("down She is a witch.", added(1, :down, "she is a witch")),
    ],
    witch("Fool myself? / You can't make me.", "You can't make me / fool myself"),
  )
}

test "my refusal has a capital as an answer in the upward reading, and in the numbered draft"
    with scenarios {
  page = Page {
    downward: "Nothing will make me / fool myself / she is kind.",
    upward: "She is kind. / Fool myself? / Nothing will make me.",
    complainer: "I deny that she is kind.",
    admirer: "I'm sure that she is kind.",
  }

  expect_conversation(
    [
      ("teach refusal Nothing will make me", "Learned (refusal): nothing will make me"),
      teaches("pretense", "fool myself"),
      adds(3, :up, "she is kind"),
      ("again", draft("How about this?", page)),
    ],
    page,
  )
}

test "my refusal has no capital in the middle of a sentence" with scenarios {
  page = Page {
    downward: "We share a hedge. / The truth is / you can't make me / fool myself / she is kind.",
    upward: "She is kind. / Fool myself? / You can't make me. / The truth is / we share a hedge.",
    complainer: "I'm sure that we share a hedge. / I deny that she is kind.",
    admirer: "I'm sure that she is kind. / I'm sure that we share a hedge.",
  }

  expect_conversation(
    [
      teaches("refusal", "you can't make me"),
      teaches("pretense", "fool myself"),
      adds(1, :both, "we share a hedge"),
      adds(4, :up, "she is kind"),
      ("insert 2 the truth is", holds(page)),
    ],
    page,
  )
}

test "an answer that a drop or a reword puts in has a capital, even after an apostrophe"
    with scenarios {
  after_drop = witch("Fool myself? / Don't ask me to.", "Don't ask me to / fool myself")
  reworded = witch("Fool myself? / 'Tis not for me to.", "'Tis not for me to / fool myself")
  expect_conversation(
    [
      teaches("refusal", "I won't"),
      teaches("pretense", "fool myself"),
      adds(1, :down, "she is a witch"),
      teaches("refusal", "don't ask me to"),
      ("drop I won't", draft("Dropped (refusal): I won't", after_drop)),
      teaches("refusal", "'tis not for me to"),
      ("reword 3 'tis not for me to", holds(reworded)),
    ],
    reworded,
  )
}

test "in a flagged poem, a refusal is the only line to get a capital after a question"
    with scenarios {
  sound = witch("Fool myself? / You can't make me.", "You can't make me / fool myself")
  unanswered = Page {
    downward: "Fool myself? / she is a witch. / You can't make me...",
    upward: "You can't make me / she is a witch. / Fool myself?",
    flags: [
      `! Read downward, lines 1 to 2 make no sentence: "fool myself / she is a witch".`,
      `! Read upward, the poem is left dangling at line 1: "fool myself".`,
      `! Read downward, the poem is left dangling at line 3: "you can't make me".`,
      `! Read upward, lines 3 to 2 make no sentence: "you can't make me / she is a witch".`,
    ],
  }

  answered = Page {
    ..sound,
    downward: "Besides, / she is a witch. / Fool myself? / You can't make me.",
    upward: "You can't make me / fool myself / she is a witch. / Besides...",
    flags: [`! Read upward, the poem is left dangling at line 1: "besides".`],
  }

  expect_conversation(
    [
      teaches("refusal", "you can't make me"),
      teaches("pretense", "fool myself"),
      adds(1, :down, "she is a witch"),
      ("move 2 1", flagged(unanswered)),
      ("undo", draft("Undone.", sound)),
      ("insert 1 besides", flagged(answered)),
    ],
    answered,
    exit_code: 1,
  )
}
