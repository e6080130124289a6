// Adding a statement, and saying it again.
import server/scenarios
import ./transcripts {
  Page, added, adds, agreed, draft, expect_conversation, holds, said_again, shown,
}

test "the reply to a statement shows the words that went in" with scenarios {
  expect_conversation(
    [
      ("Both of her dogs bark", added(1, :both, "of her dogs bark")),
      ("undo", "Undone."),
      ("both Children love her!", added(1, :both, "Children love her")),
      ("both children love her", said_again(1, :both, "children love her")),
    ],
    agreed(["children love her"]),
  )
}

test "a statement is said again with any apostrophe, and the latest typing wins" with scenarios {
  expect_conversation(
    [
      adds(1, :down, "she's loud"),
      ("up she’s loud", said_again(3, :up, "she’s loud")),
      ("both SHE‘S loud", said_again(1, :both, "SHE‘S loud")),
      ("both She’s loud.", said_again(1, :both, "she’s loud")),
    ],
    agreed(["she’s loud"]),
  )
}

test "a statement is said again with curly quotation marks, and undo straightens them"
    with scenarios {
  straight = agreed([`she calls my cat "Mister"`])
  expect_conversation(
    [
      adds(1, :both, `she calls my cat "Mister"`),
      ("up She calls my cat “Mister”.", said_again(3, :up, "she calls my cat “Mister”")),
      ("undo", draft("Undone.", straight)),
    ],
    straight,
  )
}

test "a reword can change a statement's apostrophe, but can't repeat it with another"
    with scenarios {
  curly = agreed(["she’s loud", "we share a hedge"])
  expect_conversation(
    [
      adds(1, :both, "she's loud"),
      adds(3, :both, "we share a hedge"),
      ("delete 2", holds(agreed(["she's loud", "we share a hedge"]))),
      ("reword 2 she’s loud", "Line 1 already says that."),
      ("reword 1 she’s loud", holds(curly)),
    ],
    curly,
  )
}

test "an apostrophe in another place makes another statement" with scenarios {
  (one_cat, two_cats) = ("the cat's bowls are hers", "the cats’ bowls are hers")
  page = agreed([one_cat, two_cats])
  expect_conversation(
    [adds(1, :both, one_cat), adds(3, :both, two_cats), ("delete 2", holds(page))],
    page,
  )
}

test "a statement that neither speaker believes gets a hinge on each side" with scenarios {
  lines = "I will not / pretend / she is a witch. / Pretend? / I will not."
  denial = "I deny that she is a witch."
  page = Page { downward: lines, upward: lines, complainer: denial, admirer: denial }
  expect_conversation(
    [
      ("drop I refuse to", "Dropped (refusal): I refuse to"),
      ("drop I would rather not", "Dropped (refusal): I would rather not"),
      ("drop I see no reason to", "Dropped (refusal): I see no reason to"),
      ("drop make believe", "Dropped (pretense): make believe"),
      ("drop kid myself", "Dropped (pretense): kid myself"),
      ("neither She is a witch.", added(3, :neither, "she is a witch")),
      ("show", shown(page)),
    ],
    page,
  )
}
