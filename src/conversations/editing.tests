// Editing by hand, and the flags that follow.
import server/scenarios
import ./transcripts {
  Page, apples, disputed, expect_conversation, flagged, holds, kind, pigs, says_apples, says_kind,
  shown, teaches,
}

test "with no poem each command says why it can't be obeyed, and quit reads no further"
    with scenarios {
  expect_conversation(
    [
      ("show", "There's no poem yet. Try: down she steals my apples"),
      ("undo", "There's nothing to undo."),
      ("mend", "There's nothing to mend."),
      ("again", "Give me some statements first."),
      ("delete 1", "There are no lines to edit yet."),
      ("move 1", "Write that as: move N M"),
      (
        "she sings",
        "I didn't follow that. Begin a statement with down, up, both or neither, or type help.",
      ),
      ("down", "A statement needs some words, as in: she steals my apples"),
      ("quit", ""),
      ("both she sings", ""),
    ],
    Page {},
  )
}

test "a swap has to stay in the poem, and flags each statement that it turns around"
    with scenarios {
  page = Page {
    ..disputed(kind, apples),
    flags: [
      `! Read downward, line 1 is affirmed, but you asked for it to be denied: "she is kind".`,
      `! Read downward, line 3 is denied, but you asked for it to be affirmed: "she steals my apples".`,
      `! Read upward, line 1 is denied, but you asked for it to be affirmed: "she is kind".`,
      `! Read upward, line 3 is affirmed, but you asked for it to be denied: "she steals my apples".`,
    ],
  }

  expect_conversation(
    [
      teaches("denial", pigs),
      says_apples,
      says_kind,
      ("swap 1 4", "That needs a line number from 1 to 3."),
      ("insert 5 but", "That needs a line number from 1 to 4."),
      ("swap 1 3", flagged(page)),
      ("quit", ""),
    ],
    page,
    exit_code: 1,
  )
}

test "a hedge beside a denial makes a doubt, and a contrast there tangles one reading"
    with scenarios {
  hedged = Page {
    downward: "She steals my apples. / I suspect / pigs will fly before I say / she is kind.",
    upward: "She is kind. / Pigs will fly before I say / I suspect / she steals my apples.",
    complainer: "I'm sure that {apples}. / I doubt that {kind}.",
    admirer: "I'm sure that {kind}. / I doubt that {apples}.",
  }

  tangled = Page {
    downward: "She steals my apples. / But / pigs will fly before I say / she is kind.",
    upward: "She is kind. / Pigs will fly before I say / but / she steals my apples.",
    complainer: "I'm sure that {apples}. / I deny that {kind}.",
    admirer: "I'm sure that {kind}. / I can't get out whether {apples}.",
    flags: ["! Read upward, lines 3 to 1 make no sentence: \"{pigs} / but / {apples}\"."],
  }

  expect_conversation(
    [
      teaches("denial", pigs),
      says_apples,
      says_kind,
      ("insert 2 I suspect", holds(hedged)),
      ("show", shown(hedged)),
      ("reword 2 but", flagged(tangled)),
    ],
    tangled,
    exit_code: 1,
  )
}
