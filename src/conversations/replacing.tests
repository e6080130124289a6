// Replacing a word or a name.
import server/scenarios
import ./transcripts {
  Page, added, adds, agreed, apples, disputed, draft, expect_conversation, flagged, is_a_phrase,
  kind, pigs, says_apples, says_kind, teaches, undenied,
}

const not_found = "No statement says that."

fn one_changed(page: Page) -> Text { draft("Replaced in 1 line.", page) }
fn two_changed(page: Page) -> Text { draft("Replaced in 2 lines.", page) }

test "a name is replaced all through the poem" with scenarios {
  page = disputed("Miss Lee steals my apples", "I would miss Miss Lee's soup")
  expect_conversation(
    [
      teaches("denial", pigs),
      ("down Mrs. Patel steals my apples.", added(1, :down, "Mrs. Patel steals my apples")),
      ("up I would miss Mrs. Patel's soup.", added(3, :up, "I would miss Mrs. Patel's soup")),
      ("replace mrs. patel with Miss Lee", two_changed(page)),
    ],
    page,
  )
}

test "only whole words are replaced, and NEW isn't searched again" with scenarios {
  page = agreed(["her old cat catches my old cat's toys"])
  expect_conversation(
    [
      ("both Her cat catches my cat's toys.", added(1, :both, "her cat catches my cat's toys")),
      ("replace CAT with old cat", one_changed(page)),
      ("replace toy with ball", not_found),
    ],
    page,
  )
}

test "replace leaves a contraction whole" with scenarios {
  page = agreed(["I CAN’T trust Ron with Ron's saw"])
  expect_conversation(
    [
      adds(1, :both, "I don't trust Don with Don's saw"),
      ("replace Don with Ron", one_changed(agreed(["I don't trust Ron with Ron's saw"]))),
      ("replace t with x", not_found),
      ("replace don't with CAN’T", one_changed(page)),
      ("replace can with could", not_found),
    ],
    page,
  )
}

test "replace never looks in a phrase, even one of mine" with scenarios {
  page = disputed("she keeps geese", kind, denial: pigs)
  expect_conversation(
    [
      teaches("denial", pigs),
      adds(1, :down, "she keeps pigs"),
      adds(3, :up, kind),
      ("replace pigs with geese", one_changed(page)),
      ("replace fly with swim", not_found),
    ],
    page,
  )
}

test "a replaced statement is tidied, and undo takes back every line" with scenarios {
  before = disputed("Mrs. Patel steals my apples", "Mrs. Patel is kind")
  expect_conversation(
    [
      teaches("denial", pigs),
      adds(1, :down, "Mrs. Patel steals my apples"),
      adds(3, :up, "Mrs. Patel is kind"),
      ("replace Mrs. Patel with She", two_changed(disputed("she steals my apples", "she is kind"))),
      ("replace Patel with Lee", not_found),
      ("undo", draft("Undone.", before)),
    ],
    before,
  )
}

test "a flagged poem is still flagged after a replace" with scenarios {
  page = undenied("she steals my pears", kind)
  expect_conversation(
    [
      says_apples,
      says_kind,
      ("delete 2", flagged(undenied(apples, kind))),
      ("replace apples with pears", one_changed(page)),
    ],
    page,
    exit_code: 1,
  )
}

test "replace is parted at its first with, and ignores curls and the typing of accents"
    with scenarios {
  usage = "Write that as: replace OLD with NEW"
  page = agreed(["she was at the fence with a saw"])
  expect_conversation(
    [
      ("replace cat with dog", not_found),
      adds(1, :both, "she’s at the café"),
      ("replace", usage),
      ("replace café", usage),
      ("replace café with", usage),
      ("replace with shop", usage),
      ("replace café without shop", usage),
      ("replace SHE'S with she was", one_changed(agreed(["she was at the café"]))),
      ("Replace cafe\u{301} WITH fence with a saw", one_changed(page)),
    ],
    page,
  )
}

test "a name that ends with a stop is replaced at a statement's end too" with scenarios {
  before = disputed("Mrs. B. steals my apples", "I would miss Mrs. B")
  changed = disputed("Miss Lee steals my apples", "I would miss Miss Lee")
  expect_conversation(
    [
      teaches("denial", pigs),
      adds(1, :down, "Mrs. B. steals my apples"),
      ("up I would miss Mrs. B.", added(3, :up, "I would miss Mrs. B")),
      ("replace Mrs. B. with Miss Lee", two_changed(changed)),
      ("undo", draft("Undone.", before)),
    ],
    before,
  )
}

test "a statement is searched with one full stop, and no other final mark" with scenarios {
  page = agreed(["she mows at noon"])
  expect_conversation(
    [
      ("both she mows at 6 a.m.", added(1, :both, "she mows at 6 a.m")),
      ("replace 6 a.m. with dawn", one_changed(agreed(["she mows at dawn"]))),
      ("replace awn. with ay", not_found),
      ("replace mows. with digs", not_found),
      ("replace dawn! with noon", not_found),
      ("replace dawn... with noon", not_found),
      ("replace dawn. with noon.", one_changed(page)),
    ],
    page,
  )
}

test "replace can't make a repeat or a phrase, but a statement can become what another was"
    with scenarios {
  page = disputed("her old cat yowls", "her old old cat yowls")
  expect_conversation(
    [
      teaches("denial", pigs),
      adds(1, :down, "her cat yowls"),
      adds(3, :up, "her old cat yowls"),
      ("replace old cat with CAT", "Lines 1 and 3 would say the same thing."),
      ("replace her old cat yowls with {pigs}", "I can't change line 3. {is_a_phrase}"),
      ("replace cat with old cat", two_changed(page)),
    ],
    page,
  )
}
