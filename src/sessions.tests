import ./phrases { Stock }
import ./samples
import ./typing { session_after }

test "saying a statement again changes who believes it" {
  var session = session_after(["down she sings"])
  expect session.answer("both She SINGS!").lines
    == ["We had that one. It's now at line 1 (affirmed downward, affirmed upward): she SINGS"]
  expect session.poem.lines() == [samples.said(:both, "she SINGS")]
}

test "a statement isn't repeated if its accents are typed another way" {
  var session = session_after(["both she digs", "down Éloïse sings"])
  expect session.answer("both E\u{301}loi\u{308}se sings").lines[0].starts_with("We had that one.")
  expect session.poem.statements.size == 2
  expect session.answer("reword 1 E\u{301}loi\u{308}se sings").lines
    == ["Line 3 already says that."]
}

test "a character that can't be seen doesn't make a new statement" {
  var session = session_after(["down she sings"])
  expect session.answer("up she\u{200b} sings").lines[0].starts_with("We had that one.")
  _ = session.answer(each("up \u{200b}", "up she digs and\u{ad}"))
  expect session.poem.statements.size == 1
}

test "a line that can't be obeyed gets a reason, and changes nothing" {
  var session = session_after(["down she sings"])
  before = session.poem
  expect session.answer("up she sings and").lines
    == ["That ends on a connective, so a reading could be left dangling."]
  expect session.answer([0xff]).lines == ["I can only read UTF-8."]
  expect session.poem == before
}

test "an empty poem isn't shown" {
  var session = Session()
  expect session.answer("show").lines == ["There's no poem yet. Try: down she steals my apples"]
}

fn with_shortest() -> Session {
  session_after(["down she steals my apples", "up she is kind"])
}

test "a flag stays until the poem is right again" {
  var session = with_shortest()
  dangling = `! Read downward, the poem is left dangling at line 4: "but".`
  reply = session.answer("insert 4 but")
  expect reply.lines[0]
    == "Done, but see the flags below. You can edit on, undo, or have me mend it."
  expect reply.lines.has("  4  But...")
  expect reply.warnings == [dangling]
  expect session.answer(each("show", "quit")).warnings == [dangling]

  fixed = session.answer("delete 4")
  expect fixed.lines[0] == "Both readings hold." and fixed.warnings == []
}

test "the phrasebook lists every phrase" {
  var session = Session()
  expect session.answer("phrases").lines.has("  {each(Stock.all).words}")
}

test "help prints every command" {
  var session = Session()
  verb = each(
    "down",
    "up",
    "both",
    "neither",
    "insert",
    "delete",
    "move",
    "swap",
    "reword",
    "replace",
    "show",
    "teach",
    "drop",
    "mend",
    "again",
    "undo",
    "phrases",
    "help",
    "quit",
  )
  expect session.answer("help").lines.any(line => line.starts_with("  {verb} "))
}

test "mend repairs what's flagged, and keeps the writer's other edits" {
  var session = with_shortest()
  for line in ["reword 2 I hardly think", "insert 1 and"] { _ = session.answer(line) }
  expect session.answer("mend").warnings == []
  expect session.poem.lines() == [samples.apples(), samples.link(:hardly_think), samples.kind()]
  expect session.answer("mend").lines == ["There's nothing to mend."]
}

test "again finds other ways to write the poem" {
  var session = session_after(["down a", "down b", "up c", "up d"]), drafts = Set<List<Text>>()
  for _ in 0..5 { drafts.add(session.answer("again").lines) }
  expect drafts.size == 5
}

test "again with no statements is refused, so undo still takes back the change before it" {
  var session = session_after(["both she sings", "insert 1 and", "delete 2"])
  expect session.answer("again").lines == ["Give me some statements first."]
  expect session.poem.lines() == [samples.link(:plain_and)]
  _ = session.answer("undo")
  expect session.poem.statements.size == 1
}

test "undo goes back through every change, and skips what was refused" {
  var session = Session(), history = List<Poem>()
  for line in ["down a", "up b", "neither c", "again", "swap 1 2", "mend", "both a", "delete 1"] {
    history.push(session.poem)
    _ = session.answer(line)
    _ = session.answer("delete 99")
  }

  for earlier in reverse history {
    expect session.answer("undo").lines[0] == "Undone."
    expect session.poem == earlier
  }

  expect session.answer("undo").lines == ["There's nothing to undo."]
}

test "no line stops the conversation but quit" (typed: List<u8>, words: Text) {
  var session = with_shortest()
  _ = session.answer(typed)
  expect not session.answer("{each("down", "insert 1", "reword 1", "reword 2")} {words}").is_last
  expect session.answer("quit").is_last
}
