// Teaching and dropping phrases, as the writer sees it.
import ./phrases { Stock, Role }
import ./samples { stock }
import ./sessions { Session }

fn after(lines: [Str]) -> Session {
  var session = Session()
  for line in lines { _ = session.answer(line) }
  session
}

fn Session.words(self) -> List<Text> { @poem.lines().map(line => line.words()) }

test "a dropped phrase is unknown until that's undone" {
  phrase = each(Stock.all)
  var session = after(["both she sings", "insert 1 {phrase.words}"])
  before = session
  expect session.answer("drop {phrase.words.upper_ascii()}?").lines[0]
    == "Dropped ({phrase.role.name}): {phrase.words}"
  expect not session.words().has(phrase.words)
  expect not session.answer("phrases").lines.has("  {phrase.words}")
  expect session.answer("{each("insert", "reword")} 1 {phrase.words}").lines[0]
    .starts_with("I don't know what that would do")
  expect session.answer("drop {phrase.words}").lines == ["I don't have that phrase."]

  _ = session.answer("undo")
  expect session == before
}

test "a drop changes each line that had the phrase, and no other, even in a flagged poem" {
  var session = after(["both she sings", "insert 1 but", "insert 1 yet", "insert 4 but"])
  _ = session.answer("drop all the same")
  reply = session.answer("drop but")
  expect session.words() == ["yet", "yet", "she sings", "yet"]
  expect reply.lines.has("  4  Yet...") and reply.warnings.size == 3
}

test "a drop that changes no line prints no poem" {
  var session = after(["both she sings"])
  expect session.answer("drop Besides,").lines == ["Dropped (connective): besides"]
  expect session.answer(each("drop", "drop she sings")).lines == ["I don't have that phrase."]
}

test "the last phrase of a kind is kept" {
  role = each(Role.all)
  var session = Session(), replies = List<Text>()
  for phrase in stock().with_role(role) { replies = session.answer("drop {phrase.words()}").lines }
  expect replies == ["That's my last {role.name}. Teach me another first."]
  expect session.book.with_role(role).size == 1
}

test "the partner doesn't write what's dropped" {
  var session = after(["drop pretend", "drop kid myself", "down a", "down b", "down c", "again"])
  expect session.words().count(words => words == "make believe") == 3
}

test "the same statements are refused after a drop" {
  var session = after(["drop besides", "drop the truth is", "drop it is untrue that"])
  words = each("Besides, she hums", "the truth is", "I say it is untrue that")
  var fresh = Session()
  expect session.answer("both {words}") == fresh.answer("both {words}")
  expect session.poem.statements == []
}
