// Teaching and dropping phrases, as the writer sees it.
import ./phrases { Stock, Role }
import ./samples { stock }
import ./sessions { Session }
import ./typing { line_words, session_after }

test "a dropped phrase is unknown until that's undone" {
  phrase = each(Stock.all)
  var session = session_after(["both she sings", "insert 1 {phrase.words}"])
  before = session
  expect session.answer("drop {phrase.words.upper_ascii()}?").lines[0]
    == "Dropped ({phrase.role.name}): {phrase.words}"
  expect not line_words(session).has(phrase.words)
  expect not session.answer("phrases").lines.has("  {phrase.words}")
  expect session.answer("{each("insert", "reword")} 1 {phrase.words}").lines[0]
    .starts_with("I don't know what that would do")
  expect session.answer("drop {phrase.words}").lines == ["I don't have that phrase."]

  _ = session.answer("undo")
  expect session == before
}

test "a drop changes each line that had the phrase, and no other, even in a flagged poem" {
  var session = session_after(["both she sings", "insert 1 but", "insert 1 yet", "insert 4 but"])
  _ = session.answer("drop all the same")
  reply = session.answer("drop but")
  expect line_words(session) == ["yet", "yet", "she sings", "yet"]
  expect reply.lines.has("  4  Yet...") and reply.warnings.size == 3
}

test "a drop that changes no line prints no poem" {
  var session = session_after(["both she sings"])
  expect session.answer("drop Besides,").lines == ["Dropped (connective): besides"]
  expect session.answer(each("drop", "drop she sings")).lines == ["I don't have that phrase."]
}

test "the last phrase of a kind is kept" {
  role = each(Role.all)
  var session = Session(), replies = List<Text>()
  for phrase in stock().with_role(role) { replies = session.answer("drop {phrase.words()}").lines }
  expect replies == ["That's my last {role.name}. Teach me another first."]
  expect session.book.with_role(role).size == 1
}

test "the partner doesn't write what's dropped" {
  var session =
    session_after(["drop pretend", "drop kid myself", "down a", "down b", "down c", "again"])
  expect line_words(session).count(words => words == "make believe") == 3
}

test "dropping a stock phrase doesn't change which statements are plain" {
  var session = session_after(["drop besides", "drop the truth is", "drop it is untrue that"])
  words = each("Besides, she hums", "the truth is", "I say it is untrue that")
  var fresh = Session()
  expect session.answer("both {words}") == fresh.answer("both {words}")
  expect session.poem.statements == []
}

fn reply_to(line: Str, earlier: [Str] = []) -> Text {
  var session = session_after(earlier)
  session.answer(line).lines.join("\n")
}

test "every kind can be taught, in any capitals, and help names it" {
  kind = each(Role.all).name
  expect reply_to("teach {kind.upper_ascii()} my word") == "Learned ({kind}): my word"
  expect reply_to("help").lines().any(line => line.starts_with("KIND") and line.contains(kind))
}

test "a phrase is tidied, and only a last comma or colon is its mark" {
  (typed, learned) = each(
    ("The  fact\u{ad} is...", "the fact is"),
    ("i swear ?!", "I swear"),
    ("Pigs may fly", "Pigs may fly"),
    ("mind you , \u{200b}", "mind you,"),
    ("guess what?:", "guess what:"),
    ("mind you,.", "mind you"),
    ("mind you,?", "mind you"),
    ("mind you;", "mind you"),
    ("or else, because", "or else, because"),
    ("(who knows?)", "(who knows?)"),
    ("e\u{301}coute", "écoute"),
  )
  expect reply_to("teach hedge {typed}") == "Learned (hedge): {learned}"
}

test "a lesson gets the first reason that it's refused for" {
  poem = ["both she sings", "both she digs, I fear", "both she digs I fear", "teach hedge no no"]
  expect reply_to(each("teach insult \u{1b}", "teach hedge", "teach hedge ?", "teach hedge *. *"))
    == "Write that as: teach KIND PHRASE"
  expect reply_to("teach hedge No. \u{1b} No") == "That has a character that I can't print."
  expect reply_to("teach doubt No. No", poem).starts_with("One sentence at a time")
  expect reply_to("teach doubt No, no!", poem) == "I have that one already (hedge)."
  expect reply_to("teach doubt She digs—I fear", poem) == "Line 3 already says that."
}

test "a phrase is found however it's typed" {
  (taught, typed) = (each("'", "‘", "’"), each("'", "‘", "’"))
  lesson = "teach doubt c\u{327}a m{taught}e\u{301}ton\u{ad}ne"
  phrase = each("“ÇA M{typed}ÉTONNE!”", "c\u{327}a m{typed}e\u{301}ton\u{ad}ne")
  expect reply_to("insert 1 {phrase}", [lesson]).contains("1  Ça m{taught}étonne...")
  expect reply_to("reword 1 {phrase}", [lesson, "insert 1 and"]).contains("1  Ça m{taught}étonne")
  expect reply_to("teach hedge {phrase}", [lesson]) == "I have that one already (doubt)."
  expect reply_to("drop {phrase}", [lesson]) == "Dropped (doubt): ça m{taught}étonne"
}

test "an apostrophe inside a word makes another phrase" {
  expect reply_to("teach hedge well", ["teach refusal we'll"]) == "Learned (hedge): well"
}

test "a dropped phrase can be taught as another kind" {
  var session =
    session_after(["drop yet", "teach denial yet", "up she sings", "reword 1 yet", "delete 2"])
  expect session.answer("show").lines.has("  I deny that she sings.")
}

test "a phrase of mine can't be a statement, even if that has another fault" {
  phrase = each("I can't deny", "and mind you", "the truth is", "well now")
  var session = session_after(["both she sings", "drop the truth is", "teach assurance {phrase}"])
  before = session
  typed = each(phrase, "“{phrase.upper_ascii()}!”", "{phrase}?", phrase.replace("'", "‘"))
  expect session.answer(
    "{each("down", "reword 1")} {typed.replace(" ", each(" ", ". ", " \u{ad}"))}"
  ).lines == ["That's one of your phrases, so it can't be a statement."]
  expect session == before
}

test "a statement can have a phrase of mine in it, or be one that I've dropped" {
  var session =
    session_after(["teach connective mind you,", "teach denial I deny that", "teach hedge I fear"])
  _ = session.answer(each("drop I fear", "undo"))
  words = each("mind you, she sings", "she sings, and mind you", "I say I deny that", "I fear")
  expect session.answer("both {words}").lines[0].starts_with("Added")
}

test "a phrase of mine is kept when the gap that had it is rewritten" {
  lesson = "teach {each("denial", "doubt")} pigs will fly before I say"
  var session = session_after([lesson, "down a", "up b", "insert 2 but"])
  _ = session.answer(each("mend", "again", "down a", "up b", "both c", "neither c"))
  expect line_words(session).has("pigs will fly before I say")
}

test "the partner adds no contrast of mine, and leaves the lines that work" {
  var session =
    session_after(["down a", "up b", "teach denial no way", "teach contrast then again"])
  before = line_words(session)
  for line in ["both c", "both d", "insert 1 and", "mend"] { _ = session.answer(line) }
  expect line_words(session)[..3] == before
  expect not line_words(session).has("then again")
}

test "a dropped phrase gives way to unused ones of mine, but only of its own kind" {
  var session =
    session_after(["teach contrast still", "teach contrast even so", "teach connective also"])
  for line in ["insert 1 but", "insert 1 but", "insert 1 but", "drop but"] {
    _ = session.answer(line)
  }

  expect line_words(session)[..2].sorted() == ["even so", "still"]
  expect line_words(session)[2] is "yet" | "all the same"
}

test "a sentence that opens with a mark and then a space gets no capital" {
  words = each("... you can't make me", "« non »")
  expect session_after(["both {words}"]).answer("quit").lines[2] == "  {words}."
  expect session_after(["teach refusal {words}", "down she sings"]).answer("quit").lines[4]
    == "  {words}."
}

test "a first word i is tidied to I, and stays so in the middle of a sentence" {
  var session =
    session_after(["teach hedge i swear", "both i weep", "insert 1 i swear", "insert 1 and"])
  expect session.answer("quit").lines[2..5] == ["  And", "  I swear", "  I weep."]
}
