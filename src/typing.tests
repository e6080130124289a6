// Short ways to type some lines in a test, and to see what they did.
import ./sessions { Session }

pub fn session_after(lines: [Str]) -> Session {
  var session = Session()
  for line in lines { _ = session.answer(line) }
  session
}

// The words of every line from the top, whether it's a statement or a phrase.
pub fn line_words(session: Session) -> List<Text> { session.poem.lines().map(line => line.words()) }

// The words of just the statements, from the top.
pub fn statement_words(session: Session) -> List<Text> {
  session.poem.statements.map(statement => statement.words)
}

// Offers the words both as a new line and as a rewording, which have to get the same verdict.
pub fn is_taken(words: Str) -> Bool {
  var session = session_after(["down she digs"])
  before = session.poem

  var reworded = copy session
  _ = session.answer("up {words}")
  _ = reworded.answer("reword 1 {words}")
  expect (session.poem == before) == (reworded.poem == before)
  session.poem != before
}

pub fn is_learned(words: Str) -> Bool {
  var session = Session()
  session.answer("teach denial {words}").lines[0].starts_with("Learned")
}
