// Short ways to type some lines in a test, and to see what they did.
import ./sessions { Session }

pub fn session_after(lines: [Str]) -> Session {
  var session = Session()
  for line in lines { _ = session.answer(line) }
  session
}

// The words of every line from the top, whether it's a statement or a phrase.
pub fn line_words(session: Session) -> List<Text> { session.poem.lines().map(line => line.words()) }

// The words of just the statements, from the top.
pub fn statement_words(session: Session) -> List<Text> {
  session.poem.statements.map(statement => statement.words)
}
