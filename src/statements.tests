// Who believes a statement, and when two are the same.
import ./typing { session_after, statement_words }

test "each side believes its own statements and the shared ones" {
  expect Believers.all.filter(who => is_believed(who, :downward)) == [:down, :both]
  expect Believers.all.filter(who => is_believed(who, :upward)) == [:up, :both]
}

// The ways of typing one thing. Those in different lists are different, however alike they look.
const typings: List<List<Text>> = [
  ["'", "‘", "’"],
  [`"`, "“", "”"],
  ["''", "‘’", "’'"],
  ["é", "É"],
  ["σ", "ς", "Σ"],
  ["ß", "ẞ"],
  ["ss", "SS"],
  [""],
  ["`"],
  ["´"],
  ["′"],
  ["ʼ"],
  ["‚"],
  ["„"],
  ["«"],
  ["»"],
  ["-"],
  ["–"],
  [","],
]

test "a statement is repeated just if it's the same but for its capitals and curls" {
  (first, second) = (each(typings), each(typings))
  (before, after) = each(("", "9 cats are hers"), ("her cat", "s yowl"), ("she says “no", "”"))
  for one in first {
    for other in second {
      (earlier, later) = ("{before}{one}{after}", "{before.upper_ascii()}{other}{after}")
      var said = session_after(["both she digs", "down {earlier}"])
      var reworded = copy said
      kept = statement_words(said).sorted()

      _ = said.answer("up {later}")
      _ = reworded.answer("reword 1 {later}")
      if first == second {
        expect statement_words(said).sorted() == ["she digs", later].sorted()
        expect statement_words(reworded).sorted() == kept
      } else {
        expect statement_words(said).sorted() == ["she digs", earlier, later].sorted()
        expect statement_words(reworded).sorted() == [earlier, later].sorted()
      }

      _ = said.answer("undo")
      expect statement_words(said).sorted() == kept
    }
  }
}
