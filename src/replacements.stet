// Replaces some words all through the poem's statements, or else in none of them.
import ./commands { Objection, Replacement }
import ./phrasebooks { Phrasebook }
import ./poems { Poem }
import ./statements { Statement, first_repeat }

// Returns the number of statements that had the words.
pub fn apply(edit poem: Poem, replacement: Replacement, book: Phrasebook) -> Int {
  count = poem.statements.count(statement => replacement.search.is_in(statement.words))
  if count == 0 { fail Objection { message: "No statement says that." } }

  var changed = List<Statement>()
  for at, statement in poem.statements {
    words = new_words(statement.words, replacement, book) catch e {
      fail Objection { message: "I can't change line {poem.lines_above(at + 1)}. {e.message}" }
    }

    changed.push(Statement { ..statement, words })
  }

  // This comes last, since a statement may become what another was before its own change.
  if first_repeat(changed) is some((earlier, later)) {
    (first, second) = (poem.lines_above(earlier + 1), poem.lines_above(later + 1))
    fail Objection { message: "Lines {first} and {second} would say the same thing." }
  }

  poem.set_statements(changed)
  count
}

// A changed statement is tidied, or refused, just as if it had been typed.
fn new_words(words: Str, replacement: Replacement, book: Phrasebook) -> Text {
  if not replacement.search.is_in(words) { return words }

  typed = replacement.search.replaced(words, replacement.substitute)
  tidied = commands.parse_statement_words(typed, book)
  commands.refuse_if_phrase(tidied, book)
  tidied
}
