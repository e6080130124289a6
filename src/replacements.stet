// Replaces some words all through the poem's statements, or else in none of them.
import ./commands { Objection, Replacement }
import ./flags { is_sound }
import ./phrasebooks { Phrasebook }
import ./poems { Poem }
import ./statements { Statement, first_repeat, has_no_repeats }
import ./tidying

// A statement has OLD if its words have it, with one full stop after them. That's so even where no
// stop is printed, as in: she shouts "Stop!"
spec fn has_old(statement: Statement, replacement: Replacement) -> Bool {
  replacement.search.is_in(with_stop(statement.words))
}

// Tidying took off the final stop, which may have been part of a word, as in "Mrs. B."
fn with_stop(words: Str) -> Text {
  claim result.bytes == words.bytes + ".".bytes

  "{words}."
}

// What a statement should become, or none if it wouldn't be plain. This lets a claim speak of that.
fn outcome(statement: Statement, replacement: Replacement) -> Statement? {
  sentence = with_stop(statement.words)
  if not replacement.search.is_in(sentence) { return statement }

  typed = replacement.search.replaced(sentence, replacement.substitute)
  words = tidying.tidy_statement(typed) catch _ { return none }
  Statement { words, believers: statement.believers }
}

// Some statement has the words, each that does stays a fair statement, and no two end up the same.
pub spec fn can_replace(poem: Poem, replacement: Replacement, book: Phrasebook) -> Bool {
  poem.statements.any(statement => has_old(statement, replacement))
    and has_no_repeats(
      poem.statements.map(statement => outcome(statement, replacement) else statement)
    )
    and every statement in poem.statements {
      if has_old(statement, replacement) {
        outcome(statement, replacement) is some(changed) and not book.has_words(changed.words)
      }
    }
}

// Every statement has its outcome, in its old place, and the phrases are as they were.
pub spec fn is_replaced(before: Poem, replacement: Replacement, after: Poem) -> Bool {
  after.gaps == before.gaps and every at, statement in before.statements {
    outcome(statement, replacement) == after.statements[at]
  }
}

// The harm, whatever the outcomes are: no other words change, and no reading is broken or mended.
pub spec fn spares_the_rest(before: Poem, replacement: Replacement, after: Poem) -> Bool {
  after.gaps == before.gaps
    and is_sound(after) == is_sound(before)
    and every at, statement in before.statements {
      after.statements[at].believers == statement.believers
        and (has_old(statement, replacement) or after.statements[at] == statement)
    }
}

// Returns the number of statements that had the words.
pub fn apply(edit poem: Poem, replacement: Replacement, book: Phrasebook) -> Int {
  claim succeeds == can_replace(old poem, replacement, book)
  claim if succeeds {
    is_replaced(old poem, replacement, poem) and has_no_repeats(poem.statements)
  } else {
    poem == old poem
  }

  claim spares_the_rest(old poem, replacement, poem)
  claim if (old poem).fits(book) { poem.fits(book) }

  count = poem.statements.count(statement => replacement.search.is_in(with_stop(statement.words)))
  if count == 0 { fail Objection { message: "No statement says that." } }

  var changed = List<Statement>()
  for at, statement in poem.statements {
    invariant changed.size == at
    invariant every done in 0..at {
      outcome(poem.statements[done], replacement) == changed[done]
        and (if has_old(poem.statements[done], replacement) {
          not book.has_words(changed[done].words)
        })
    }

    words = new_words(statement.words, replacement, book) catch e {
      fail Objection { message: "I can't change line {poem.lines_above(at + 1)}. {e.message}" }
    }

    changed.push(Statement { ..statement, words })
  }

  prove changed == poem.statements.map(statement => outcome(statement, replacement) else statement)

  // This comes last, since a statement may become what another was before its own change.
  if first_repeat(changed) is some((earlier, later)) {
    (first, second) = (poem.lines_above(earlier + 1), poem.lines_above(later + 1))
    fail Objection { message: "Lines {first} and {second} would say the same thing." }
  }

  poem.set_statements(changed)
  count
}

// A changed statement is tidied, or refused, just as if it had been typed.
fn new_words(words: Str, replacement: Replacement, book: Phrasebook) -> Text {
  sentence = with_stop(words)
  if not replacement.search.is_in(sentence) { return words }

  typed = replacement.search.replaced(sentence, replacement.substitute)
  commands.statement_words(typed, book)
}
