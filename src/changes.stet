// Carries out the commands that change the poem.
import ./commands { Change, Objection }
import ./edits
import ./flags { is_sound }
import ./partner
import ./poems { Poem }
import ./statements { Direction, Statement }

const flagged = "Done, but see the flags below. You can edit on, undo, or have me mend it."

// Returns what the partner says about the change.
pub fn apply(edit poem: Poem, change: Change, seed: Int) -> Text {
  claim if change is :say(_) and is_sound(old poem) { is_sound(poem) }
  claim if change is :mend | :again {
    is_sound(poem) and is_permutation(poem.statements, (old poem).statements)
  }

  claim if fails { poem == old poem }

  match change {
    :say(statement) => say(edit poem, statement, seed)
    :by_hand(by_hand) => {
      poem = Poem.of(edits.applied(poem.lines(), by_hand))
      if flags.find(poem).is_empty() { "Both readings hold." } else { flagged }
    }
    :mend => {
      if flags.find(poem).is_empty() { fail Objection { message: "There's nothing to mend." } }
      partner.mend(edit poem, seed)
      "Mended. Both readings hold."
    }
    :again => {
      poem = partner.compose(poem.statements, seed)
      if poem.statements.is_empty() { "Give me some statements first." } else { "How about this?" }
    }
  }
}

// A statement that's said again replaces itself, so that the writer can change who believes it.
fn say(edit poem: Poem, statement: Statement, seed: Int) -> Text {
  claim if is_sound(old poem) { is_sound(poem) }
  claim poem.statements.has(statement)

  // No other statement is lost, and none is made up.
  claim every other in (old poem).statements {
    other.has_words_of(statement) or poem.statements.has(other)
  }

  claim every other in poem.statements { other == statement or (old poem).statements.has(other) }

  earlier = poem.statements.find_where(other => other.has_words_of(statement))
  if earlier is some(at) { partner.withdraw(edit poem, at, seed) }
  at = partner.add(edit poem, statement, seed)

  opening = if earlier is none { "Added" } else { "We had that one. It's now" }
  fates = Direction.all.map(direction => fate(statement, direction)).join(", ")
  "{opening} at line {poem.lines_above(at + 1)}: {fates}."
}

fn fate(statement: Statement, direction: Direction) -> Text {
  verb = if statement.is_believed(direction) { "affirmed" } else { "denied" }
  "{verb} {direction.name}"
}
