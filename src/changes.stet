// Carries out the commands that change the poem or the phrasebook.
import ./commands { Change, Edit, Objection }
import ./edits
import ./flags { is_sound, serves }
import ./paraphrases { say_the_same }
import ./partner
import ./phrasebooks { Phrasebook, key_of }
import ./phrases { Taught }
import ./poems { Poem }
import ./replacements
import ./statements { Direction, Statement, has_no_repeats, is_same, times_said }

const flagged = "Done, but see the flags below. You can edit on, undo, or have me mend it."

// The statement is there just once, with its new believers. The others are as they were, in order.
pub spec fn is_said_once(before: [Statement], statement: Statement, after: [Statement]) -> Bool {
  after.filter(other => is_same(other, statement)) == [statement]
    and after.filter(other => not is_same(other, statement))
      == before.filter(other => not is_same(other, statement))
}

// What the partner promises about a change. An edit by hand is the writer's own affair.
pub spec fn is_done(before: Poem, book: Phrasebook, change: Change, after: Poem) -> Bool {
  match change {
    :say(statement) if book.has_words(statement.words) => after == before
    :say(statement) => is_said_once(before.statements, statement, after.statements)
      and is_as_asked(after, statement)
      and (is_sound(after) or not is_sound(before))
    :mend => is_sound(after)
      and after.statements == before.statements
      and every gap in 0..before.gaps.size {
        if serves(before, gap) { after.gaps[gap] == before.gaps[gap] }
      }
    :again if before.statements.is_empty() => after == before
    :again => is_sound(after) and is_permutation(after.statements, before.statements)
    :teach(_) => after == before
    :drop(_) => say_the_same(before, after)
    :replace(replacement) if replacements.can_replace(before, replacement, book) =>
      replacements.is_replaced(before, replacement, after)
        and replacements.spares_the_rest(before, replacement, after)
    :replace(_) => after == before
    :by_hand(_) => true
  }
}

// What a change that isn't refused does to the phrasebook.
pub spec fn is_filed(
  poem: Poem,
  book: Phrasebook,
  change: Change,
  new_poem: Poem,
  new_book: Phrasebook,
) -> Bool {
  match change {
    :teach(taught) => new_book.entries is [.., last]
      and last.phrase == :taught(taught)
      and new_book.entries == book.entries + [last]
    :drop(typed) => book.find_typed(typed) is some(phrase)
      and new_book.entries == book.entries.filter(entry => entry.phrase != phrase)
      and partner.is_dropped_from_poem(poem, phrase, new_book, new_poem)
    else => new_book == book
  }
}

// Neither a phrase nor a statement matches it.
pub spec fn can_teach(poem: Poem, book: Phrasebook, taught: Taught) -> Bool {
  not book.has_words(taught.words)
    and every statement in poem.statements { key_of(statement.words) != key_of(taught.words) }
}

pub spec fn can_drop(book: Phrasebook, typed: Str) -> Bool {
  book.find_typed(typed) is some(phrase) and book.has_another_like(phrase)
}

// Both readings get this statement right, even if the poem is broken elsewhere.
pub spec fn is_as_asked(poem: Poem, statement: Statement) -> Bool {
  any at, other in poem.statements {
    other == statement and serves(poem, at) and serves(poem, at + 1)
  }
}

// The remark names the line that the statement is at, and ends with the words that stand there.
pub spec fn is_reported(remark: [u8], statement: Statement, poem: Poem) -> Bool {
  any at, line in poem.layout() {
    line == :statement(statement) and is_report(remark, at + 1, statement)
  }
}

spec fn is_report(remark: [u8], number: Int, statement: Statement) -> Bool {
  fates: [u8] = match statement.believers {
    :down => " (affirmed downward, denied upward): "
    :up => " (denied downward, affirmed upward): "
    :both => " (affirmed downward, affirmed upward): "
    :neither => " (denied downward, denied upward): "
  }

  ending = signed_decimal(number) + fates + statement.words.bytes
  remark == "Added at line ".bytes + ending
    or remark == "We had that one. It's now at line ".bytes + ending
}

// Returns what the partner says about the change.
pub fn apply(edit poem: Poem, edit book: Phrasebook, change: Change, seed: Int) -> Text {
  proved require has_no_repeats(poem.statements)
  claim has_no_repeats(poem.statements)
  claim if (old poem).fits(old book) { poem.fits(book) }
  claim is_done(old poem, old book, change, poem)
  claim if succeeds { is_filed(old poem, old book, change, poem, book) }
  claim if change is :say(statement) {
    if (old book).has_words(statement.words) {
      fails
    } else {
      succeeds and is_reported(result, statement, poem)
    }
  }

  claim if change is :again { fails == (old poem).statements.is_empty() }
  claim if change is :mend { fails == is_sound(old poem) }
  claim if change is :replace(replacement) {
    succeeds == replacements.can_replace(old poem, replacement, old book)
  }

  claim if change is :teach(taught) { succeeds == can_teach(old poem, old book, taught) }
  claim if change is :drop(typed) { succeeds == can_drop(old book, typed) }
  claim if fails { poem == old poem and book == old book }

  match change {
    :say(statement) => {
      commands.refuse_if_phrase(statement.words, book)
      say(edit poem, statement, book, seed)
    }
    :by_hand(by_hand) => {
      poem = edited(poem, by_hand, book)
      if flags.find(poem).is_empty() { "Both readings hold." } else { flagged }
    }
    :replace(replacement) => {
      count = replacements.apply(edit poem, replacement, book)
      "Replaced in {count} {if count == 1 { "line" } else { "lines" }}."
    }
    :mend => {
      if flags.find(poem).is_empty() { fail Objection { message: "There's nothing to mend." } }
      partner.mend(edit poem, book, seed)
      "Mended. Both readings hold."
    }
    :again => {
      if poem.statements.is_empty() { fail Objection { message: "Give me some statements first." } }
      poem = partner.compose(poem.statements, book, seed)
      "How about this?"
    }
    :teach(taught) => teach(poem, edit book, taught)
    :drop(typed) => drop_phrase(edit poem, edit book, typed, seed)
  }
}

// What a change makes, or none if it's refused. It's only here so that a claim can speak of apply.
pub fn outcome(poem: Poem, book: Phrasebook, change: Change, seed: Int) -> (Poem, Phrasebook)? {
  proved require has_no_repeats(poem.statements)

  var new_poem = copy poem, new_book = copy book
  _ = apply(edit new_poem, edit new_book, change, seed) catch _ { return none }
  (new_poem, new_book)
}

fn edited(poem: Poem, by_hand: Edit, book: Phrasebook) -> Poem {
  claim if succeeds and has_no_repeats(poem.statements) { has_no_repeats(result.statements) }
  claim if succeeds and poem.fits(book) { result.fits(book) }

  Poem.of(edits.apply(poem.lines(), by_hand, book))
}

fn teach(poem: Poem, edit book: Phrasebook, taught: Taught) -> Text {
  claim if poem.fits(old book) { poem.fits(book) }
  claim succeeds == can_teach(poem, old book, taught)
  claim if succeeds {
    is_filed(poem, old book, :teach(taught), poem, book)
  } else {
    book == old book
  }

  if book.find(taught.words) is some(known) {
    fail Objection { message: "I have that one already ({known.role().name})." }
  }

  key = key_of(taught.words)
  if poem.statements.find_where(statement => key_of(statement.words) == key) is some(at) {
    fail Objection { message: "Line {poem.lines_above(at + 1)} already says that." }
  }

  book.add(taught)
  "Learned ({taught.role.name}): {taught.words}{taught.mark}"
}

fn drop_phrase(edit poem: Poem, edit book: Phrasebook, typed: Str, seed: Int) -> Text {
  claim if (old poem).fits(old book) { poem.fits(book) }
  claim say_the_same(old poem, poem)
  claim succeeds == can_drop(old book, typed)
  claim if succeeds {
    is_filed(old poem, old book, :drop(typed), poem, book)
  } else {
    poem == old poem and book == old book
  }

  phrase = book.find_typed(typed) else fail Objection { message: "I don't have that phrase." }
  if not book.remove(phrase) {
    fail Objection { message: "That's my last {phrase.role().name}. Teach me another first." }
  }

  partner.drop_from_poem(edit poem, phrase, book, seed)
  proof paraphrases.same_roles_say_the_same(old poem, poem)
  "Dropped ({phrase.role().name}): {phrase.words()}"
}

// A statement that's said again replaces itself, so that the writer can change who believes it.
fn say(edit poem: Poem, statement: Statement, book: Phrasebook, seed: Int) -> Text {
  proved require has_no_repeats(poem.statements)
  claim if is_sound(old poem) { is_sound(poem) }
  claim is_said_once((old poem).statements, statement, poem.statements)
  claim is_as_asked(poem, statement)
  claim if (old poem).fits(book) and not book.has_words(statement.words) { poem.fits(book) }
  claim is_reported(result, statement, poem)
  claim has_no_repeats(poem.statements)

  earlier = poem.statements.find_where(other => other.has_words_of(statement))
  if earlier is some(at) { partner.withdraw(edit poem, at, book, seed) }
  proof after_withdrawing((old poem).statements, statement, earlier, poem.statements)
  spec rest = poem.statements
  at = partner.add(edit poem, statement, book, seed)
  proof after_adding(rest, statement, at, poem.statements)

  // The gap that closed over the earlier copy has moved down, if the statement is now above it.
  var written: List<Int> = [at, at + 1]
  if earlier is some(gap) and gap != at {
    written.push(if gap > at { gap + 1 } else { gap })
  }

  partner.prefer_taught(edit poem, written, book, seed)

  report(statement, poem.lines_above(at + 1), is_new: earlier is none)
}

fn report(statement: Statement, number: Int, is_new: Bool) -> Text {
  claim is_report(result, number, statement)

  opening = if is_new { "Added" } else { "We had that one. It's now" }
  fates = "{fate(statement, :downward)}, {fate(statement, :upward)}"
  "{opening} at line {number} ({fates}): {statement.words}"
}

fn fate(statement: Statement, direction: Direction) -> Text {
  verb = if statement.is_believed(direction) { "affirmed" } else { "denied" }
  "{verb} {direction.name}"
}

// Taking out the earlier copy, if there is one, leaves just the other statements.
proof fn after_withdrawing(
  before: [Statement],
  statement: Statement,
  earlier: Int?,
  rest: [Statement],
) {
  require has_no_repeats(before)
  require match earlier {
    some(at) => 0 <= at < before.size
      and is_same(before[at], statement)
      and rest == before[..at] + before[at + 1..]
    none => rest == before and every other in before { not is_same(other, statement) }
  }

  claim times_said(rest, statement) == 0
  claim has_no_repeats(rest)
  claim rest == before.filter(other => not is_same(other, statement))
}

// So it's there once, wherever it's put back.
proof fn after_adding(rest: [Statement], statement: Statement, at: Int, after: [Statement]) {
  require has_no_repeats(rest), times_said(rest, statement) == 0
  require 0 <= at <= rest.size and after == rest[..at] + [statement] + rest[at..]
  claim has_no_repeats(after)
  claim after.filter(other => is_same(other, statement)) == [statement]
  claim after.filter(other => not is_same(other, statement)) == rest

  prove rest[..at].filter(other => is_same(other, statement)) == []
  prove rest[at..].filter(other => is_same(other, statement)) == []
  prove rest[..at].filter(other => not is_same(other, statement)) == rest[..at]
  prove rest[at..].filter(other => not is_same(other, statement)) == rest[at..]
}
