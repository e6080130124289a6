// One conversation between the writer and the partner.
import unicode
import ./changes
import ./commands { Change, Command, Objection }
import ./flags { is_sound }
import ./pages
import ./phrasebooks { Phrasebook }
import ./poems { Poem }
import ./replacements { can_replace }
import ./statements { has_no_repeats }

// The changes are all those that made the poem and the phrasebook, so that undo can make them again
// without the last.
pub type Session {
  pub readonly poem: Poem,
  pub readonly book: Phrasebook,
  changes: List<Change> = [],
}
  claim has_no_repeats(@poem.statements)
  claim @poem.fits(@book)
  claim made_by(@changes) == (@poem, @book)

// What these changes make from nothing, or none if one of them is refused.
spec fn made_by(history: [Change]) -> (Poem, Phrasebook)? {
  last = history.last() else return blank()
  (poem, book) = try made_by(history[..history.size - 1])
  if has_no_repeats(poem.statements) {
    changes.outcome(poem, book, last, history.size - 1)
  } else {
    none
  }
}

// It's optional so that a claim needn't show that building the phrasebook returns.
fn blank() -> (Poem, Phrasebook)? { (Poem.empty(), Phrasebook.stock()) }

pub data Reply { lines: List<Text> = [], warnings: List<Text> = [], is_last: Bool = false }

pub fn Session.new() -> Session { Session { poem: Poem.empty(), book: Phrasebook.stock() } }

// Returns none for a blank line.
fn command_in(typed: [u8], book: Phrasebook) -> Command? {
  line = typed.utf8() else fail Objection { message: "I can only read UTF-8." }
  if unicode.trim(line).is_empty() { none } else { commands.parse(line, book) }
}

// What a command does to a session.
spec fn is_obeyed(before: Session, command: Command, after: Session) -> Bool {
  match command {
    :change(change) => changes.is_done(before.poem, before.book, change, after.poem)
      and (after == before
        or (after.changes == before.changes + [change]
          and changes.is_filed(before.poem, before.book, change, after.poem, after.book)))
    :undo => after.changes == before.changes[..max(before.changes.size - 1, 0)]
    :show | :phrases | :help | :quit => after == before
  }
}

// Undo puts back the whole session as it was before a change, so the next undo goes further back.
pub proof fn undo_takes_back_a_change(
  first: Session,
  change: Change,
  changed: Session,
  undone: Session,
) {
  require is_obeyed(first, :change(change), changed) and changed != first
  require is_obeyed(changed, :undo, undone)
  claim undone == first
}

// What a command that's obeyed shows of the poem, unless that's blank.
spec fn is_shown(lines: [Text], command: Command, before: Poem, poem: Poem) -> Bool {
  poem.layout().is_empty() or match command {
    :show => pages.shows_everything(lines, poem, :numbered)
    :quit => pages.shows_everything(lines, poem, :clean)
    :change(:say(statement)) => lines is [remark] and changes.is_reported(remark, statement, poem)
    :change(:drop(_)) => poem == before or has_draft(lines, poem)
    :change(:teach(_)) | :phrases | :help => true
    :change(_) | :undo => has_draft(lines, poem)
  }
}

spec fn has_draft(lines: [Text], poem: Poem) -> Bool {
  lines.size > 0 and pages.shows_both_ways(lines[1..], poem.layout(), :numbered)
}

// The partner only refuses to write when it has nothing to work on, or is given a phrase as a
// statement. A teach or a drop is only refused if it would spoil the phrasebook, and a replace if
// it finds nothing or would spoil a statement.
spec fn must_obey(poem: Poem, book: Phrasebook, command: Command) -> Bool {
  match command {
    :change(:say(statement)) => not book.has_words(statement.words)
    :change(:mend) => not is_sound(poem)
    :change(:again) => not poem.statements.is_empty()
    :change(:teach(taught)) => changes.can_teach(poem, book, taught)
    :change(:drop(typed)) => changes.can_drop(book, typed)
    :change(:replace(replacement)) => can_replace(poem, replacement, book)
    :change(:by_hand(_)) | :undo => false
    else => true
  }
}

pub fn Session.answer(edit self, typed: [u8]) -> Reply {
  claim if command_in(typed, old @book) returns some(command) {
    is_obeyed(old self, command, self)
      and (if must_obey(old @poem, old @book, command) {
        result.warnings.is_empty() == is_sound(@poem)
      })
  } else {
    self == old self
  }

  claim if command_in(typed, old @book) returns some(command) {
    if must_obey(old @poem, old @book, command) or self != old self {
      is_shown(result.lines, command, old @poem, @poem)
    }
  }

  // Whatever is typed, the poem never breaks in silence, and there's never a false alarm.
  claim if not is_sound(@poem) and self != old self { not result.warnings.is_empty() }
  claim if is_sound(@poem) { result.warnings.is_empty() }

  {
    if command_in(typed, @book) is some(command) { @obey(command) } else { Reply {} }
  } catch Objection(objection) {
    Reply { lines: [objection.message] }
  }
}

pub fn Session.obey(edit self, command: Command) -> Reply {
  claim is_obeyed(old self, command, self)
  claim if must_obey(old @poem, old @book, command) { succeeds }
  claim if succeeds { is_shown(result.lines, command, old @poem, @poem) }
  claim if fails { self == old self }
  claim if command is :undo { fails == (old @changes).is_empty() }
  claim if succeeds and command is :change(change) { @changes == old @changes + [change] }

  // Every command that's obeyed is answered with warnings, for just as long as the poem is broken.
  claim if succeeds { result.warnings.is_empty() == is_sound(@poem) }

  lines: List<Text> = match command {
    :change(change) => @make(change)
    :undo => @undo()
    :show if @is_blank() => ["There's no poem yet. Try: down she steals my apples"]
    :show => pages.everything(@poem, :numbered)
    :phrases => pages.phrasebook(@book)
    :help => commands.help.lines().map(line => Text(line))
    :quit if @is_blank() => []
    :quit => pages.everything(@poem, :clean)
  }

  Reply { lines, warnings: pages.warnings(@poem), is_last: command is :quit }
}

fn Session.is_blank(self) -> Bool { @poem.lines().is_empty() }

fn Session.make(edit self, change: Change) -> List<Text> {
  claim is_obeyed(old self, :change(change), self)
  claim if succeeds { is_shown(result, :change(change), old @poem, @poem) }
  claim if fails { self == old self }

  needs_draft = @needs_draft(change)
  remark = changes.apply(edit @poem, edit @book, change, seed: @changes.size)
  @changes.push(change)
  if needs_draft { @with_draft(remark) } else { [remark] }
}

// Whether both poems should follow the remark on a change that's about to be made.
fn Session.needs_draft(self, change: Change) -> Bool {
  match change {
    :say(_) | :teach(_) => false
    :drop(typed) => @book.find_typed(typed) is some(phrase) and @poem.has_phrase(phrase)
    :by_hand(_) | :replace(_) | :mend | :again => true
  }
}

fn Session.undo(edit self) -> List<Text> {
  claim is_obeyed(old self, :undo, self)
  claim fails == (old @changes).is_empty()
  claim if succeeds { is_shown(result, :undo, old @poem, @poem) }
  claim if fails { self == old self }

  if @changes.pop() is none { fail Objection { message: "There's nothing to undo." } }

  (@poem, @book) = (Poem.empty(), Phrasebook.stock())
  for seed, change in @changes {
    invariant made_by(@changes[..seed]) == (@poem, @book) and has_no_repeats(@poem.statements)

    _ = changes.apply(edit @poem, edit @book, change, seed) catch _ {
      panic("each change has worked before")
    }
  }

  @with_draft("Undone.")
}

// Line numbers may have moved, so the writer needs to see them again.
fn Session.with_draft(self, remark: Str) -> List<Text> {
  claim @poem.layout().is_empty() or has_draft(result, @poem)

  var lines: List<Text> = [remark]
  if not @is_blank() { lines.append(pages.both_poems(@poem, :numbered)) }
  lines
}
