// What the writer can type.
import unicode
import ./phrasebooks { Phrasebook }
import ./phrases { Phrase, Role, Taught }
import ./searches { Search }
import ./statements { Believers, Statement }
import ./tidying

// The numbers are line numbers as they were typed, and may be outside the poem.
pub type Edit =
  | insert(Int, Text)
  | delete(Int)
  | move(Int, Int)
  | swap(Int, Int)
  | reword(Int, Text)

pub data Replacement { search: Search, substitute: Text }

pub type Change =
  | say(Statement)
  | by_hand(Edit)
  | replace(Replacement)
  | mend
  | again
  | teach(Taught)
  | drop(Text)

pub type Command = change(Change) | undo | show | phrases | help | quit

// Why a line can't be obeyed, in words for the writer.
pub data Objection { message: Text }

pub const help = """
  Give me plain statements about the neighbor, and say who believes each one:
    down STATEMENT     only the complainer, who reads downward
    up STATEMENT       only the admirer, who reads upward
    both STATEMENT     both of them
    neither STATEMENT  neither of them
  The poem flows best with as many ups as downs.

  Edit by hand, with the line numbers from show. I'll flag an edit that breaks a reading:
    insert N PHRASE    make a phrase line N
    delete N           take out line N
    move N M           make line N line M
    swap N M           exchange two lines
    reword N WORDS     change a statement's words, or one phrase for another

  Change a word or a name in every statement that has it:
    replace OLD with NEW

  Choose the phrases that I write with:
    teach KIND PHRASE  give me a phrase of your own
    drop PHRASE        take a phrase out of the phrasebook, and out of the poem
  KIND is denial, doubt, hedge, assurance, connective, contrast, refusal or pretense.

  At any time:
    show               print both poems, and what each speaker has said
    mend               have me repair whatever is flagged
    again              have me start over from the same statements
    undo               take back the last change
    phrases            list the denials, hedges and connectives that I know
    help               print this
    quit               print a clean copy, and stop
  """

fn first_word(text: Str) -> (Str, Str) {
  (word, rest) = unicode.split_prefix_where(unicode.trim(text), c => not c.is_space())
  (word, unicode.trim(rest))
}

// Tidies a statement's words, and refuses them if they aren't plain or are a phrase.
pub fn statement_words(typed: Str, book: Phrasebook) -> Text {
  claim if succeeds { not book.has_words(result) }

  words = plain_words(typed, book)
  refuse_if_phrase(words, book)
  words
}

// This refuses only words that aren't plain, and the phrasebook just picks the reason. That's
// enough for a new statement, since changes.apply is proved to refuse one that's a phrase.
fn plain_words(typed: Str, book: Phrasebook) -> Text {
  tidying.tidy_statement(typed) catch e {
    // Many phrases aren't plain statements, but the better reason is that it's a phrase.
    fail if book.find_typed(typed) is some(:taught(_)) {
      is_a_phrase()
    } else {
      Objection { message: e.message }
    }
  }
}

// The words can only match a taught phrase, since no stock phrase is a plain statement.
pub fn refuse_if_phrase(words: Str, book: Phrasebook) {
  claim fails == book.has_words(words)

  if book.find(words) is not none { fail is_a_phrase() }
}

fn is_a_phrase() -> Objection {
  Objection { message: "That's one of your phrases, so it can't be a statement." }
}

pub fn look_up_phrase(typed: Str, book: Phrasebook) -> Phrase {
  claim if succeeds { book.has(result) }

  book.find_typed(typed) else fail Objection {
    message: "I don't know what that would do to its neighbors. Type phrases for the ones I know.",
  }
}

fn usage(form: Str) -> Objection { Objection { message: "Write that as: {form}" } }

fn one_number(typed: Str, form: Str) -> Int { typed.to_int() else fail usage(form) }

// Returns none if the verb isn't an edit.
fn parse_edit(verb: Str, operands: Str) -> Edit? {
  (first, rest) = first_word(operands)
  match verb {
    "insert" => :insert(one_number(first, "insert N PHRASE"), rest)
    "delete" => :delete(one_number(operands, "delete N"))
    "move" => :move(one_number(first, "move N M"), one_number(rest, "move N M"))
    "swap" => :swap(one_number(first, "swap N M"), one_number(rest, "swap N M"))
    "reword" => :reword(one_number(first, "reword N WORDS"), rest)
    else => none
  }
}

fn parse_replacement(operands: Str) -> Replacement {
  form = "replace OLD with NEW"
  typed = tidying.normalized(operands)
  words = unicode.words(typed)
  at = words.find_where(word => word.equals_no_case_ascii("with")) else fail usage(form)
  (sought, substitute) = (words[..at].join(" "), words[at + 1..].join(" "))
  if sought.is_empty() or substitute.is_empty() { fail usage(form) }

  Replacement { search: Search(sought), substitute }
}

fn parse_lesson(operands: Str) -> Taught {
  form = "teach KIND PHRASE"
  (kind, typed) = first_word(operands)
  role = Role.from_name(kind.lower_ascii()) else fail usage(form)
  (words, mark) = tidying.tidy_phrase(typed) catch e {
    fail if e is :no_words { usage(form) } else { Objection { message: e.message } }
  }

  Taught { role, words, mark }
}

pub fn parse(line: Str, book: Phrasebook) -> Command {
  (word, rest) = first_word(line)
  verb = word.trim_suffix(":").lower_ascii()
  if Believers.from_name(verb) is some(believers) {
    return :change(:say(Statement { words: plain_words(rest, book), believers }))
  }

  if parse_edit(verb, rest) is some(by_hand) { return :change(:by_hand(by_hand)) }

  match (verb[..], rest) {
    ("replace", _) => :change(:replace(parse_replacement(rest)))
    ("mend", "") => :change(:mend)
    ("again", "") => :change(:again)
    ("teach", _) => :change(:teach(parse_lesson(rest)))
    ("drop", _) => :change(:drop(rest))
    ("undo", "") => :undo
    ("show", "") => :show
    ("phrases", "") => :phrases
    ("help", _) => :help
    ("quit", "") => :quit
    else => fail Objection {
      message: "I didn't follow that. Begin a statement with down, up, both or neither, or type help.",
    }
  }
}
