// What the writer can type.
import unicode
import ./statements { Believers, Statement }

pub type Change = say(Statement)
pub type Command = change(Change) | show | help | quit

// Why a line can't be obeyed, in words for the writer.
pub data Objection { message: Text }

pub const help = """
  Give me plain statements about the neighbor, and say who believes each one:
    down STATEMENT     only the complainer, who reads downward
    up STATEMENT       only the admirer, who reads upward
    both STATEMENT     both of them
    neither STATEMENT  neither of them
  The poem flows best with as many ups as downs.

  At any time:
    show               print both poems, and what each speaker has said
    help               print this
    quit               print a clean copy, and stop
  """

fn first_word(text: Str) -> (Str, Str) {
  (word, rest) = unicode.split_prefix_where(unicode.trim(text), c => not c.is_space())
  (word, unicode.trim(rest))
}

pub fn parse_statement_words(typed: Str) -> Text {
  statements.parse_words(typed) catch e { fail Objection { message: e.message } }
}

pub fn parse(line: Str) -> Command {
  (word, rest) = first_word(line)
  verb = word.trim_suffix(":").lower_ascii()
  if Believers.from_name(verb) is some(believers) {
    return :change(:say(Statement { words: parse_statement_words(rest), believers }))
  }

  match (verb[..], rest) {
    ("show", "") => :show
    ("help", _) => :help
    ("quit", "") => :quit
    else => fail Objection {
      message: "I didn't follow that. Begin a statement with down, up, both or neither, or type help.",
    }
  }
}

test "a statement begins with who believes it" {
  expect parse(each("down she sings", " Down:  She sings. "))
    == :change(:say(Statement { words: "she sings", believers: :down }))
  expect parse(each("she sings", "down", "show me", "up is she kind?")) fails Objection { .. }
}
