// The lines that a poem can hold besides the writer's statements. Each has a role, so that the
// program knows what it does to its neighbors.
import unicode
import ./characters { is_apostrophe, is_hyphen }

// What a phrase does to the statement that's read after it.
pub type Role =
  | denial      // turns it around
  | doubt       // turns it around, tentatively
  | hedge       // makes it tentative
  | assurance   // leaves it as it is
  | connective  // begins its sentence
  | contrast    // begins its sentence, and sets it against the one before
  | refusal     // with a pretense, makes a hinge (see grammar.stet)
  | pretense

// The roles that do the same job as this one, when it's the only phrase between two statements.
pub fn Role.equivalents(self) -> List<Role> {
  match self {
    :denial | :doubt => [:denial, :doubt]
    :connective | :assurance | :hedge => [:connective, :assurance, :hedge]
    :contrast | :refusal | :pretense => [self]
  }
}

// The phrases that the partner starts with.
pub table Stock | role: Role  | words: Str                   | mark: Str {
  untrue        | :denial     | "it is untrue that"          | ""
  a_lie         | :denial     | "it is a lie that"           | ""
  not_believe   | :denial     | "I do not believe"           | ""
  fool_say      | :denial     | "only a fool would say"      | ""
  never_say     | :denial     | "you will never hear me say" | ""
  nonsense      | :denial     | "it is nonsense to say"      | ""
  a_myth        | :denial     | "it is a myth that"          | ""
  doubt         | :doubt      | "I doubt that"               | ""
  hardly_think  | :doubt      | "I hardly think"             | ""
  unlikely      | :doubt      | "it seems unlikely that"     | ""
  suspect       | :hedge      | "I suspect"                  | ""
  dare_say      | :hedge      | "I dare say"                 | ""
  seems         | :hedge      | "it seems to me"             | ""
  feeling       | :hedge      | "I have a feeling that"      | ""
  truth         | :assurance  | "the truth is"               | ""
  true_that     | :assurance  | "it is true that"            | ""
  plain_fact    | :assurance  | "the plain fact is"          | ""
  so_happens    | :assurance  | "it so happens that"         | ""
  plain_and     | :connective | "and"                        | ""
  besides       | :connective | "besides"                    | ","
  what_is_more  | :connective | "what is more"               | ","
  another_thing | :connective | "and another thing"          | ":"
  between_us    | :connective | "between you and me"         | ","
  but           | :contrast   | "but"                        | ""
  yet           | :contrast   | "yet"                        | ""
  all_the_same  | :contrast   | "all the same"               | ","
  will_not      | :refusal    | "I will not"                 | ""
  refuse_to     | :refusal    | "I refuse to"                | ""
  rather_not    | :refusal    | "I would rather not"         | ""
  no_reason     | :refusal    | "I see no reason to"         | ""
  pretend       | :pretense   | "pretend"                    | ""
  make_believe  | :pretense   | "make believe"               | ""
  kid_myself    | :pretense   | "kid myself"                 | ""
}

pub type Mark = Text where it is "" | "," | ":"

// A phrase of the writer's. Its role is taken on trust.
pub data Taught { role: Role, words: Text, mark: Mark = "" }

pub type Phrase = stock(Stock) | taught(Taught)

pub fn Phrase.role(self) -> Role {
  match self {
    :stock(stock) => stock.role
    :taught(taught) => taught.role
  }
}

pub fn Phrase.words(self) -> Str {
  match self {
    :stock(stock) => stock.words
    :taught(taught) => taught.words
  }
}

// The punctuation that follows the phrase in the middle of a sentence.
pub fn Phrase.mark(self) -> Str {
  match self {
    :stock(stock) => stock.mark
    :taught(taught) => taught.mark
  }
}

// A hyphen or an apostrophe can be inside a word.
fn parts_words(c: Char) -> Bool {
  c.is_space()
    or (unicode.is_punctuation_or_symbol(c) and not is_hyphen(c) and not is_apostrophe(c))
}

// The words of a text in lower case, without the punctuation around them.
pub fn bare_words(text: Str) -> List<Text> {
  spelled_out = text.replace("--", "—").replace("&", " and ")
  unicode.split_where(spelled_out, parts_words)
    .map(word => unicode.lower(unicode.trim_where(word, unicode.is_punctuation_or_symbol)))
    .filter(word => not word.is_empty())
}

expect bare_words(" “Don't,” — SHE said.") == ["don't", "she", "said"]
