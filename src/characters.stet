// The kinds of character that the program tells apart. Where two kinds are nearly the same, the
// comment gives an answer that would change if they were one, and characters.tests tries it.
import unicode

pub fn is_space_or_mark(c: Char) -> Bool { c.is_space() or unicode.is_punctuation_or_symbol(c) }

// A hyphen can be inside a word, as in "so-and-so", but a dash can't.
pub fn is_hyphen(c: Char) -> Bool { c is '-' | '‐' | '‑' }

pub fn is_dash(c: Char) -> Bool {
  unicode.category(c) is :dash_punctuation and not is_hyphen(c)
}

// The marks that set off some words. Only the usual hyphen and dashes count, so with a rarer one
// such as "―", "she sings―" keeps it and "Besides―she sings" is taken.
pub fn is_pause(c: Char) -> Bool { c is ',' | ':' | '.' | '…' | '-' | '–' | '—' }

// The marks that can end a sentence.
pub fn is_stop(c: Char) -> Bool { c is '.' | '!' | '?' | '…' }

// What tidying takes off the end of a statement. A question mark is left, so that it's refused. An
// exclamation mark is no pause, so this is taken: "Besides!" she sings
pub fn is_final_mark(c: Char) -> Bool { is_pause(c) or c is ' ' | '!' | ';' }

// The straight form of a curly apostrophe or quotation mark. Any other character is its own.
pub fn straightened(c: Char) -> Char {
  match c {
    '‘' | '’' => '\''
    '“' | '”' => '"'
    other => other
  }
}

// `teach` does this to every statement, so it copies whole runs and not single characters.
pub fn without_curls(text: Str) -> Text {
  if text.is_ascii() { return text }

  var straight = "", rest = text
  straight.reserve(text.size)
  loop {
    (run, from_curl) = unicode.split_prefix_where(rest, c => straightened(c) == c)
    straight.add(run)
    (curl, size) = from_curl.bytes.decode_char(0) else return straight
    straight.push_char(straightened(curl))
    rest = from_curl[size..]
  }
}

// The apostrophes that can be inside a word. "‘" straightens to one, but it usually opens a
// quotation, so "Or’s dog barks" is taken and "Or‘s dog barks" begins with "or".
pub fn is_apostrophe(c: Char) -> Bool { c is '\'' | '’' }

pub fn is_opening_mark(c: Char) -> Bool { c is '"' | '\'' | '“' | '‘' | '«' | '(' | '[' }

// A stop can end a sentence from inside any of these.
pub fn is_closing_mark(c: Char) -> Bool { is_closing_quote(c) or c is '»' | ')' | ']' }

// Only inside these does a stop stand in for a line's full stop. So the program prints
// `she shouts "Stop!"` with none, and `she sings (loudly!).` with one.
pub fn is_closing_quote(c: Char) -> Bool { c is '"' | '\'' | '”' | '’' }

// A mark that's written over or under the character before it.
pub fn is_accent(c: Char) -> Bool { unicode.category(c) is :nonspacing_mark }

// An accent, a vowel sign that's written beside its letter, or a shape that's drawn around one. A
// search needs them all, so as not to find "राम" in "रामा". The guesses about initials take only
// accents, so "र.म." is an abbreviation and "रा.म." isn't.
pub fn is_combining_mark(c: Char) -> Bool {
  unicode.category(c) is :nonspacing_mark | :spacing_mark | :enclosing_mark
}
