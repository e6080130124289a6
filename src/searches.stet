// Finds whole words in a statement, whatever their capitals and curls.
import unicode
import ./characters { is_combining_mark }
import ./statements { folded }

// Some words to look for.
pub type Search { marked: Text, char_count: Size }

// The words have to be normalized, as a statement's are.
pub fn Search.new(words: Str) -> Search {
  require not words.is_empty()

  Search { marked: with_edges_marked(words), char_count: words.char_count() }
}

pub fn Search.is_in(self, text: Str) -> Bool { with_edges_marked(text).contains(@marked) }

// Puts the substitute wherever the words are found, from left to right.
pub fn Search.replaced(self, text: Str, substitute: Str) -> Text {
  var kept = List<Str>(), rest = text
  for at, part in with_edges_marked(text).split_text(@marked) {
    if at > 0 { rest = split_after(rest, @char_count).1 }
    mark_count = part.bytes.count(byte => byte == opening or byte == closing)
    (unmarked, after) = split_after(rest, part.char_count() - mark_count)
    kept.push(unmarked)
    rest = after
  }

  kept.join(substitute)
}

// Folded text has no capitals, so these can't be mistaken for its own characters.
const opening = 'B'
const closing = 'E'

// Folds a text, and marks each place where a match may begin or end, so "Cat's" is "BcatE'BsE".
// A plain search then finds only whole words, and is quick however many near misses there are.
fn with_edges_marked(text: Str) -> Text {
  var marked = "", was_in_word = false, rest = text.chars
  while rest.next() is some(typed) {
    c = folded(typed)

    // The apostrophe of "n't" counts as a letter, so "can" isn't found in "can't".
    is_apostrophe_of_not = c == '\'' and marked.ends_with("n") and opens_with_t(rest)
    is_in_word = unicode.is_letter(c)
      or unicode.is_digit(c)
      or (was_in_word and is_combining_mark(c))
      or is_apostrophe_of_not
    if not is_in_word and not marked.is_empty() { marked.push(closing) }
    if not was_in_word { marked.push(opening) }
    marked.push_char(c)
    was_in_word = is_in_word
  }

  marked.push(closing)
  marked
}

expect with_edges_marked("Cat’s") == "BcatE'BsE"
expect with_edges_marked("CAN’T") == "Bcan'tE"

fn opens_with_t(take ahead: Chars) -> Bool { ahead.next() is some(c) and folded(c) == 't' }

fn split_after(text: Str, char_count: Int) -> (Str, Str) {
  var end = 0
  for _ in 0..char_count {
    (_, size) = text.bytes.decode_char(end) else panic("the marked text has no extra characters")
    end += size
  }

  (text[..end], text[end..])
}
