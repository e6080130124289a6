// Tells whether some text is a question or several sentences, going by its stops and capitals.
import unicode
import ./characters { is_accent, is_closing_mark, is_opening_mark, is_space_or_mark, is_stop }
import ./phrases { bare_words }

// First words that are surely not names. With a capital, one of them begins a sentence.
pub const common_openers: List<Text> = [
  "she", "her", "hers", "he", "his", "it", "its", "we", "our", "they", "their", "you", "your", "my",
  "the", "a", "an", "this", "that", "these", "those", "there", "no", "nobody", "nothing", "none",
  "every", "everyone", "everybody", "everything", "each", "all", "some", "someone", "something",
  "in", "on", "at", "when", "if",
]

// A name is assumed to follow these, so their full stop never ends a sentence.
const titles: List<Text> = ["mr", "mrs", "ms", "mx", "dr", "prof", "rev"]

fn is_letter_or_accent(c: Char) -> Bool { unicode.is_letter(c) or is_accent(c) }

// The letters that a text begins with, and the rest.
pub fn split_opener(text: Str) -> (Str, Str) {
  unicode.split_prefix_where(text, is_letter_or_accent)
}

fn without_opening_marks(word: Str) -> Str {
  unicode.split_prefix_where(word, unicode.is_punctuation_or_symbol).1
}

// As in "She" and "I", but not "she" or "SHE".
pub fn is_capitalized(letters: Str) -> Bool {
  [first, ..] = letters.char_list() else return false
  unicode.is_upper(first) and (letters.char_count() == 1 or letters != unicode.upper(letters))
}

// Some text to judge. Making one evens out its ellipses, so their spaces can't decide any guess.
pub type Prose { text: Text }

pub fn Prose.new(words: Str) -> Prose { Prose { text: with_ellipses_spaced(words) } }

// Writes each ellipsis between two words as "... ".
fn with_ellipses_spaced(text: Str) -> Text {
  (opening, rest) = unicode.split_prefix_where(text, is_space_or_mark)
  (middle, ending) = unicode.split_suffix_where(rest, is_space_or_mark)
  var spaced = ""
  for part in middle.replace("...", "…").split_text("…") {
    if part.is_blank() { continue }
    if not spaced.is_empty() {
      spaced.add(if closes_pause(part.trim()) { "..." } else { "... " })
    }

    spaced.add(part.trim())
  }

  "{opening}{spaced}{ending}"
}

expect with_ellipses_spaced(`...a …b... ...c..."d ... " e...`) == `...a... b... c... "d..." e...`

// Whether a text opens with marks that belong to the ellipsis before it: "wait...!" she said
fn closes_pause(text: Str) -> Bool {
  marks = text.cut(' ').0.char_list()
  marks is [first, ..]
    and (is_stop(first) or is_closing_mark(first))
    and marks.all(is_space_or_mark)
}

// As in (is she kind?), but not: she asks "why?"
pub fn Prose.is_question(self) -> Bool {
  ending = unicode.split_suffix_where(@text, c => is_stop(c) or is_closing_mark(c)).1
  has_quotation = @text.cut(' ').1 is some(rest)
    and unicode.words(rest).any(word => word.char_list() is [first, ..] and is_opening_mark(first))
  @text.ends_with("?") or (ending.has('?') and not has_quotation)
}

pub fn Prose.has_several_sentences(self) -> Bool {
  if @text.cut(';').1 is some(rest) and not bare_words(rest).is_empty() { return true }

  words = unicode.words(@text)
  for at in 1..words.size {
    if ends_sentence(words[at - 1], next: without_opening_marks(words[at])) { return true }
  }

  words.any(word => has_break_inside(word))
}

fn ends_sentence(word: Str, next: Str) -> Bool {
  (unquoted, closers) = unicode.split_suffix_where(word, is_closing_mark)
  (before, stops) = unicode.split_suffix_where(unquoted, is_stop)
  if stops.is_empty() { return false }

  has_capital = is_capitalized(split_opener(next).0)
  match ending_of(stops, is_quoted: not closers.is_empty()) {
    :quoted | :ellipsis => has_capital
    :ellipsis_and_stop => has_capital or full_stop_ends_sentence(before, next)
    :full_stop => full_stop_ends_sentence(before, next)
    :other_stop => true
  }
}

// How a word ends, if it has some stops.
type Ending =
  | quoted             // A sentence can go on after this: she shouts "Stop!" at my cat
  | ellipsis           // It can after this too: she is... unusual
  | ellipsis_and_stop  // With a fourth stop, it's judged as both: she mows at 6 a.m.... Ann weeps
  | full_stop          // This may only belong to an abbreviation.
  | other_stop

fn ending_of(stops: Str, is_quoted: Bool) -> Ending {
  if is_quoted { return :quoted }
  if stops is "..." | "…" { return :ellipsis }
  if stops.ends_with("...") { return :ellipsis_and_stop }
  if stops.ends_with(".") { :full_stop } else { :other_stop }
}

fn full_stop_ends_sentence(before: Str, next: Str) -> Bool {
  stem = unicode.lower(without_opening_marks(before))
  is_house_number = stem == "no" and next.get(0) is some(first) and first.is_digit()
  if titles.has(stem) or is_house_number { return false }

  opens_sentence(next) or not is_abbreviation(stem)
}

// As in "St.", "J.", "a.m." and "Ph.D.", but not "I.", "9." or "Amazon.com."
fn is_abbreviation(stem: Str) -> Bool {
  if not stem.char_list().all(c => c == '.' or is_letter_or_accent(c)) { return false }
  if stem.has('.') { return stem.split('.').all(part => part.char_count() <= 2) }

  stem == "st" or (stem.char_count() == 1 and stem != "i")
}

// As in "She" and "I'm", but not "Lee" or the initial "A."
fn opens_sentence(word: Str) -> Bool {
  (opener, rest) = split_opener(word)
  is_capitalized(opener)
    and (opener == "I" or common_openers.has(unicode.lower(opener)))
    and not rest.starts_with(".")
}

// As in "sings.She", but not "Amazon.com" or "L.A"
fn has_break_inside(word: Str) -> Bool {
  parts = unicode.split_where(word, is_stop).filter(part => not part.is_empty())
  for at in 1..parts.size {
    is_initial = without_opening_marks(parts[at - 1]).char_count() == 1
    if not is_initial and opens_sentence(without_opening_marks(parts[at])) { return true }
  }

  false
}
