// Tidies what the writer typed into the words of a statement or a phrase, or says why it won't do.
import unicode
import ./characters { is_accent, is_final_mark, is_hyphen }
import ./connectives
import ./phrases { Mark, bare_words }
import ./sentences { Prose }

// Why some words can't follow "it is untrue that", or can't end a poem.
pub table NotPlain  | message: Str {
  no_words          | "A statement needs some words, as in: she steals my apples"
  unprintable       | "That has a character that I can't print."
  question          | "I can't deny a question. Please make it a statement."
  several_sentences | "One sentence at a time, please: a denial only reaches the first. If that is just one, leave out the stop in its middle."
  leans_back        | "That begins with a connective. Please leave the joining to me."
  dangles           | "That ends on a connective, so a reading could be left dangling."
}

// Tidies what the writer typed into a statement's words.
pub fn tidy_statement(typed: Str) -> Text {
  words = without_ending(printable(typed), is_final_mark)
  if first_fault(words) is some(fault) { fail fault }
  with_ordinary_opening(words)
}

// Words can have several faults, and the writer is told only of the first, so this order picks the
// reply. "But she sings and" leans back, while "Besides, she sings and" dangles, as does a stock
// phrase by itself, such as "Besides".
fn first_fault(words: Str) -> NotPlain? {
  bare = bare_words(words)
  if bare.is_empty() { return :no_words }

  prose = Prose(words)
  if prose.is_question() { return :question }
  if prose.has_several_sentences() { return :several_sentences }
  if connectives.opens_with_conjunction(bare) { return :leans_back }
  if connectives.ends_on_connective(words, bare) { return :dangles }
  if connectives.opens_with_stock_connective(words) { return :leans_back }
  none
}

// Tidies a phrase in the same way, and returns its words and its mark. It needn't be a sentence.
pub fn tidy_phrase(typed: Str) -> (Text, Mark) {
  spaced = printable(typed)
  words = without_ending(spaced, c => is_final_mark(c) or c == '?')
  if bare_words(words).is_empty() { fail NotPlain.no_words }
  if Prose(words).has_several_sentences() { fail NotPlain.several_sentences }

  mark: Mark = if spaced.ends_with(",") { "," } else if spaced.ends_with(":") { ":" } else { "" }
  (with_ordinary_opening(words), mark)
}

fn printable(typed: Str) -> Text {
  spaced = normalized(typed)
  if spaced.char_list().any(c => c.is_unsafe_to_print()) { fail NotPlain.unprintable }
  spaced
}

// Words that look the same have to be stored the same, or a statement could get in twice.
pub fn normalized(typed: Str) -> Text {
  // Composing can change the character that a joiner follows, and dropping one can free an accent.
  visible = without_invisibles(unicode.nfc(typed))
  unicode.nfc(unicode.words(visible).join(" "))
}

// Pasted text can hold soft hyphens, zero-width spaces and the like. What's unsafe to print is left
// in, to be refused.
fn without_invisibles(text: Str) -> Text {
  var kept = "", base = ' '
  for c in text.chars {
    is_invisible = unicode.is_default_ignorable(c) and not c.is_unsafe_to_print()
    if is_invisible and not can_shape(c, base) { continue }

    kept.push_char(c)
    if not is_invisible and not is_accent(c) { base = c }
  }

  kept
}

// Joiners, variation selectors and tags change how an emoji or another script's letter is drawn.
// This misses the few emoji that are also punctuation or mathematical signs.
fn can_shape(invisible: Char, base: Char) -> Bool {
  invisible is '\u{200c}' | '\u{200d}' | '\u{fe00}'..='\u{fe0f}' | '\u{e0020}'..='\u{e01ef}'
    and (unicode.category(base) is :other_symbol | :modifier_symbol | :decimal_number
      or (unicode.is_letter(base) and unicode.script(base) is not :latin))
}

// Takes off the final marks, except for the minus of a grade, as in "she gets an A-".
fn without_ending(text: Str, is_ending: fn(Char) -> Bool) -> Str {
  (words, ending) = unicode.split_suffix_where(text, is_ending)
  is_grade = words.cut_last(' ').1 is some(last)
    and last.char_list() is [letter]
    and unicode.is_letter(letter)
  if is_grade and opens_with_one_hyphen(ending) { text[..words.size + 1] } else { words }
}

fn opens_with_one_hyphen(text: Str) -> Bool {
  unicode.split_prefix_where(text, is_hyphen).0.char_count() == 1
}

// A first word that's surely not a name loses its capital.
fn with_ordinary_opening(words: Str) -> Text {
  (opener, rest) = sentences.split_opener(words)
  is_initial = opener.size == 1 and rest.starts_with(".")
  if is_initial or continues_name(rest) { return words }

  lowered = unicode.lower(opener)
  if lowered == "i" { return "I{rest}" }

  is_common = sentences.is_capitalized(opener) and sentences.common_openers.has(lowered)
  if is_common { "{lowered}{rest}" } else { words }
}

// Whether this makes a name of the letters before it, as in "A1", "A&E", "A/C", "A+" and "An-Mei".
fn continues_name(rest: Str) -> Bool {
  (next, _) = rest.bytes.decode_char(0) else return false
  unicode.is_digit(next) or next is '&' | '/' | '+' or opens_with_one_hyphen(rest)
}
