// The writer's plain statements, and who believes them.
import unicode
import ./phrases { Mark, Stock, bare_words }
import ./sentences { is_space_or_mark }

// The complainer reads downward, and the admirer reads upward.
pub type Direction = downward | upward

pub type Believers = down | up | both | neither

pub table is_believed(believers: Believers, direction: Direction) -> Bool {
  :down or :both | :downward => true
  :up or :both   | :upward   => true
  _              | _         => false
}

// The words are as they'd be written in the middle of a sentence.
pub data Statement { words: Text, believers: Believers }

pub fn Statement.is_believed(self, direction: Direction) -> Bool {
  is_believed(@believers, direction)
}

// Each new statement is compared with all the others, so this copies nothing.
pub fn Statement.has_words_of(self, other: Statement) -> Bool {
  claim result == is_same(self, other)

  var theirs = other.words.chars
  for ours in @words.chars {
    invariant is_same(self, other)
      == (spelling(_rest.chars.remaining()) == spelling(theirs.remaining()))

    next = theirs.next() else return false
    if ours != next and folded(ours) != folded(next) { return false }
  }

  theirs.next() is none
}

// A character with no capital and no curl.
pub fn folded(c: Char) -> Char {
  match unicode.fold_char(c) {
    '‘' | '’' => '\''
    '“' | '”' => '"'
    other => other
  }
}

// Two statements are the same if they differ only in their believers, their capitals, and whether
// their apostrophes and quotation marks are straight or curly.
pub spec fn is_same(one: Statement, other: Statement) -> Bool {
  spelling(one.words.chars.remaining()) == spelling(other.words.chars.remaining())
}

spec fn spelling(typed: [Char]) -> [Char] {
  typed.map(c => match unicode.fold_char(c) {
    '‘' | '’' => '\''
    '“' | '”' => '"'
    other => other
  })
}

pub spec fn times_said(said: [Statement], statement: Statement) -> Int {
  said.count(other => is_same(other, statement))
}

pub spec fn has_no_repeats(said: [Statement]) -> Bool {
  every statement: Statement { times_said(said, statement) <= 1 }
}

// The positions of the first statement that repeats another: the other's, and then its own.
pub fn first_repeat(said: [Statement]) -> (Size, Size)? {
  claim (result is none) == has_no_repeats(said)
  claim if result is some((earlier, later)) {
    earlier < later < said.size and is_same(said[earlier], said[later])
  }

  var seen = Map<List<Char>, Size>()
  for at, statement in said {
    invariant has_no_repeats(said[..at])
    invariant every done in 0..at { seen.has(key_for(said[done])) }
    invariant every key, done in seen { done < at and key == key_for(said[done]) }

    key = key_for(statement)
    if seen.get(key) is some(earlier) { return (earlier, at) }
    seen[key] = at
  }

  none
}

fn key_for(statement: Statement) -> List<Char> {
  claim result == spelling(statement.words.chars.remaining())

  statement.words.char_list().map(c => folded(c))
}

// Why some words can't follow "it is untrue that", or can't end a poem.
pub table NotPlain  | message: Str {
  no_words          | "A statement needs some words, as in: she steals my apples"
  unprintable       | "That has a character that I can't print."
  question          | "I can't deny a question. Please make it a statement."
  several_sentences | "One sentence at a time, please: a denial only reaches the first. If that is just one, leave out the stop in its middle."
  leans_back        | "That begins with a connective. Please leave the joining to me."
  dangles           | "That ends on a connective, so a reading could be left dangling."
}

// "That", "so" and "yet" aren't here, since they can end a sentence: "I told her so".
const conjunctions: List<Text> = [
  "and", "but", "or", "nor", "because", "although", "unless", "whereas", "if", "whether",
]

// Tidies what the writer typed into a statement's words.
pub fn parse_words(typed: Str) -> Text {
  spaced = printable(typed)
  words = without_ending(spaced, is_final_mark)
  bare = bare_words(words)
  [first, ..] = bare else fail NotPlain.no_words
  if sentences.is_question(words) { fail NotPlain.question }
  if sentences.has_several(words) { fail NotPlain.several_sentences }
  if first is "and" | "but" | "or" | "nor" | "yet" { fail NotPlain.leans_back }
  if ends_unfinished(bare) or hangs_on_so_or_yet(words, bare) { fail NotPlain.dangles }
  if opens_with_connective(words) { fail NotPlain.leans_back }

  with_ordinary_opening(words)
}

// Tidies a phrase in the same way, and returns its words and its mark. It needn't be a sentence.
pub fn parse_phrase(typed: Str) -> (Text, Mark) {
  spaced = printable(typed)
  words = without_ending(spaced, c => is_final_mark(c) or c == '?')
  if bare_words(words).is_empty() { fail NotPlain.no_words }
  if sentences.has_several(words) { fail NotPlain.several_sentences }

  mark: Mark = if spaced.ends_with(",") { "," } else if spaced.ends_with(":") { ":" } else { "" }
  (with_ordinary_opening(words), mark)
}

fn printable(typed: Str) -> Text {
  spaced = normalized(typed)
  if spaced.char_list().any(c => c.is_unsafe_to_print()) { fail NotPlain.unprintable }
  spaced
}

// Words that look the same have to be stored the same, or a statement could get in twice.
pub fn normalized(typed: Str) -> Text {
  // Composing can change the character that a joiner follows, and dropping one can free an accent.
  visible = without_invisibles(unicode.nfc(typed))
  unicode.nfc(unicode.words(visible).join(" "))
}

// Pasted text can hold soft hyphens, zero-width spaces and the like. What's unsafe to print is left
// in, to be refused.
fn without_invisibles(text: Str) -> Text {
  var kept = "", base = ' '
  for c in text.chars {
    is_invisible = unicode.is_default_ignorable(c) and not c.is_unsafe_to_print()
    if is_invisible and not can_shape(c, base) { continue }

    kept.push_char(c)
    if not is_invisible and unicode.category(c) is not :nonspacing_mark { base = c }
  }

  kept
}

// Joiners, variation selectors and tags change how an emoji or another script's letter is drawn.
// This misses the few emoji that are also punctuation or mathematical signs.
fn can_shape(invisible: Char, base: Char) -> Bool {
  invisible is '\u{200c}' | '\u{200d}' | '\u{fe00}'..='\u{fe0f}' | '\u{e0020}'..='\u{e01ef}'
    and (unicode.category(base) is :other_symbol | :modifier_symbol | :decimal_number
      or (unicode.is_letter(base) and unicode.script(base) is not :latin))
}

fn is_final_mark(c: Char) -> Bool { " .!,;:…-–—".char_list().has(c) }

// Takes off the final marks, except for the minus of a grade, as in "she gets an A-".
fn without_ending(text: Str, is_ending: fn(Char) -> Bool) -> Str {
  (words, ending) = unicode.split_suffix_where(text, is_ending)
  is_grade = words.cut_last(' ').1 is some(last)
    and last.char_list() is [letter]
    and unicode.is_letter(letter)
  if is_grade and opens_with_one_hyphen(ending) { text[..words.size + 1] } else { words }
}

// As in "Besides, she sings", but not "Besides the cat, she has a dog".
fn opens_with_connective(words: Str) -> Bool {
  opening =
    unicode.split_prefix_where(words, c => c is not ',' | ':' | '.' | '…' | '-' | '–' | '—').0
  bare = bare_words(opening)
  Stock.all.any(
    phrase => phrase.role is :connective | :contrast and bare_words(phrase.words) == bare
  )
}

// Most phrases can end a sentence ("she is vain, I suspect"), unless they're all that there is of
// its last clause ("she is vain, and I suspect").
fn ends_unfinished(bare: [Text]) -> Bool {
  if Stock.all.any(phrase => bare_words(phrase.words) == bare) { return true }

  var rest = bare
  while rest.last() is some(last) and not conjunctions.has(last) {
    decreases rest.size

    phrase = final_lead_in(rest) else return false
    if phrase.words.starts_with("and ") or phrase.words.ends_with(" that") { return true }
    rest = rest[..rest.size - bare_words(phrase.words).size]
  }

  true
}

// As in "she sings, yet", "she sings—so" and "she sings and so", but not "I told her so".
fn hangs_on_so_or_yet(words: Str, bare: [Text]) -> Bool {
  if bare is not [.., "so" | "yet"] { return false }

  joint = joint_before_last_word(words).replace("--", "—")
  if joint.chars.any(c => c == ',' or is_dash(c)) { return true }

  // A hyphen is a dash unless it's inside a word, where an "and" is no word either: "so-&-so".
  if joint.chars.any(is_hyphen) { joint.has(' ') } else { bare is [.., "and", _] }
}

fn is_hyphen(c: Char) -> Bool { c is '-' | '‐' | '‑' }

fn opens_with_one_hyphen(text: Str) -> Bool {
  unicode.split_prefix_where(text, is_hyphen).0.char_count() == 1
}

fn is_dash(c: Char) -> Bool {
  unicode.category(c) is :dash_punctuation and not is_hyphen(c)
}

// The spaces and marks between the last two words.
fn joint_before_last_word(words: Str) -> Str {
  through_last = unicode.split_suffix_where(words, is_space_or_mark).0
  before_last = unicode.split_suffix_where(through_last, c => not is_space_or_mark(c)).0
  unicode.split_suffix_where(before_last, is_space_or_mark).1
}

// Half a hinge doesn't count, since it can be a whole clause: "she mows and I will not".
fn final_lead_in(bare: [Text]) -> Stock? {
  claim if result is some(phrase) { not bare_words(phrase.words).is_empty() }

  Stock.all.first_where(phrase => {
    words = bare_words(phrase.words)
    phrase.role is not :refusal | :pretense
      and not words.is_empty()
      and bare.last_items(words.size) == words
  })
}

// A first word that's surely not a name loses its capital.
fn with_ordinary_opening(words: Str) -> Text {
  (opener, rest) = sentences.split_opener(words)
  is_initial = opener.size == 1 and rest.starts_with(".")
  if is_initial or continues_name(rest) { return words }

  lowered = unicode.lower(opener)
  if lowered == "i" { return "I{rest}" }

  is_common = sentences.is_capitalized(opener) and sentences.common_openers.has(lowered)
  if is_common { "{lowered}{rest}" } else { words }
}

// Whether this makes a name of the letters before it, as in "A1", "A&E", "A/C", "A+" and "An-Mei".
fn continues_name(rest: Str) -> Bool {
  (next, _) = rest.bytes.decode_char(0) else return false
  unicode.is_digit(next) or next is '&' | '/' | '+' or opens_with_one_hyphen(rest)
}
