// Guesses whether some words begin or end with a connective, going by a few lists of words.
import unicode
import ./characters { is_dash, is_hyphen, is_pause, is_space_or_mark }
import ./phrases { Stock, bare_words }

// "That", "so" and "yet" aren't here, since they can end a sentence: "I told her so".
const conjunctions: List<Text> = [
  "and", "but", "or", "nor", "because", "although", "unless", "whereas", "if", "whether",
]

// As in "But she sings". Other conjunctions can open a plain statement: "if it rains she sings".
pub fn opens_with_conjunction(bare: [Text]) -> Bool {
  bare is ["and" | "but" | "or" | "nor" | "yet", ..]
}

// As in "Besides, she sings", but not "Besides the cat, she has a dog".
pub fn opens_with_stock_connective(words: Str) -> Bool {
  opening = unicode.split_prefix_where(words, c => not is_pause(c)).0
  bare = bare_words(opening)
  Stock.all.any(
    phrase => phrase.role is :connective | :contrast and bare_words(phrase.words) == bare
  )
}

// The caller has the bare words already, and they're slow to find.
pub fn ends_on_connective(words: Str, bare: [Text]) -> Bool {
  ends_unfinished(bare) or hangs_on_so_or_yet(words, bare)
}

// Most phrases can end a sentence ("she is vain, I suspect"), unless they're all that there is of
// its last clause ("she is vain, and I suspect").
fn ends_unfinished(bare: [Text]) -> Bool {
  if Stock.all.any(phrase => bare_words(phrase.words) == bare) { return true }

  var rest = bare
  while rest.last() is some(last) and not conjunctions.has(last) {
    decreases rest.size

    phrase = final_lead_in(rest) else return false
    if phrase.words.starts_with("and ") or phrase.words.ends_with(" that") { return true }
    rest = rest[..rest.size - bare_words(phrase.words).size]
  }

  true
}

// Half a hinge doesn't count, since it can be a whole clause: "she mows and I will not".
fn final_lead_in(bare: [Text]) -> Stock? {
  claim if result is some(phrase) { not bare_words(phrase.words).is_empty() }

  Stock.all.first_where(phrase => {
    words = bare_words(phrase.words)
    phrase.role is not :refusal | :pretense
      and not words.is_empty()
      and bare.last_items(words.size) == words
  })
}

// As in "she sings, yet", "she sings—so" and "she sings and so", but not "I told her so".
fn hangs_on_so_or_yet(words: Str, bare: [Text]) -> Bool {
  if bare is not [.., "so" | "yet"] { return false }

  joint = joint_before_last_word(words).replace("--", "—")
  if joint.chars.any(c => c == ',' or is_dash(c)) { return true }

  // A hyphen is a dash unless it's inside a word, where an "and" is no word either: "so-&-so".
  if joint.chars.any(is_hyphen) { joint.has(' ') } else { bare is [.., "and", _] }
}

// The spaces and marks between the last two words.
fn joint_before_last_word(words: Str) -> Str {
  through_last = unicode.split_suffix_where(words, is_space_or_mark).0
  before_last = unicode.split_suffix_where(through_last, c => not is_space_or_mark(c)).0
  unicode.split_suffix_where(before_last, is_space_or_mark).1
}
