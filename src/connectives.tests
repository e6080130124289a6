// Whether a statement begins or ends with a connective.
import ./samples { enclosures }
import ./tidying { tidy_statement }
import ./typing { is_taken }

test "words that can end a sentence aren't taken for connectives" {
  words = each("I told her so", "she knows that", "she is vain, I suspect", "she stole my land")
  expect tidy_statement(words) == words
}

test "a statement that would dangle is refused" {
  words = each("she sings and", "she sings, BUT...", "I say it is untrue that", "The truth is")
  expect tidy_statement(words) fails :dangles
}

test "a conjunction is noticed without a space beside it" {
  expect tidy_statement(
    each("she sings—and", "she sings...but", "she sings,or", "she sings &")
  ) fails :dangles
  expect tidy_statement("But,she sings") fails :leans_back
}

test "the partner's own phrases can't be left hanging at either end" {
  words =
    each("she sings, and another thing", "she sings, and yet", "she is rude, but the truth is")
  expect tidy_statement(words) fails :dangles
  expect tidy_statement("Besides, she sings") fails :leans_back
}

// The marks of ASCII, and Unicode's dashes, quotes and dots, except those that belong inside a
// word.
fn joints() -> List<Text> {
  marks = (List.filled_by(0x7f, code => code) + List.filled_by(22, at => 0x2012 + at))
    .filter_map(code => Char.of(u32(code)))
    .filter(c => unicode.is_punctuation_or_symbol(c) and c is not '-' | '\'' | '’')
  marks.map(c => "{c}") + [" ", " - ", "--", "..."]
}

test "no punctuation hides a conjunction at either end" {
  conjunction = each("and", "But", "OR", "nor")
  for joint in joints() {
    expect not is_taken("she sings{joint}{conjunction}")
    expect not is_taken("she sings {conjunction}{joint}")
    expect not is_taken("{conjunction}{joint}she sings")
  }
}

test "a word that only contains a conjunction is taken" {
  expect is_taken(
    each("with her it is either-or", "Or’s dog barks", "Andy sings", "she shops at M&S")
  )
}

const commas_and_dashes: List<Text> = [",", "--", "‒", "–", "—", "―"]
const hyphens: List<Text> = ["-", "‐", "‑"]

test "a final so or yet is refused after a comma, a dash or an and" {
  (opening, closing) = each(enclosures)
  last = each("so", "Yet", "SO")
  var breaks: List<Text> = [" and ", ", AND ", "—and ", " and... ", " & "]
  for mark in commas_and_dashes + hyphens { breaks.append([" {mark} ", "{mark} ", " {mark}"]) }

  for joint in breaks + commas_and_dashes {
    for stop in ["", ".", "...", " —"] {
      expect not is_taken("she sings{joint}{opening}{last}{closing}{stop}")
      expect not is_taken("she sings {opening}hey{joint.trim_end()}{closing} {last}{stop}")
    }
  }
}

test "a final so or yet is taken after a mark that's no comma, dash, & or semicolon" {
  last = each("so", "yet")
  for joint in joints() + hyphens {
    if commas_and_dashes.has(joint) or joint is " - " | "&" | ";" { continue }
    expect is_taken("she sings{joint}{last}")
  }
}

test "only a last word that's so or yet is looked at, and only what's just before it" {
  hyphen = each(hyphens)
  words = each(
    "she is, I fear, a so{hyphen}and{hyphen}so",
    "she is a so{hyphen}&{hyphen}so",
    "her singing is, well, so{hyphen}so",
    "she hasn't paid her ex{hyphen}lodger yet",
    "she sings, and I told her so",
    "she hasn't paid—not yet",
    "she hasn't sold her land yet",
    "she hasn't paid the $1,000 yet",
    "she sings, and so do I",
    "she sings, also",
    "she feeds a Bigfoot, a yeti",
    "she sings, but so",
  )
  expect is_taken(words)
}

// A hinge is left out, since "she mows and I will not" is a whole sentence.
fn lead_ins() -> List<Stock> {
  Stock.all.filter(phrase => phrase.role is not :refusal | :pretense)
}

test "a clause that has only begun is refused, whichever phrases begin it" {
  clause = "she sings, {each("and", "but", "because")} {each(lead_ins()).words}"
  expect not is_taken(clause)
  for phrase in lead_ins() { expect not is_taken("{clause} {phrase.words}{phrase.mark}") }
}

test "no connective can open a statement" {
  phrase = each(Stock.all.filter(phrase => phrase.role is :connective | :contrast))
  expect not is_taken("{phrase.words}{each(", ", ": ", "—", " - ", "... ")}she sings")
}

test "a phrase's words are taken where they're part of the statement" {
  words = each(
    "between you and me stands a hedge",
    "besides the cat, she has a dog",
    "I suspect, she says",
    "she won't say what the truth is",
    "she hasn't paid yet, I suspect",
    "she is rude, and she sings all the same",
    "she mows and I will not",
  )
  expect is_taken(words)
}
