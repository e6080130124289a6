// Statements that are built from known parts, so that it's known whether each one is plain. They're
// offered as a writer would, both as a new line and as a rewording.
import unicode
import ./phrases { Stock }
import ./sessions { Session }
import ./typing { session_after, statement_words }

fn is_taken(words: Str) -> Bool {
  var session = session_after(["down she digs"])
  before = session.poem

  var reworded = copy session
  _ = session.answer("up {words}")
  _ = reworded.answer("reword 1 {words}")
  expect (session.poem == before) == (reworded.poem == before)
  session.poem != before
}

fn is_learned(words: Str) -> Bool {
  var session = Session()
  session.answer("teach denial {words}").lines[0].starts_with("Learned")
}

// Each is one sentence. They end in different ways, and some have a stop inside.
const sentences: List<Text> = [
  "She sings",
  "She can't",
  "She lives at No. 9",
  "She owes me $3.50",
  "She mows at 6 a.m",
  "She lives on Elm St",
  "We need a plan B",
  "The parcels are from Amazon.com",
  "So do I",
  "Her Ph.D. is in moles",
  "It is Dr. He's dog",
  "Her lodger is J. A. Lee",
  "My cat fled to L.A",
  `She shouts "Stop!" at my cat`,
  "At 6 a.m. she mows",
  "At 6 a.m., I hear her",
  "She is... unusual",
  "The U.S. Navy trained her",
  "SHE MOWS AT 6 A.M. ON SUNDAYS",
]

const stops: List<Text> = [".", "!", "?", ";", "...", "…", "?!"]

const enclosures: List<(Text, Text)> = [
  ("", ""),
  (`"`, `"`),
  ("'", "'"),
  ("“", "”"),
  ("‘", "’"),
  ("«", "»"),
  ("(", ")"),
  ("[", "]"),
]

test "one sentence is taken" { expect is_taken(each(sentences) + each("", ".", "!", "...")) }

test "two sentences are refused, however the first one ends" {
  (first, second) = (each(sentences), each("She bakes", "It's a shame", "I weep", "The dog digs"))
  for stop in stops {
    for (opening, closing) in enclosures {
      expect not is_taken("{opening}{first}{stop}{closing} {second}")
    }
  }
}

test "two sentences are refused with no space between them" {
  first = each("She sings", "She can't", "She lives at No. 19", "She owes me $3.50")
  expect not is_taken(first + each(stops) + each("She bakes", "It's a shame", "I weep"))
}

// Whether some words are taken with an ellipsis between them, which no spacing of it may change.
fn is_taken_around_ellipsis(before: Str, after: Str) -> Bool {
  verdict = is_taken("{before}... {after}")
  for ellipsis in ["...", "…"] {
    for spaced in [
      "{ellipsis}",
      " {ellipsis}",
      "{ellipsis} ",
      " {ellipsis} ",
      "\t{ellipsis}\u{a0} ",
    ] {
      words = "{before}{spaced}{after}"
      expect is_taken(words) == verdict
      expect is_learned(words) == verdict
    }
  }

  verdict
}

test "an ellipsis ends a sentence just if the next word has a capital, however it's spaced" {
  before = each(sentences + ["I", "She is kind,", "She is...odd", "She says “hush”"])
  (opening, closing) = each(enclosures)
  for after in ["Ann weeps", "I weep", "She bakes", "Éloïse digs", "J. Lee digs"] {
    expect not is_taken_around_ellipsis(before, "{opening}{after}{closing}")
  }

  for after in ["unusual", "9 cats yowl", "LOUDLY", "...oddly"] {
    expect is_taken_around_ellipsis(before, "{opening}{after}{closing}")
  }
}

test "so it does after an abbreviation, or at the end of a quotation" {
  (before, closing) =
    each(("she mows at 6 a.m.", ""), ("I miss Mrs. B.", ""), (`she says "hm`, `"`))
  expect not is_taken_around_ellipsis(before, "{closing} Ann weeps".trim())
  expect is_taken_around_ellipsis(before, "{closing} at dawn".trim())
}

test "an ellipsis doesn't hide the stop before it" {
  expect not is_taken_around_ellipsis("she sings{each("!", "?")}", each("we weep", "Ann weeps"))
}

test "a statement can quote a question after an ellipsis" {
  expect is_taken("she asks{each("...", " ...", "... ", " … ")}“why?”")
}

test "an ellipsis before the first word or after the last isn't given a space" {
  expect is_taken(each("...Ann weeps", "“…Ann weeps”", "*she sings!...*"))
}

test "a name is assumed to follow a title" {
  expect is_taken(each("Dr. He's dog barks", "I live on Elm Dr. She parks on my lawn"))
}

test "a plain stop ends a sentence, whatever follows it" {
  first = each("she sings", "she has 5", "she owes me $3.50", "she sells on Amazon.com")
  expect not is_taken(
    first + each(". ", "! ", "? ", "; ", ";") + each("she bakes", "Margaret bakes")
  )
}

// The marks of ASCII, and Unicode's dashes, quotes and dots, except those that belong inside a
// word.
fn joints() -> List<Text> {
  marks = (List.filled_by(0x7f, code => code) + List.filled_by(22, at => 0x2012 + at))
    .filter_map(code => Char.of(u32(code)))
    .filter(c => unicode.is_punctuation_or_symbol(c) and c is not '-' | '\'' | '’')
  marks.map(c => "{c}") + [" ", " - ", "--", "..."]
}

test "no punctuation hides a conjunction at either end" {
  conjunction = each("and", "But", "OR", "nor")
  for joint in joints() {
    expect not is_taken("she sings{joint}{conjunction}")
    expect not is_taken("she sings {conjunction}{joint}")
    expect not is_taken("{conjunction}{joint}she sings")
  }
}

test "a word that only contains a conjunction is taken" {
  expect is_taken(
    each("with her it is either-or", "Or’s dog barks", "Andy sings", "she shops at M&S")
  )
}

const commas_and_dashes: List<Text> = [",", "--", "‒", "–", "—", "―"]
const hyphens: List<Text> = ["-", "‐", "‑"]

test "so and yet can't end a statement after a comma, a dash or an and" {
  (opening, closing) = each(enclosures)
  last = each("so", "Yet", "SO")
  var breaks: List<Text> = [" and ", ", AND ", "—and ", " and... ", " & "]
  for mark in commas_and_dashes + hyphens { breaks.append([" {mark} ", "{mark} ", " {mark}"]) }

  for joint in breaks + commas_and_dashes {
    for stop in ["", ".", "...", " —"] {
      expect not is_taken("she sings{joint}{opening}{last}{closing}{stop}")
      expect not is_taken("she sings {opening}hey{joint.trim_end()}{closing} {last}{stop}")
    }
  }
}

test "so and yet can end a statement after any other mark" {
  last = each("so", "yet")
  for joint in joints() + hyphens {
    if commas_and_dashes.has(joint) or joint is " - " | "&" | ";" { continue }
    expect is_taken("she sings{joint}{last}")
  }
}

test "only a last word that's so or yet is looked at, and only what's just before it" {
  hyphen = each(hyphens)
  words = each(
    "she is, I fear, a so{hyphen}and{hyphen}so",
    "she is a so{hyphen}&{hyphen}so",
    "her singing is, well, so{hyphen}so",
    "she hasn't paid her ex{hyphen}lodger yet",
    "she sings, and I told her so",
    "she hasn't paid—not yet",
    "she hasn't sold her land yet",
    "she hasn't paid the $1,000 yet",
    "she sings, and so do I",
    "she sings, also",
    "she feeds a Bigfoot, a yeti",
    "she sings, but so",
  )
  expect is_taken(words)
}

// A hinge is left out, since "she mows and I will not" is a whole sentence.
fn lead_ins() -> List<Stock> {
  Stock.all.filter(phrase => phrase.role is not :refusal | :pretense)
}

test "a clause that has only begun is refused, whichever phrases begin it" {
  clause = "she sings, {each("and", "but", "because")} {each(lead_ins()).words}"
  expect not is_taken(clause)
  for phrase in lead_ins() { expect not is_taken("{clause} {phrase.words}{phrase.mark}") }
}

test "no connective can open a statement" {
  phrase = each(Stock.all.filter(phrase => phrase.role is :connective | :contrast))
  expect not is_taken("{phrase.words}{each(", ", ": ", "—", " - ", "... ")}she sings")
}

test "a phrase's words are taken where they're part of the statement" {
  words = each(
    "between you and me stands a hedge",
    "besides the cat, she has a dog",
    "I suspect, she says",
    "she won't say what the truth is",
    "she hasn't paid yet, I suspect",
    "she is rude, and she sings all the same",
    "she mows and I will not",
  )
  expect is_taken(words)
}

fn clean_copy_after(line: Str) -> List<Text> {
  var session = session_after(["down she sings"])
  session.answer(line).lines + session.answer("quit").lines
}

// All those in the first two planes, and the tags.
fn invisible_characters() -> List<Char> {
  (List.filled_by(0x20000, code => code) + List.filled_by(0x80, at => 0xe0000 + at))
    .filter_map(code => Char.of(u32(code)))
    .filter(c => unicode.is_default_ignorable(c) and not c.is_unsafe_to_print())
}

test "a character that can't be seen makes no difference, wherever it is" {
  words = each("", "She sings.", "Zoë digs", "she digs and", "she digs. I weep", "is she kind?")
  expected = clean_copy_after("up {words}")
  for unseen in invisible_characters() {
    for at in 0..=words.size {
      before = words.first_bytes(at)
      expect clean_copy_after("up {before}{unseen}{words[before.size..]}") == expected
    }
  }
}

test "most emoji, and other scripts, keep the invisible characters that shape them" {
  words = each(
    "I \u{2764}\u{fe0f} her",
    "she is a \u{1f469}\u{1f3fd}\u{200d}\u{1f33e}",
    "she is my \u{2764}\u{fe0f}\u{200d}\u{1f525}",
    "she lives at 9\u{fe0f}\u{20e3}",
    "she flies \u{1f3f4}\u{e0067}\u{e0062}\u{e0077}\u{e006c}\u{e0073}\u{e007f}",
    "she says \u{645}\u{6cc}\u{200c}\u{631}\u{648}\u{645}",
  )
  expect clean_copy_after("up {words}").has("  I'm sure that {words}.")
}

test "a question is refused in any enclosure, but a statement can quote one" {
  (opening, closing) = each(enclosures)
  expect not is_taken("{opening}isn't she kind{each("?", "?!", " ?")}{closing}{each("", ".")}")
  expect is_taken("{opening}she is kind.{closing}")
  if not opening.is_empty() { expect is_taken("she asks {opening}why?{closing}") }
}

// The ways of typing one thing. Those in different lists are different, however alike they look.
const typings: List<List<Text>> = [
  ["'", "‘", "’"],
  [`"`, "“", "”"],
  ["''", "‘’", "’'"],
  ["é", "É"],
  ["σ", "ς", "Σ"],
  ["ß", "ẞ"],
  ["ss", "SS"],
  [""],
  ["`"],
  ["´"],
  ["′"],
  ["ʼ"],
  ["‚"],
  ["„"],
  ["«"],
  ["»"],
  ["-"],
  ["–"],
  [","],
]

test "a statement is repeated just if it's the same but for its capitals and curls" {
  (first, second) = (each(typings), each(typings))
  (before, after) = each(("", "9 cats are hers"), ("her cat", "s yowl"), ("she says “no", "”"))
  for one in first {
    for other in second {
      (earlier, later) = ("{before}{one}{after}", "{before.upper_ascii()}{other}{after}")
      var said = session_after(["both she digs", "down {earlier}"])
      var reworded = copy said
      kept = statement_words(said).sorted()

      _ = said.answer("up {later}")
      _ = reworded.answer("reword 1 {later}")
      if first == second {
        expect statement_words(said).sorted() == ["she digs", later].sorted()
        expect statement_words(reworded).sorted() == kept
      } else {
        expect statement_words(said).sorted() == ["she digs", earlier, later].sorted()
        expect statement_words(reworded).sorted() == [earlier, later].sorted()
      }

      _ = said.answer("undo")
      expect statement_words(said).sorted() == kept
    }
  }
}
