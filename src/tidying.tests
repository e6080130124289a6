// How a statement's or a phrase's words are stored, and which reason is given if they're refused.
// The guesses behind those reasons are tried in sentences.tests and connectives.tests.
import random
import ./typing { session_after }

test "a statement is stored as it would be written in the middle of a sentence" {
  expect tidy_statement("  She steals \t my apples. ") == "she steals my apples"
  expect tidy_statement("She's kind!") == "she's kind"
  expect tidy_statement("i'm fond of her…") == "I'm fond of her"
}

test "names, shouts and abbreviations are kept" {
  words = each(
    "Margaret sings",
    "Mrs. J. Lee mows at 6 a.m. on Sundays",
    "she lives at No. 9",
    "SHE SHOUTS",
    "Éloïse calls me “dear”",
  )
  expect tidy_statement(words) == words
}

test "an accent is stored in one way, however it's typed" {
  expect tidy_statement(each("À la mode is her way", "A\u{300} la mode is her way"))
    == "À la mode is her way"

  // This accent has no single character, and it's still part of the first word.
  expect tidy_statement("i\u{307}pek sings") == "i\u{307}pek sings"
}

test "what a denial couldn't attach to is refused" {
  expect tidy_statement(each("", " ... ", "***")) fails :no_words
  expect tidy_statement("she \u{1b}[2J sings") fails :unprintable
  expect tidy_statement(each("is she kind?", "is she kind?!")) fails :question
  expect tidy_statement(
    each("She sings. She dances.", "she sings; I weep")
  ) fails :several_sentences
  expect tidy_statement(each("she said no. I wept", "so do I. We sing")) fails :several_sentences
  expect tidy_statement(each("so do i. we sing", "i. a")) fails :several_sentences
  expect tidy_statement("But she sings") fails :leans_back
}

test "a stock connective by itself is told that it dangles, and not that it leans back" {
  expect tidy_statement(each("Besides", "all the same,")) fails :dangles
}

test "the initial A keeps its capital" {
  expect tidy_statement("A. J. Lee is her lodger") == "A. J. Lee is her lodger"
}

test "an opening initial or abbreviation stays as it was typed, whatever its letter" {
  letter = each("ABCDEFGHIJKLMNOPQRSTUVWXYZabcdefghijklmnopqrstuvwxyz".char_list())
  expect tidy_statement("{letter}.J. Lee sings") == "{letter}.J. Lee sings"
}

// Every run of up to three of these.
fn short_runs(pieces: [Str]) -> List<Text> {
  var runs: List<Text> = [""]
  for _ in 0..3 {
    runs = [""] + runs.flat_map(run => pieces.map(piece => "{run}{piece}"))
  }

  runs
}

fn endings() -> List<Text> {
  short_runs([" ", ".", "!", ",", ";", ":", "…", "-", "–", "—"])
}

// A statement and a phrase are tidied alike, and tidying them again changes nothing.
fn expect_tidied(typed: Str, tidy: Str) {
  for words in [typed, tidy] {
    expect tidy_statement(words) == tidy
    expect tidy_phrase(words).0 == tidy
  }
}

test "a last word of one letter keeps a single hyphen, and loses any other final marks" {
  grade = "she gets {each("an A", "a c", "an É", "a β")}"
  for ending in endings() {
    has_minus = ending.get(0) == '-' and ending.get(1) != '-'
    expect_tidied(grade + ending, if has_minus { "{grade}-" } else { grade })
  }
}

test "a last word that isn't a grade loses all its final marks" {
  words = each("she sings", "she can't", "she gets a 9", "she gets an A+", "she gets a B/C", "C")
  for ending in endings() { expect_tidied(words + ending, words) }
}

test "a phrase has its mark after a minus" {
  expect tidy_phrase("I give it a B-,") == ("I give it a B-", ",")
  expect tidy_phrase("I give it a B-?") == ("I give it a B-", "")
}

// The first words that tidying changes, as they're typed and as they're then stored.
fn changed_openers() -> List<(Text, Text)> {
  common = sentences.common_openers.map(word => (word[..1].upper_ascii() + word[1..], word))
  common + [("i", "I")]
}

test "a first word stays as typed if a digit, &, /, + or one hyphen follows its opening letters" {
  (typed, stored) = each(changed_openers())
  for joint in "0123456789٩&/+-‐‑".chars {
    for rest in ["Mei sings", "one sings", " is hers"] {
      for opener in [typed, stored] {
        expect_tidied("{opener}{joint}{rest}", "{opener}{joint}{rest}")
      }
    }
  }
}

test "a common first word is still tidied before a mark that doesn't continue a name" {
  (typed, stored) = each(changed_openers())
  marks = ` "#$%'()*,:<=>@[\]^_|~’–—…`.char_list().map(c => "{c}")
  for joint in marks + ["--", "---", " -", " & ", " 9", "'s-"] {
    expect_tidied("{typed}{joint}alas she sings", "{stored}{joint}alas she sings")
  }
}

fn clean_copy_after(line: Str) -> List<Text> {
  var session = session_after(["down she sings"])
  session.answer(line).lines + session.answer("quit").lines
}

// All those in the first two planes, and the tags.
fn invisible_characters() -> List<Char> {
  (List.filled_by(0x20000, code => code) + List.filled_by(0x80, at => 0xe0000 + at))
    .filter_map(code => Char.of(u32(code)))
    .filter(c => unicode.is_default_ignorable(c) and not c.is_unsafe_to_print())
}

test "a character that can't be seen makes no difference, wherever it is" {
  words = each("", "She sings.", "Zoë digs", "she digs and", "she digs. I weep", "is she kind?")
  expected = clean_copy_after("up {words}")
  for unseen in invisible_characters() {
    for at in 0..=words.size {
      before = words.first_bytes(at)
      expect clean_copy_after("up {before}{unseen}{words[before.size..]}") == expected
    }
  }
}

test "most emoji, and other scripts, keep the invisible characters that shape them" {
  words = each(
    "I \u{2764}\u{fe0f} her",
    "she is a \u{1f469}\u{1f3fd}\u{200d}\u{1f33e}",
    "she is my \u{2764}\u{fe0f}\u{200d}\u{1f525}",
    "she lives at 9\u{fe0f}\u{20e3}",
    "she flies \u{1f3f4}\u{e0067}\u{e0062}\u{e0077}\u{e006c}\u{e0073}\u{e007f}",
    "she says \u{645}\u{6cc}\u{200c}\u{631}\u{648}\u{645}",
  )
  expect clean_copy_after("up {words}").has("  I'm sure that {words}.")
}

test "tidy words stay as they are" (typed: Text) {
  words = tidy_statement(typed) catch _ { return }
  expect tidy_statement(words) == words
}

// Random text seldom has the words and marks that tidying looks at.
const awkward_pieces: List<Text> = [
  "She",
  "A",
  "a",
  "i",
  "Ann",
  "so",
  " A",
  " i",
  " sings",
  " Ann",
  " ",
  ".",
  "...",
  "…",
  "-",
  "--",
  "‐",
  "—",
  ",",
  "!",
  "?",
  "&",
  "9",
  "'",
  `"`,
  "\u{301}",
  "\u{200d}",
  "❤",
  "\u{fe0f}",
]

fn expect_tidying_settles(typed: Str) {
  (phrase, mark) = tidy_phrase(typed) catch _ { return }
  expect tidy_phrase(phrase + mark) == (phrase, mark)

  words = tidy_statement(typed) catch _ { return }
  expect tidy_statement(words) == words
}

test "tidying twice changes nothing, in words that are made of awkward pieces" (seed: Int) {
  var rng = random.new(seed)
  for _ in 0..200 {
    drawn = List.filled_by(1 + rng.below(7), _ => awkward_pieces[rng.below(awkward_pieces.size)])
    expect_tidying_settles(drawn.join(""))
  }
}

test "normalizing twice changes nothing, for any character with a joiner after it" {
  for code in 0..0x20000 {
    c = Char.of(u32(code)) else continue
    tidy = normalized("she {c}\u{200d}")
    expect normalized(tidy) == tidy
  }
}
