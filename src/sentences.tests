// Whether a statement is a question or several sentences. Most are built from known parts, so that
// the right answer is known.
import ./samples { enclosures }
import ./tidying { tidy_statement }
import ./typing { is_learned, is_taken }

test "a question in quotation marks or brackets is refused as a question" {
  expect tidy_statement(each(`"Is she kind?"`, "(is she kind?)")) fails :question
}

test "a question is refused in any enclosure, but a statement can quote one" {
  (opening, closing) = each(enclosures)
  expect not is_taken("{opening}isn't she kind{each("?", "?!", " ?")}{closing}{each("", ".")}")
  expect is_taken("{opening}she is kind.{closing}")
  if not opening.is_empty() { expect is_taken("she asks {opening}why?{closing}") }
}

test "a second sentence is refused, even if the first has an unusual ending" {
  words = each(
    "She lives at number 9. She is loud.",
    "She mows at 6 a.m. She is loud.",
    `She shouts "Stop!" She throws things.`,
    "She sings.She dances.",
  )
  expect tidy_statement(words) fails :several_sentences
}

// Each is one sentence. They end in different ways, and some have a stop inside.
const sentences: List<Text> = [
  "She sings",
  "She can't",
  "She lives at No. 9",
  "She owes me $3.50",
  "She mows at 6 a.m",
  "She lives on Elm St",
  "We need a plan B",
  "The parcels are from Amazon.com",
  "So do I",
  "Her Ph.D. is in moles",
  "It is Dr. He's dog",
  "Her lodger is J. A. Lee",
  "My cat fled to L.A",
  `She shouts "Stop!" at my cat`,
  "At 6 a.m. she mows",
  "At 6 a.m., I hear her",
  "She is... unusual",
  "The U.S. Navy trained her",
  "SHE MOWS AT 6 A.M. ON SUNDAYS",
]

const stops: List<Text> = [".", "!", "?", ";", "...", "…", "?!"]

test "one sentence is taken" { expect is_taken(each(sentences) + each("", ".", "!", "...")) }

test "two sentences are refused, however the first one ends" {
  (first, second) = (each(sentences), each("She bakes", "It's a shame", "I weep", "The dog digs"))
  for stop in stops {
    for (opening, closing) in enclosures {
      expect not is_taken("{opening}{first}{stop}{closing} {second}")
    }
  }
}

test "two sentences are refused with no space between them" {
  first = each("She sings", "She can't", "She lives at No. 19", "She owes me $3.50")
  expect not is_taken(first + each(stops) + each("She bakes", "It's a shame", "I weep"))
}

// Whether some words are taken with an ellipsis between them, which no spacing of it may change.
fn is_taken_around_ellipsis(before: Str, after: Str) -> Bool {
  verdict = is_taken("{before}... {after}")
  for ellipsis in ["...", "…"] {
    for spaced in [
      "{ellipsis}",
      " {ellipsis}",
      "{ellipsis} ",
      " {ellipsis} ",
      "\t{ellipsis}\u{a0} ",
    ] {
      words = "{before}{spaced}{after}"
      expect is_taken(words) == verdict
      expect is_learned(words) == verdict
    }
  }

  verdict
}

test "an ellipsis ends a sentence just if the next word has a capital, however it's spaced" {
  before = each(sentences + ["I", "She is kind,", "She is...odd", "She says “hush”"])
  (opening, closing) = each(enclosures)
  for after in ["Ann weeps", "I weep", "She bakes", "Éloïse digs", "J. Lee digs"] {
    expect not is_taken_around_ellipsis(before, "{opening}{after}{closing}")
  }

  for after in ["unusual", "9 cats yowl", "LOUDLY", "...oddly"] {
    expect is_taken_around_ellipsis(before, "{opening}{after}{closing}")
  }
}

test "after an abbreviation or in a quotation, an ellipsis ends a sentence just before a capital" {
  (before, closing) =
    each(("she mows at 6 a.m.", ""), ("I miss Mrs. B.", ""), (`she says "hm`, `"`))
  expect not is_taken_around_ellipsis(before, "{closing} Ann weeps".trim())
  expect is_taken_around_ellipsis(before, "{closing} at dawn".trim())
}

test "an ellipsis doesn't hide the stop before it" {
  expect not is_taken_around_ellipsis("she sings{each("!", "?")}", each("we weep", "Ann weeps"))
}

test "a statement can quote a question after an ellipsis" {
  expect is_taken("she asks{each("...", " ...", "... ", " … ")}“why?”")
}

test "an ellipsis before the first word or after the last isn't given a space" {
  expect is_taken(each("...Ann weeps", "“…Ann weeps”", "*she sings!...*"))
}

test "a name is assumed to follow a title" {
  expect is_taken(each("Dr. He's dog barks", "I live on Elm Dr. She parks on my lawn"))
}

test "some statements that aren't plain are taken, as README.md says" {
  expect is_taken(each("she is loud, but she is kind", "*is she kind?*", "she sings.Ann weeps"))
}

test "a name like a common word begins a sentence after an abbreviation, as README.md says" {
  expect tidy_statement("she went to the U.S. A&E") fails :several_sentences
}

test "a plain stop ends a sentence, whatever follows it" {
  first = each("she sings", "she has 5", "she owes me $3.50", "she sells on Amazon.com")
  expect not is_taken(
    first + each(". ", "! ", "? ", "; ", ";") + each("she bakes", "Margaret bakes")
  )
}
