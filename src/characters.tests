// Each test has an answer that depends on the difference between two kinds of character.
import ./phrasebooks { key_of }
import ./searches { Search }
import ./tidying { tidy_statement }
import ./verses { full_stop }

test "the usual hyphen and dashes are pauses" {
  mark = each("-", "–", "—")
  expect tidy_statement("she sings{mark}") == "she sings"
  expect tidy_statement("Besides{mark} she sings") fails :leans_back
}

test "a rare hyphen or dash is no pause, though it can leave a statement hanging on so" {
  mark = each("‐", "‑", "‒", "―")
  for words in ["she sings{mark}", "Besides{mark} she sings"] {
    expect tidy_statement(words) == words
  }

  expect tidy_statement("she sings{mark} so") fails :dangles
}

test "an exclamation mark is a final mark, but no pause" {
  expect tidy_statement("she sings!") == "she sings"
  expect tidy_statement(`"Besides!" she sings`) == `"Besides!" she sings`
  expect tidy_statement(`"Besides," she sings`) fails :leans_back
}

test "an opening curl parts a statement's words, but is an apostrophe in matching a phrase" {
  expect tidy_statement("Or’s dog barks") == "Or’s dog barks"
  expect tidy_statement("Or‘s dog barks") fails :leans_back
  expect key_of("“I won{each("'", "‘", "’")}t”") == ["i", "won't"]
}

test "a stop stands in for the full stop only inside an English quotation mark" {
  expect full_stop("she shouts Stop!{each(`"`, "'", "”", "’")}") == ""
  expect full_stop("she shouts Stop!{each("»", ")", "]")}") == "."
}

test "a quoted ellipsis can end a sentence, but doesn't stand in for the full stop" {
  expect tidy_statement(`she says "hm…" Ann weeps`) fails :several_sentences
  expect full_stop(`she says "hm…"`) == "."
}

test "a vowel sign is part of its letter in a search, but not in an initial" {
  expect not Search("र").is_in("रा")
  expect tidy_statement("she met र.म. at noon") == "she met र.म. at noon"
  expect tidy_statement("she met रा.म. at noon") fails :several_sentences
}

test "every curl in a text is straightened, and nothing else changes" {
  expect without_curls("“‘É’s’” «é» ‚") == `"'É's'" «é» ‚`
  expect without_curls("") == ""
}
