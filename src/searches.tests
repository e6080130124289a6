fn starred(sought: Str, text: Str) -> Text { Search(sought).replaced(text, "*") }

test "words are found only with no letter or digit beside them" {
  expect starred("cat", "cat catches a bobcat, my cat's cat-flap and (cat)")
    == "* catches a bobcat, my *'s *-flap and (*)"
  expect starred("9", "9 19 91 9.5 9th ٩9") == "* 19 91 *.5 9th ٩9"
  expect starred("Mrs.", "Mrs. Lee and Mrs.Lee") == "* Lee and Mrs.Lee"
  expect not Search(each("cat", "'s", "cats'")).is_in("Écat catches it's cats")
}

test "capitals and curls are ignored, and the rest of the text keeps its own" {
  expect starred(`éloïse's "dog"`, "“See” ÉLOÏSE’S “Dog” Run") == "“See” * Run"

  // These capitals are longer or shorter in bytes than their small letters.
  expect starred("ⱥk", "ẞ Ⱥ\u{212a} Ⱥ ⱥk!") == "ẞ * Ⱥ *!"
}

test "an accent is part of its letter, but an emoji's selector is no letter" {
  expect not Search("cafe").is_in("café")
  expect not Search(each("q", "r")).is_in("q\u{301}r")
  expect starred("राम", "राम रामा") == "* रामा"
  expect starred("cat", "❤\u{fe0f}cat") == "❤\u{fe0f}*"
}

test "matches are taken from the left, and what's put in isn't searched" {
  expect starred("ha ha", "ha ha ha") == "* ha"
  expect starred("ha ha", "aha ha ha") == "aha *"
  expect Search("cat").replaced("cat cat", "cat cat") == "cat cat cat cat"
}

// The model knows these characters by its own table, and calls none of the program's code.
table Glyph | typed: Str | plain: Str | is_letter_or_digit: Bool {
  a         | "a"        | "a"        | true
  big_b     | "B"        | "b"        | true
  big_e     | "E"        | "e"        | true
  e         | "e"        | "e"        | true
  acute     | "é"        | "é"        | true
  big_acute | "É"        | "é"        | true
  n         | "n"        | "n"        | true
  big_n     | "N"        | "n"        | true
  t         | "t"        | "t"        | true
  big_t     | "T"        | "t"        | true
  nine      | "9"        | "9"        | true
  space     | " "        | " "        | false
  straight  | "'"        | "'"        | false
  curly     | "’"        | "'"        | false
  turned    | "‘"        | "'"        | false
}

fn typed_out(glyphs: [Glyph]) -> Text { glyphs.map(glyph => glyph.typed).join("") }

fn counts_as_letter(text: [Glyph], at: Int) -> Bool {
  glyph = text.get(at) else return false
  glyph.is_letter_or_digit
    or (glyph.plain == "'" and text.get(at - 1)?.plain == "n" and text.get(at + 1)?.plain == "t")
}

fn stands_at(sought: [Glyph], text: [Glyph], at: Int) -> Bool {
  text[at..].first_items(sought.size).map(glyph => glyph.plain) == sought.map(glyph => glyph.plain)
    and not counts_as_letter(text, at - 1)
    and not counts_as_letter(text, at + sought.size)
}

fn expect_as_modeled(sought: [Glyph], text: [Glyph]) {
  var expected = "", at = 0
  while at < text.size {
    is_found = stands_at(sought, text, at)
    expected.add(if is_found { "*" } else { text[at].typed })
    at += if is_found { sought.size } else { 1 }
  }

  expect starred(typed_out(sought), typed_out(text)) == expected
  expect Search(typed_out(sought)).is_in(typed_out(text)) == expected.has('*')
}

test "a search agrees with trying each place in turn" (
  first: Glyph,
  others: List<Glyph>,
  fillers: List<List<Glyph>>,
) {
  sought = [first] + others
  expect_as_modeled(sought, fillers.flat_map(filler => filler + sought))
}

test "a search agrees with trying each place in turn, for every piece of every short text" {
  base = Glyph.all.size
  for number in 0..base.pow(4) {
    text = List.filled_by(4, place => Glyph.all[number / base.pow(place) % base])
    for start in 0..text.size {
      for end in start + 1..=text.size { expect_as_modeled(text[start..end], text) }
    }
  }
}
