// Lays out the poems, their paraphrases and their flags, as lines to print.
import ./flags { Flag }
import ./paraphrases
import ./phrasebooks { Phrasebook }
import ./phrases { Role }
import ./poems { Line, Poem }
import ./statements { Direction }
import ./verses { Verse }

pub type Style = numbered | clean

table speaker(direction: Direction) -> Str {
  :downward => "complainer"
  :upward   => "admirer"
}

pub spec fn is_margin(margin: [u8], number: Int, style: Style) -> Bool {
  match style {
    :clean => margin == "  "
    :numbered => any indent in 0..margin.size {
      margin == repeated_byte(' ', indent) + signed_decimal(number) + "  "
    }
  }
}

// The row is a margin and then the line's words, apart from capitals and punctuation.
pub spec fn is_row_for(row: [u8], line: Line, number: Int, style: Style) -> Bool {
  any start in 0..=row.size {
    is_margin(row[..start], number, style) and verses.is_written_as(row[start..], line.words())
  }
}

// The page has each line once from the top and once from the bottom, and only headings besides.
pub spec fn shows_both_ways(page: [Text], lines: [Line], style: Style) -> Bool {
  upward = lines.size + 2
  page.size == 2 * upward
    and page[0] == ""
    and page[1] == "Read downward, by the complainer:"
    and page[upward] == ""
    and page[upward + 1] == "Read upward, by the admirer:"
    and every at, line in lines {
      is_row_for(page[2 + at], line, at + 1, style)
        and is_row_for(page[page.size - 1 - at], line, at + 1, style)
    }
}

pub fn both_poems(poem: Poem, style: Style) -> List<Text> {
  claim shows_both_ways(result, poem.layout(), style)

  one_poem(poem, :downward, style) + one_poem(poem, :upward, style)
}

fn one_poem(poem: Poem, direction: Direction, style: Style) -> List<Text> {
  claim result.size == poem.layout().size + 2
  claim result[0] == "" and result[1] == "Read {direction.name}, by the {speaker(direction)}:"
  claim every at, line in poem.layout() {
    is_row_for(
      result[if direction is :downward { 2 + at } else { result.size - 1 - at }],
      line,
      at + 1,
      style,
    )
  }

  reading = verses.reading(poem, direction)
  width = "{reading.size}".size
  heading: List<Text> = ["", "Read {direction.name}, by the {speaker(direction)}:"]
  heading + reading.map(verse => row(verse, width, style))
}

fn row(verse: Verse, width: Int, style: Style) -> Text {
  claim if verses.is_mark(verse.mark) { is_row_for(result, verse.line, verse.number, style) }

  margin(verse.number, width, style) + verse.text()
}

fn margin(number: Int, width: Int, style: Style) -> Text {
  claim is_margin(result, number, style)

  if style is :clean { return "  " }

  digits = "{number}"
  spec padding = max(width - digits.char_count(), 0)
  prove "  ".bytes + repeated_byte(' ', padding) == repeated_byte(' ', padding + 2)
  "  {digits.pad_start(width)}  "
}

// Under a heading, the rows are an indented paraphrase that's true to this reading.
pub spec fn shows_paraphrase(rows: [Text], poem: Poem, direction: Direction) -> Bool {
  rows.size == poem.statements.size + 2
    and rows[0] == ""
    and rows[1]
      == (if direction is :downward {
        "What the complainer has said:"
      } else {
        "What the admirer has said:"
      })
    and rows[2..].all(row => row.starts_with("  "))
    and paraphrases.is_true_to(rows[2..].map(row => row.bytes[min(2, row.size)..]), poem, direction)
}

pub spec fn shows_both_paraphrases(page: [Text], poem: Poem) -> Bool {
  shows_paraphrase(page[..page.size / 2], poem, :downward)
    and shows_paraphrase(page[page.size / 2..], poem, :upward)
}

pub fn both_paraphrases(poem: Poem) -> List<Text> {
  claim shows_both_paraphrases(result, poem)

  one_paraphrase(poem, :downward) + one_paraphrase(poem, :upward)
}

fn one_paraphrase(poem: Poem, direction: Direction) -> List<Text> {
  claim shows_paraphrase(result, poem, direction)

  heading: List<Text> = ["", "What the {speaker(direction)} has said:"]
  sentences = paraphrases.paraphrase(poem, direction)
  rows = sentences.map(sentence => "  {sentence}")
  prove rows.map(row => row.bytes[min(2, row.size)..]) == sentences.map(sentence => sentence.bytes)
  heading + rows
}

// The two poems, and then the two paraphrases.
pub spec fn shows_everything(page: [Text], poem: Poem, style: Style) -> Bool {
  middle = page.size - 2 * (poem.statements.size + 2)
  middle >= 0
    and shows_both_ways(page[..middle], poem.layout(), style)
    and shows_both_paraphrases(page[middle..], poem)
}

pub fn everything(poem: Poem, style: Style) -> List<Text> {
  claim shows_everything(result, poem, style)

  both_poems(poem, style) + both_paraphrases(poem)
}

// One line for each flag.
pub fn warnings(poem: Poem) -> List<Text> {
  claim result.is_empty() == flags.is_sound(poem)

  flags.find(poem).map(flag => "! Read {flag.direction.name}, {explain(poem, flag)}")
}

fn explain(poem: Poem, flag: Flag) -> Text {
  run = poem.run(flag.gap, flag.direction).map(phrase => Text(phrase.words()))
  above = poem.lines_above(flag.gap)

  // The numbers of the gap's first line and of the line after it, as they're read.
  (first, next, step) = match flag.direction {
    :downward => (above + 1, above + run.size + 1, 1)
    :upward => (above + run.size, above, -1)
  }

  if flag.problem is :dangles {
    return "the poem is left dangling at line {next - step}: \"{run.join(" / ")}\"."
  }

  statement = poem.statement_after(flag.gap, flag.direction)
    else panic("only a dangling gap has no statement after it")
  if flag.problem is :tangled {
    return "lines {first} to {next} make no sentence: \"{run.join(" / ")} / {statement.words}\"."
  }

  is_believed = statement.is_believed(flag.direction)
  (got, wanted) = if is_believed { ("denied", "affirmed") } else { ("affirmed", "denied") }
  "line {next} is {got}, but you asked for it to be {wanted}: \"{statement.words}\"."
}

table heading(role: Role) -> Str {
  :denial     => "Denials turn the next statement around. Two of them cancel:"
  :doubt      => "Doubts are tentative denials:"
  :hedge      => "Hedges make the speaker tentative:"
  :assurance  => "Assurances change nothing:"
  :connective => "Connectives have to begin a sentence, in both readings:"
  :contrast   => "So do contrasts:"
  :refusal    => "A hinge denies in only one direction. It's one of these refusals:"
  :pretense   => "and one of these. \"I will not / pretend\" denies, and \"Pretend? / I will not.\" doesn't:"
}

pub fn phrasebook(book: Phrasebook) -> List<Text> {
  var page = List<Text>()
  for role in Role.all {
    page.push(heading(role))
    for phrase in book.with_role(role) {
      page.push("  {phrase.words()}{if phrase is :taught(_) { " (yours)" } else { "" }}")
    }
  }

  page
}
