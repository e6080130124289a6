// Lays out the poems, their paraphrases and their flags, as lines to print.
import ./flags { Flag }
import ./paraphrases
import ./phrases { Role }
import ./poems { Poem }
import ./statements { Direction }
import ./verses

pub type Style = numbered | clean

table speaker(direction: Direction) -> Str {
  :downward => "complainer"
  :upward   => "admirer"
}

pub fn both_poems(poem: Poem, style: Style) -> List<Text> {
  var page = List<Text>()
  for direction in Direction.all {
    page.append(["", "Read {direction.name}, by the {speaker(direction)}:"])
    reading = verses.reading(poem, direction)
    width = "{reading.size}".size
    for verse in reading {
      margin = if style is :numbered { "{verse.number}".pad_start(width) + "  " } else { "" }
      page.push("  {margin}{verse.text()}")
    }
  }

  page
}

pub fn both_paraphrases(poem: Poem) -> List<Text> {
  Direction.all.flat_map(direction => {
    heading: List<Text> = ["", "What the {speaker(direction)} has said:"]
    heading + paraphrases.paraphrase(poem, direction).map(sentence => "  {sentence}")
  })
}

// One line for each flag.
pub fn warnings(poem: Poem) -> List<Text> {
  claim result.is_empty() == flags.is_sound(poem)

  flags.find(poem).map(flag => "! Read {flag.direction.name}, {explain(poem, flag)}")
}

fn explain(poem: Poem, flag: Flag) -> Text {
  run = poem.run(flag.gap, flag.direction).map(phrase => Text(phrase.words))
  above = poem.lines_above(flag.gap)

  // The numbers of the gap's first line and of the line after it, as they're read.
  (first, next, step) = match flag.direction {
    :downward => (above + 1, above + run.size + 1, 1)
    :upward => (above + run.size, above, -1)
  }

  if flag.problem is :dangles {
    return "the poem is left dangling at line {next - step}: \"{run.join(" / ")}\"."
  }

  statement = poem.statement_after(flag.gap, flag.direction)
    else panic("only a dangling gap has no statement after it")
  if flag.problem is :tangled {
    return "lines {first} to {next} make no sentence: \"{run.join(" / ")} / {statement.words}\"."
  }

  is_believed = statement.is_believed(flag.direction)
  (got, wanted) = if is_believed { ("denied", "affirmed") } else { ("affirmed", "denied") }
  "line {next} is {got}, but you asked for it to be {wanted}: \"{statement.words}\"."
}

table heading(role: Role) -> Str {
  :denial     => "Denials turn the next statement around. Two of them cancel:"
  :doubt      => "Doubts are tentative denials:"
  :hedge      => "Hedges make the speaker tentative:"
  :assurance  => "Assurances change nothing:"
  :connective => "Connectives have to begin a sentence, in both readings:"
  :contrast   => "So do contrasts:"
  :refusal    => "A hinge denies in only one direction. It's one of these refusals:"
  :pretense   => "and one of these. \"I will not / pretend\" denies, and \"Pretend? / I will not.\" doesn't:"
}

pub fn phrasebook() -> List<Text> {
  var page = List<Text>()
  for role in Role.all {
    page.push(heading(role))
    for phrase in phrases.with_role(role) { page.push("  {phrase.words}") }
  }

  page
}
