// A model of someone who has only the printed page. It goes by the punctuation and by its own lists
// of words, and calls none of the program's code.

const negatives: List<Text> = [
  "untrue", "lie", "not", "fool", "never", "nonsense", "myth", "doubt", "hardly", "unlikely",
]

const openers: List<Text> = [
  "and", "besides", "what is more", "and another thing", "between you and me", "but", "yet",
  "all the same",
]

const refusals: List<Text> = [
  "i will not", "i refuse to", "i would rather not", "i see no reason to",
]

const pretenses: List<Text> = ["pretend", "make believe", "kid myself"]

pub fn bare(line: Str) -> Text { line.lower_ascii().trim_chars(ascii_set(" .,:?")) }

// The tests' statements all begin this way, and no phrase does.
pub fn is_statement(line: Str) -> Bool { bare(line).starts_with("she ") }

// The indented lines under a heading.
pub fn section(page: [Text], heading: Str) -> List<Text> {
  var lines = List<Text>()
  start = page.find_where(line => line.starts_with(heading)) else return lines
  for line in page[start + 1..] {
    if not line.starts_with("  ") { break }
    lines.push(line.trim())
  }

  lines
}

// Whether each statement is affirmed. It's none if the poem isn't made of whole sentences.
pub fn hear(poem: [Text]) -> Map<Text, Bool>? {
  var heard = Map<Text, Bool>(), sentence = List<Text>()
  for line in poem {
    sentence.push(line)
    if not line.ends_with(".") { continue }

    if sentence[0][0] is not 'A'..='Z' { return none }
    if is_statement(line) {
      heard[bare(line)] = try is_affirming(sentence[..sentence.size - 1].map(lead => bare(lead)))
    } else if not is_aside(sentence) {
      return none
    }

    sentence.clear()
  }

  if sentence.is_empty() { heard } else { none }
}

fn is_aside(lines: [Text]) -> Bool {
  [question, answer] = lines else return false
  question.ends_with("?") and pretenses.has(bare(question)) and refusals.has(bare(answer))
}

fn is_affirming(leads: [Text]) -> Bool? {
  var denials = 0
  for at, lead in leads {
    if refusals.has(lead) {
      if not pretenses.has(try leads.get(at + 1)) { return none }
      denials += 1
    } else if pretenses.has(lead) {
      if not refusals.has(try leads.get(at - 1)) { return none }
    } else if openers.has(lead) {
      if at > 0 { return none }
    } else if lead.words().any(word => negatives.has(word)) {
      denials += 1
    }
  }

  denials % 2 == 0
}

// Whether each statement is affirmed, according to a paraphrase.
pub fn hear_paraphrase(sentences: [Text]) -> Map<Text, Bool> {
  Map.of(sentences, sentence => {
    (opening, statement) = sentence.cut_text(" that ")
    (bare(statement else ""), opening is "I'm sure" | "I suspect")
  })
}
