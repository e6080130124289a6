// A model of someone who has only the printed page. It goes by the punctuation and by its own lists
// of words, and calls none of the program's code. It also knows the phrases that the tests teach.

const negatives: List<Text> = [
  "untrue", "lie", "not", "fool", "never", "nonsense", "myth", "doubt", "hardly", "unlikely",
  "pigs", "fib", "amazed",
]

const wavering: List<Text> = [
  "doubt", "hardly", "unlikely", "suspect", "dare", "seems", "feeling", "amazed", "rumor",
]

const openers: List<Text> = [
  "and", "besides", "what is more", "and another thing", "between you and me", "but", "yet",
  "all the same", "and mind you", "also", "then again",
]

const refusals: List<Text> = [
  "i will not", "i refuse to", "i would rather not", "i see no reason to", "i won't", "i shan't",
  "you can't make me", "'tis not for me to",
]

const pretenses: List<Text> = ["pretend", "make believe", "kid myself", "play along", "imagine"]

pub fn bare(line: Str) -> Text { line.lower_ascii().trim_chars(ascii_set(" .,:?")) }

// The tests' statements all begin this way, and no phrase does.
pub fn is_statement(line: Str) -> Bool { bare(line).starts_with("she ") }

// The indented lines under a heading.
pub fn section(page: [Text], heading: Str) -> List<Text> {
  var lines = List<Text>()
  start = page.find_where(line => line.starts_with(heading)) else return lines
  for line in page[start + 1..] {
    if not line.starts_with("  ") { break }
    lines.push(line.trim())
  }

  lines
}

// What a speaker is heard to say of a statement, and how a paraphrase should put that.
pub table Belief | is_affirming: Bool? | wording: Str {
  certain        | true                | "I'm sure that"
  inclined       | true                | "I suspect that"
  disinclined    | false               | "I doubt that"
  opposed        | false               | "I deny that"
  garbled        | none                | "I can't get out whether"
}

// The beliefs are in the order that they're heard.
pub data Hearing { beliefs: Map<Text, Belief>, is_finished: Bool }

// A sentence that makes no sense doesn't stop the listener from following the next one.
pub fn hear(poem: [Text]) -> Hearing {
  var beliefs = Map<Text, Belief>(), sentence = List<Text>()
  for at, line in poem {
    is_answer = sentence is [question] and question.ends_with("?") and refusals.has(bare(line))
    expect (line.trim_prefix("'")[0] is 'A'..='Z')
      == (sentence.is_empty() or is_answer or line.first_bytes(2) is "I " | "I'")
    if is_statement(line) {
      expect line.ends_with(".")
      beliefs[bare(line)] = belief_after(sentence.map(lead => bare(lead)))
      sentence.clear()
    } else {
      sentence.push(line)
      expect line.ends_with("?") == (sentence.size == 1 and pretenses.has(bare(line)))
      if is_aside(sentence) {
        sentence.clear()
      } else if line.ends_with(".") {
        expect at == poem.size - 1 and line.ends_with("...")
      }
    }
  }

  Hearing { beliefs, is_finished: sentence.is_empty() }
}

fn is_aside(lines: [Text]) -> Bool {
  [question, answer] = lines else return false
  pretenses.has(bare(question))
    and question.ends_with("?")
    and refusals.has(bare(answer))
    and answer.ends_with(".")
}

fn belief_after(leads: [Text]) -> Belief {
  var denials = 0
  for at, lead in leads {
    if refusals.has(lead) {
      if not pretenses.has(leads.get(at + 1) else "") { return :garbled }
      denials += 1
    } else if pretenses.has(lead) {
      if not refusals.has(leads.get(at - 1) else "") { return :garbled }
    } else if openers.has(lead) {
      if at > 0 { return :garbled }
    } else if lead.words().any(word => negatives.has(word)) {
      denials += 1
    }
  }

  wavers = leads.any(lead => lead.words().any(word => wavering.has(word)))
  if denials % 2 == 0 {
    if wavers { :inclined } else { :certain }
  } else {
    if wavers { :disinclined } else { :opposed }
  }
}

// The paraphrase that would be true to what was heard.
pub fn Hearing.paraphrase(self) -> List<Text> {
  var sentences = List<Text>()
  for belief in Belief.all {
    for words, heard in @beliefs {
      if heard == belief { sentences.push("{belief.wording} {words}.") }
    }
  }

  sentences
}
