// Gives each reading its own capitals and punctuation.
import unicode
import ./grammar { Progress }
import ./poems { Line, Poem }
import ./statements { Direction }

// A line as it's printed. Its number counts from the top of the poem, in both readings.
pub data Verse { number: Int, line: Line, is_capitalized: Bool, mark: Text }

pub fn Verse.text(self) -> Text {
  words = @line.words()
  (if @is_capitalized { capitalized(words) } else { words }) + @mark
}

// Any opening quotation mark is passed over.
fn capitalized(words: Str) -> Text {
  (opening, rest) = unicode.split_prefix_where(words, unicode.is_punctuation_or_symbol)
  (first, size) = rest.bytes.decode_char(0) else return words
  "{opening}{unicode.title_char(first)}{rest[size..]}"
}

// A statement needs no full stop if it ends with a quoted one, as in: she shouts "Stop!"
pub fn full_stop(words: Str) -> Text {
  (unquoted, _) = unicode.split_suffix_where(words, c => c is '"' | '\'' | '”' | '’')
  if unquoted.last_bytes(1) is "." | "!" | "?" { "" } else { "." }
}

// The progress is the speaker's once the line has been read.
fn mark_after(line: Line, progress: Progress, is_last: Bool) -> Text {
  match line {
    :statement(statement) => full_stop(statement.words)
    :phrase(_) if progress is :between_sentences => "."
    :phrase(_) if progress is :asking => "?"
    :phrase(_) if is_last => "..."
    :phrase(phrase) => phrase.mark
  }
}

pub fn reading(poem: Poem, direction: Direction) -> List<Verse> {
  lines = poem.lines()
  var verses = List<Verse>(), progress = Progress.between_sentences
  for done in 0..lines.size {
    at = if direction is :downward { done } else { lines.size - 1 - done }
    is_capitalized = progress is :between_sentences
    progress = match lines[at] {
      :statement(_) => :between_sentences
      :phrase(phrase) => progress.after(phrase.role)
    }

    mark = mark_after(lines[at], progress, is_last: done == lines.size - 1)
    verses.push(Verse { number: at + 1, line: lines[at], is_capitalized, mark })
  }

  verses
}

pub proof fn readings_mirror_each_other(poem: Poem) {
  claim reading(poem, :downward).map(verse => verse.line) == poem.lines()
  claim reading(poem, :upward).map(verse => verse.line) == poem.lines().reversed()
}
