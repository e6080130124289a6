// Gives each reading its own capitals and punctuation.
import unicode
import ./characters { is_closing_quote }
import ./flags { is_sound, progress_through }
import ./grammar { Progress }
import ./poems { Line, Poem }
import ./statements { Direction }

// A line as it's printed. Its number counts from the top of the poem, in both readings.
pub data Verse { number: Int, line: Line, is_capitalized: Bool, mark: Text }

// The punctuation that a reading may put after a line.
pub spec fn is_mark(mark: [u8]) -> Bool { mark is "" | "." | "?" | "..." | "," | ":" }

// The text is the words, with at most one letter changed to its capital.
pub spec fn differs_by_a_capital(text: [u8], words: Str) -> Bool {
  text == words.bytes or any at in 0..words.size {
    words.bytes.decode_char(at) is some((letter, size))
      and text
        == words.bytes[..at] + utf8_of(Int(unicode.title_char(letter))) + words.bytes[at + size..]
  }
}

// The spec's "apart from capitals and punctuation".
pub spec fn is_written_as(text: [u8], words: Str) -> Bool {
  any end in 0..=text.size {
    differs_by_a_capital(text[..end], words) and is_mark(text[end..])
  }
}

pub fn Verse.text(self) -> Text {
  claim if is_mark(@mark) { is_written_as(result, @line.words()) }
  claim if not @is_capitalized { result.bytes == @line.words().bytes + @mark.bytes }

  words = @line.words()
  written = if @is_capitalized { capitalized(words) } else { words }
  prove (written.bytes + @mark.bytes)[written.size..] == @mark.bytes
  written + @mark
}

// Any opening quotation mark is passed over.
fn capitalized(words: Str) -> Text {
  claim differs_by_a_capital(result, words)

  (opening, rest) = unicode.split_prefix_where(words, unicode.is_punctuation_or_symbol)
  (first, size) = rest.bytes.decode_char(0) else return words
  "{opening}{unicode.title_char(first)}{rest[size..]}"
}

// A statement needs no full stop if it ends with a quoted one, as in: she shouts "Stop!"
// Unlike the other stops, a quoted "…" is still followed by one.
pub fn full_stop(words: Str) -> Text {
  claim result is "" | "."

  (unquoted, _) = unicode.split_suffix_where(words, is_closing_quote)
  if unquoted.last_bytes(1) is "." | "!" | "?" { "" } else { "." }
}

// The progress is the speaker's before the line is read. Only a refusal can answer a question.
fn begins_sentence(line: Line, progress: Progress) -> Bool {
  match progress {
    :between_sentences => true
    :asking => line is :phrase(phrase) and phrase.role() is :refusal
    :leading_in(_) | :refusing(_) | :tangled => false
  }
}

// The progress is the speaker's once the line has been read.
fn mark_after(line: Line, progress: Progress, is_last: Bool) -> Text {
  claim is_mark(result)

  match line {
    :statement(statement) => full_stop(statement.words)
    :phrase(_) if progress is :between_sentences => "."
    :phrase(_) if progress is :asking => "?"
    :phrase(_) if is_last => "..."
    :phrase(phrase) => phrase.mark()
  }
}

// Whether a verse is the first, or follows a statement, a full stop or a question mark.
spec fn follows_a_stop(verses: [Verse], at: Int) -> Bool {
  require 0 <= at < verses.size

  at == 0 or verses[at - 1].line is :statement(_) or verses[at - 1].mark is "." | "?"
}

// Whether a verse follows a question, and isn't the refusal that would answer it.
spec fn ignores_a_question(verses: [Verse], at: Int) -> Bool {
  require 0 <= at < verses.size

  at > 0
    and verses[at - 1].mark == "?"
    and not (verses[at].line is :phrase(phrase) and phrase.role() is :refusal)
}

pub fn reading(poem: Poem, direction: Direction) -> List<Verse> {
  claim result.size == poem.layout().size
  claim every done, verse in result {
    verse.number == (if direction is :downward { done + 1 } else { result.size - done })
      and verse.line == poem.layout()[verse.number - 1]
      and is_mark(verse.mark)
  }

  // Each sentence gets a capital, and no other line does. An answer is a sentence of its own.
  claim every at, verse in result {
    verse.is_capitalized == (follows_a_stop(result, at) and not ignores_a_question(result, at))
  }

  // The harm, going by the punctuation alone: a poem with no flags needs no capital put right.
  claim if is_sound(poem) {
    every at, verse in result { verse.is_capitalized == follows_a_stop(result, at) }
  }

  proof if is_sound(poem) { flags.sound_poems_make_sense(poem) }
  spec in_order = if direction is :downward { poem.layout() } else { poem.layout().reversed() }
  lines = poem.lines()
  var verses = List<Verse>(), progress = Progress.between_sentences
  for done in 0..lines.size {
    invariant verses.size == done
    invariant every earlier, verse in verses {
      verse.number == (if direction is :downward { earlier + 1 } else { lines.size - earlier })
        and verse.line == lines[verse.number - 1]
        and is_mark(verse.mark)
    }

    invariant every earlier, verse in verses {
      verse.is_capitalized
        == (follows_a_stop(verses, earlier) and not ignores_a_question(verses, earlier))
    }

    // The last verse shows whether a sentence has ended, and whether it was a question.
    invariant (progress is :asking) == (done > 0 and verses[done - 1].mark == "?")
    invariant (progress is :between_sentences)
      == (done == 0 or verses[done - 1].line is :statement(_) or verses[done - 1].mark == ".")

    // Every question has been answered, for as long as the reading makes sense.
    invariant progress_through(in_order[..done]) is :tangled
      or (progress_through(in_order[..done]) == progress
        and every earlier in 0..done { not ignores_a_question(verses, earlier) })

    at = if direction is :downward { done } else { lines.size - 1 - done }
    is_capitalized = begins_sentence(lines[at], progress)
    progress = match lines[at] {
      :statement(_) => :between_sentences
      :phrase(phrase) => progress.after(phrase.role())
    }

    mark = mark_after(lines[at], progress, is_last: done == lines.size - 1)
    verses.push(Verse { number: at + 1, line: lines[at], is_capitalized, mark })
  }

  verses
}

pub proof fn readings_mirror_each_other(poem: Poem) {
  claim reading(poem, :downward).map(verse => verse.line) == poem.lines()
  claim reading(poem, :upward).map(verse => verse.line) == poem.lines().reversed()
}
