// The writer's own edits. They do just what they say, even if that breaks the poem.
import ./commands { Edit, Objection }
import ./phrasebooks { Phrasebook }
import ./poems { Line, times_written }
import ./statements { Statement }

pub fn apply(take lines: List<Line>, by_hand: Edit, book: Phrasebook) -> List<Line> {
  // No edit makes a statement appear twice.
  claim if succeeds {
    every said: Statement {
      times_written(result, said) <= max(times_written(old lines, said), 1)
    }
  }

  claim if succeeds and (every line in old lines { line.fits(book) }) {
    every line in result { line.fits(book) }
  }

  match by_hand {
    :insert(number, typed) => {
      phrase = commands.look_up_phrase(typed, book)
      lines.insert(position(number, lines.size + 1), :phrase(phrase))
    }
    :delete(number) => _ = lines.remove(position(number, lines.size))
    :move(from, to) => {
      target = position(to, lines.size)
      line = lines.remove(position(from, lines.size))
      lines.insert(target, line)
    }
    :swap(first, second) => lines.swap(position(first, lines.size), position(second, lines.size))
    :reword(number, typed) => {
      at = position(number, lines.size)
      lines[at] = reworded(lines, at, typed, book)
    }
  }

  lines
}

fn position(number: Int, last: Int) -> Size {
  claim if succeeds { result == number - 1 and result < last }

  if last == 0 {
    fail Objection { message: "There are no lines to edit yet." }
  }

  if number < 1 or number > last {
    fail Objection { message: "That needs a line number from 1 to {last}." }
  }

  number - 1
}

// A statement keeps its believers.
fn reworded(lines: [Line], at: Size, typed: Str, book: Phrasebook) -> Line {
  :statement(earlier) = lines[at] else return :phrase(commands.look_up_phrase(typed, book))
  statement = Statement { ..earlier, words: commands.statement_words(typed, book) }
  twin = lines.find_where(line => line is :statement(other) and other.has_words_of(statement))
  if twin is some(other_at) and other_at != at {
    fail Objection { message: "Line {other_at + 1} already says that." }
  }

  :statement(statement)
}
