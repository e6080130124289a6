// A poem is stored once, and read in two directions.
import ./grammar { Stance, follow }
import ./phrasebooks { Phrasebook }
import ./phrases { Phrase }
import ./statements { Direction, Statement, is_same, times_said }

pub type Line = statement(Statement) | phrase(Phrase)

pub fn Line.words(self) -> Text {
  claim if self is :statement(statement) { result == statement.words }
  claim if self is :phrase(phrase) { result == phrase.words() }

  match self {
    :statement(statement) => statement.words
    :phrase(phrase) => phrase.words()
  }
}

pub spec fn times_written(lines: [Line], statement: Statement) -> Int {
  lines.count(line => line is :statement(other) and is_same(other, statement))
}

// A phrase has to be in the phrasebook, and a statement mustn't be.
pub spec fn Line.fits(self, book: Phrasebook) -> Bool {
  match self {
    :statement(statement) => not book.has_words(statement.words)
    :phrase(phrase) => book.has(phrase)
  }
}

// A gap holds the phrases between two statements, or at an end. Gap n is just above statement n.
pub type Poem {
  pub readonly statements: List<Statement> = [],
  pub readonly gaps: List<List<Phrase>> = [[]],
}
  claim @gaps.size == @statements.size + 1

pub spec fn Poem.has_phrases_from(self, book: Phrasebook) -> Bool {
  every gap in @gaps {
    every phrase in gap { book.has(phrase) }
  }
}

// Every phrase in the poem is in the phrasebook, and no statement is.
pub spec fn Poem.fits(self, book: Phrasebook) -> Bool {
  @has_phrases_from(book) and every statement in @statements { not book.has_words(statement.words) }
}

pub fn Poem.empty() -> Poem { Poem {} }

pub fn Poem.of(lines: [Line]) -> Poem {
  claim every said: Statement {
    times_said(result.statements, said) == times_written(lines, said)
  }

  claim every statement in result.statements { lines.has(:statement(statement)) }
  claim every gap in result.gaps {
    every phrase in gap { lines.has(:phrase(phrase)) }
  }

  var statements = List<Statement>(), gaps = List<List<Phrase>>(), gap = List<Phrase>()
  for line in lines {
    match line {
      :phrase(phrase) => gap.push(phrase)
      :statement(statement) => {
        gaps.push(replace(edit gap, []))
        statements.push(statement)
      }
    }
  }

  gaps.push(gap)
  Poem { statements, gaps }
}

// A gap's lines, and the statement below it if there is one.
pub spec fn Poem.passage(self, gap: Int) -> [Line] {
  (@gaps.get(gap) else []).map(phrase => Line.phrase(phrase))
    + if @statements.get(gap) is some(statement) { [Line.statement(statement)] } else { [] }
}

pub spec fn Poem.layout(self) -> [Line] { range_list(0, @gaps.size).flat_map(gap => @passage(gap)) }

// The lines from top to bottom.
pub fn Poem.lines(self) -> List<Line> {
  claim result == @layout()
  claim every said: Statement { times_written(result, said) == times_said(@statements, said) }
  claim every line in result {
    match line {
      :statement(statement) => @statements.has(statement)
      :phrase(phrase) => @gaps.any(gap => gap.has(phrase))
    }
  }

  var lines = List<Line>()
  for at, gap in @gaps {
    // The lines so far are the passages above this gap.
    invariant lines == range_list(0, at).flat_map(done => @passage(done))
    invariant every said: Statement {
      times_written(lines, said) == times_said(@statements[..min(at, @statements.size)], said)
    }

    for phrase in gap { lines.push(:phrase(phrase)) }
    if at < @statements.size { lines.push(:statement(@statements[at])) }
  }

  lines
}

// A gap's phrases, in the order that they're read.
pub fn Poem.run(self, gap: Size, direction: Direction) -> List<Phrase> {
  require gap < @gaps.size

  match direction {
    :downward => @gaps[gap]
    :upward => @gaps[gap].reversed()
  }
}

// The statement that's read after a gap, or none if the reading ends there.
pub fn Poem.statement_after(self, gap: Size, direction: Direction) -> read Statement? {
  match direction {
    :downward => @statements.get(gap)
    :upward => @statements.get(gap - 1)
  }
}

// What a speaker does with the statement after a gap. It's none if the gap makes no sense.
pub fn Poem.stance(self, gap: Size, direction: Direction) -> Stance? {
  require gap < @gaps.size

  follow(@run(gap, direction)).stance()
}

pub fn Poem.has_phrase(self, phrase: Phrase) -> Bool { @gaps.any(gap => gap.has(phrase)) }

pub fn Poem.set_gap(edit self, gap: Size, take run: List<Phrase>) {
  require gap < @gaps.size

  @gaps[gap] = run
}

pub fn Poem.set_statements(edit self, take statements: List<Statement>) {
  require statements.size == @statements.size

  @statements = statements
}

// Puts a statement just below a gap, and leaves an empty gap below it.
pub fn Poem.insert(edit self, gap: Size, take statement: Statement) {
  require gap < @gaps.size

  @statements.insert(gap, statement)
  @gaps.insert(gap + 1, [])
}

// Removes a statement, along with the gap below it.
pub fn Poem.remove(edit self, at: Size) {
  require at < @statements.size

  _ = @statements.remove(at)
  _ = @gaps.remove(at + 1)
}

// The number of lines above a gap.
pub fn Poem.lines_above(self, gap: Size) -> Int {
  require gap < @gaps.size

  // So it's the line number of the statement just above the gap.
  claim if gap > 0 {
    1 <= result <= @layout().size and @layout()[result - 1] == :statement(@statements[gap - 1])
  }

  proof @passages_above(gap)
  prove range_list(0, @gaps.size) == range_list(0, gap) + range_list(gap, @gaps.size)
  gap + @gaps[..gap].sum(phrases => phrases.size)
}

// Each passage above a gap is some phrases and then a statement.
proof fn Poem.passages_above(self, gap: Size) {
  require gap < @gaps.size

  spec above = range_list(0, gap).flat_map(at => @passage(at))
  claim above.size == gap + @gaps[..gap].sum(phrases => phrases.size)
  claim if gap > 0 { above.last() == Line.statement(@statements[gap - 1]) }

  if gap > 0 { @passages_above(gap - 1) }
}
