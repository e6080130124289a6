// Finds where a poem doesn't do what the writer asked.
import ./grammar { Progress, follow, progress_after }
import ./phrases { Phrase }
import ./poems { Line, Poem }
import ./statements { Direction }

pub type Problem =
  | dangles    // the reading ends in the middle of a sentence
  | tangled    // the phrases before a statement make no sentence
  | wrong_way  // a statement is affirmed where it should be denied, or the other way around

pub data Flag { gap: Size, direction: Direction, problem: Problem }

// What a reading needs from a gap.
pub type Need = affirmation | denial | ending

pub spec fn affirms(run: [Phrase], is_believed: Bool) -> Bool {
  progress_after(run).stance() is some(stance) and stance.affirms == is_believed
}

// The spec's rule: each statement is affirmed or denied in each direction as the writer asked, and
// both readings end at the end of a sentence.
pub spec fn is_sound(poem: Poem) -> Bool {
  progress_after(poem.gaps[poem.statements.size]) is :between_sentences
    and progress_after(poem.gaps[0].reversed()) is :between_sentences
    and every at, statement in poem.statements {
      affirms(poem.gaps[at], statement.believers is :down | :both)
        and affirms(poem.gaps[at + 1].reversed(), statement.believers is :up | :both)
    }
}

pub fn need_at(poem: Poem, gap: Size, direction: Direction) -> Need {
  statement = poem.statement_after(gap, direction) else return :ending
  if statement.is_believed(direction) { :affirmation } else { :denial }
}

pub spec fn meets(run: [Phrase], need: Need) -> Bool {
  match need {
    :affirmation => affirms(run, true)
    :denial => affirms(run, false)
    :ending => progress_after(run) is :between_sentences
  }
}

// Whether a gap does its job in both directions.
pub spec fn serves(poem: Poem, gap: Size) -> Bool {
  meets(poem.gaps[gap], need_at(poem, gap, :downward))
    and meets(poem.gaps[gap].reversed(), need_at(poem, gap, :upward))
}

pub proof fn sound_if_every_gap_serves(poem: Poem) {
  claim is_sound(poem) == every gap in 0..poem.gaps.size { serves(poem, gap) }
}

fn problem_with(run: [Phrase], need: Need) -> Problem? {
  claim (result is none) == meets(run, need)

  progress = follow(run)
  if need is :ending {
    return if progress is :between_sentences { none } else { :dangles }
  }

  stance = progress.stance() else return :tangled
  if stance.affirms == (need is :affirmation) { none } else { :wrong_way }
}

pub fn at_gap(poem: Poem, gap: Size) -> List<Flag> {
  require gap < poem.gaps.size
  claim result.is_empty() == serves(poem, gap)

  var flags = List<Flag>()
  for direction in [Direction.downward, Direction.upward] {
    if problem_with(poem.run(gap, direction), need_at(poem, gap, direction)) is some(problem) {
      flags.push(Flag { gap, direction, problem })
    }
  }

  flags
}

pub fn find(poem: Poem) -> List<Flag> {
  // A broken poem is always flagged, and a sound one never is.
  claim result.is_empty() == is_sound(poem)

  var flags = List<Flag>()
  for gap in 0..poem.gaps.size {
    invariant flags.is_empty() == every done in 0..gap { serves(poem, done) }

    flags.append(at_gap(poem, gap))
  }

  flags
}

// The harm, stated without the grammar: a sound poem never stops on a connective, a denial or a
// hedge. If a phrase is the last line of a reading, it's the answer in "Pretend? I will not."
pub proof fn sound_poems_never_dangle(poem: Poem) {
  require is_sound(poem)
  claim if poem.gaps[poem.statements.size] is [.., before, last] {
    before.role() == :pretense and last.role() == :refusal
  }

  claim if poem.gaps[0] is [last, before, ..] {
    before.role() == :pretense and last.role() == :refusal
  }

  claim poem.gaps[0].size != 1 and poem.gaps[poem.statements.size].size != 1
}

// Where a speaker is after some lines. It stays tangled once any of them has made no sense.
pub spec fn progress_through(lines: [Line]) -> Progress {
  last = lines.last() else return :between_sentences
  before = progress_through(lines[..lines.size - 1])
  match last {
    :statement(_) => if before.stance() is none { :tangled } else { :between_sentences }
    :phrase(phrase) => before.after(phrase.role())
  }
}

// Soundness is stated gap by gap. This says that each reading makes sense from end to end.
pub proof fn sound_poems_make_sense(poem: Poem) {
  require is_sound(poem)
  claim progress_through(poem.layout()) is :between_sentences
  claim progress_through(poem.layout().reversed()) is :between_sentences

  sense_downward(poem, poem.gaps.size)
  sense_upward(poem, 0)
}

// The passages above a gap end at the end of a sentence.
proof fn sense_downward(poem: Poem, gap: Int) {
  require is_sound(poem), 0 <= gap <= poem.gaps.size
  claim progress_through(range_list(0, gap).flat_map(at => poem.passage(at))) is :between_sentences

  if gap > 0 {
    sense_downward(poem, gap - 1)
    run_starts_afresh(range_list(0, gap - 1).flat_map(at => poem.passage(at)), poem.gaps[gap - 1])
  }
}

// Read upward as far as a gap's top, only that gap's phrases are still in play.
proof fn sense_upward(poem: Poem, gap: Int) {
  require is_sound(poem), 0 <= gap < poem.gaps.size
  claim progress_through(
    range_list(gap, poem.gaps.size).flat_map(at => poem.passage(at)).reversed()
  ) == progress_after(poem.gaps[gap].reversed())

  spec below = range_list(gap + 1, poem.gaps.size).flat_map(at => poem.passage(at))
  prove range_list(gap, poem.gaps.size) == [gap] + range_list(gap + 1, poem.gaps.size)
  prove range_list(gap, poem.gaps.size).flat_map(at => poem.passage(at))
    == poem.passage(gap) + below
  if gap < poem.statements.size {
    sense_upward(poem, gap + 1)
    spec before = below.reversed() + [Line.statement(poem.statements[gap])]
    prove (poem.passage(gap) + below).reversed()
      == before + poem.gaps[gap].reversed().map(phrase => Line.phrase(phrase))
    run_starts_afresh(before, poem.gaps[gap].reversed())
  } else {
    prove (poem.passage(gap) + below).reversed()
      == poem.gaps[gap].reversed().map(phrase => Line.phrase(phrase))
    run_starts_afresh([], poem.gaps[gap].reversed())
  }
}

proof fn run_starts_afresh(before: [Line], run: [Phrase]) {
  require progress_through(before) is :between_sentences
  claim progress_through(before + run.map(phrase => Line.phrase(phrase))) == progress_after(run)

  if run.size > 0 { run_starts_afresh(before, run[..run.size - 1]) }
}
