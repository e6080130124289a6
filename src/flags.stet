// Finds where a poem doesn't do what the writer asked.
import ./grammar { follow, progress_after }
import ./phrases { Phrase }
import ./poems { Poem }
import ./statements { Direction }

pub type Problem =
  | dangles    // the reading ends in the middle of a sentence
  | tangled    // the phrases before a statement make no sentence
  | wrong_way  // a statement is affirmed where it should be denied, or the other way around

pub data Flag { gap: Size, direction: Direction, problem: Problem }

// What a reading needs from a gap.
pub type Need = affirmation | denial | ending

pub spec fn affirms(run: [Phrase], is_believed: Bool) -> Bool {
  progress_after(run).stance() is some(stance) and stance.affirms == is_believed
}

// The spec's rule: each statement is affirmed or denied in each direction as the writer asked, and
// both readings end at the end of a sentence.
pub spec fn is_sound(poem: Poem) -> Bool {
  progress_after(poem.gaps[poem.statements.size]) is :between_sentences
    and progress_after(poem.gaps[0].reversed()) is :between_sentences
    and every at, statement in poem.statements {
      affirms(poem.gaps[at], statement.believers is :down | :both)
        and affirms(poem.gaps[at + 1].reversed(), statement.believers is :up | :both)
    }
}

pub fn need_at(poem: Poem, gap: Size, direction: Direction) -> Need {
  statement = poem.statement_after(gap, direction) else return :ending
  if statement.is_believed(direction) { :affirmation } else { :denial }
}

pub spec fn meets(run: [Phrase], need: Need) -> Bool {
  match need {
    :affirmation => affirms(run, true)
    :denial => affirms(run, false)
    :ending => progress_after(run) is :between_sentences
  }
}

// Whether a gap does its job in both directions.
pub spec fn serves(poem: Poem, gap: Size) -> Bool {
  meets(poem.gaps[gap], need_at(poem, gap, :downward))
    and meets(poem.gaps[gap].reversed(), need_at(poem, gap, :upward))
}

pub proof fn sound_if_every_gap_serves(poem: Poem) {
  claim is_sound(poem) == every gap in 0..poem.gaps.size { serves(poem, gap) }
}

fn problem_with(run: [Phrase], need: Need) -> Problem? {
  claim (result is none) == meets(run, need)

  progress = follow(run)
  if need is :ending {
    return if progress is :between_sentences { none } else { :dangles }
  }

  stance = progress.stance() else return :tangled
  if stance.affirms == (need is :affirmation) { none } else { :wrong_way }
}

pub fn at_gap(poem: Poem, gap: Size) -> List<Flag> {
  require gap < poem.gaps.size
  claim result.is_empty() == serves(poem, gap)

  var flags = List<Flag>()
  for direction in [Direction.downward, Direction.upward] {
    if problem_with(poem.run(gap, direction), need_at(poem, gap, direction)) is some(problem) {
      flags.push(Flag { gap, direction, problem })
    }
  }

  flags
}

pub fn find(poem: Poem) -> List<Flag> {
  // A broken poem is always flagged, and a sound one never is.
  claim result.is_empty() == is_sound(poem)

  var flags = List<Flag>()
  for gap in 0..poem.gaps.size {
    invariant flags.is_empty() == every done in 0..gap { serves(poem, done) }

    flags.append(at_gap(poem, gap))
  }

  flags
}

// The harm, stated without the grammar: a sound poem never stops on a connective, a denial or a
// hedge. If a phrase is the last line of a reading, it's the answer in "Pretend? I will not."
pub proof fn sound_poems_never_dangle(poem: Poem) {
  require is_sound(poem)
  claim if poem.gaps[poem.statements.size] is [.., before, last] {
    before.role() == :pretense and last.role() == :refusal
  }

  claim if poem.gaps[0] is [last, before, ..] {
    before.role() == :pretense and last.role() == :refusal
  }

  claim poem.gaps[0].size != 1 and poem.gaps[poem.statements.size].size != 1
}
