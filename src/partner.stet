// The partner's share of the writing. A seed settles its choice among phrases that are equally
// good.
import random
import ./bridges { Palette }
import ./flags { is_sound, need_at, serves }
import ./phrasebooks { Phrasebook }
import ./phrases { Phrase }
import ./poems { Poem }
import ./statements { Statement }

fn rewrite_gap(edit poem: Poem, gap: Size, edit palette: Palette) {
  require gap < poem.gaps.size
  claim poem.statements == old poem.statements
  claim serves(poem, gap)
  claim identical(palette.book, old palette.book)
  claim every phrase in poem.gaps[gap] { palette.book.has(phrase) }
  claim every other in 0..poem.gaps.size {
    if other != gap { poem.gaps[other] == (old poem).gaps[other] }
  }

  run = palette.bridge(need_at(poem, gap, :downward), need_at(poem, gap, :upward))
  poem.set_gap(gap, run)
}

// Rewriting a gap can free a taught phrase that was passed over because the poem had it. So every
// change ends by offering those to the gaps that it wrote.
pub fn prefer_taught(edit poem: Poem, written: [Int], book: Phrasebook, seed: Int) {
  require every gap in written { 0 <= gap < poem.gaps.size }
  claim poem.statements == old poem.statements
  claim if (old poem).has_phrases_from(book) { poem.has_phrases_from(book) }
  claim if is_sound(old poem) { is_sound(poem) }
  claim every gap in 0..poem.gaps.size {
    serves(poem, gap) == serves(old poem, gap)
      and (written.has(gap) or poem.gaps[gap] == (old poem).gaps[gap])
  }

  if not book.has_taught() { return }

  var palette = Palette(poem, book, seed)
  for gap in written {
    invariant every other in 0..poem.gaps.size {
      serves(poem, other) == serves(old poem, other)
        and (written.has(other) or poem.gaps[other] == (old poem).gaps[other])
    }

    poem.set_gap(gap, palette.improve_bridge(poem.gaps[gap]))
  }

  proof flags.sound_if_every_gap_serves(old poem)
  proof flags.sound_if_every_gap_serves(poem)
}

// Rewrites the gaps that are flagged.
pub fn mend(edit poem: Poem, book: Phrasebook, seed: Int) {
  claim is_sound(poem)
  claim if (old poem).has_phrases_from(book) { poem.has_phrases_from(book) }

  // The writer's statements, their order and the phrases that work are all left alone.
  claim poem.statements == old poem.statements
  claim every gap in 0..poem.gaps.size {
    if serves(old poem, gap) { poem.gaps[gap] == (old poem).gaps[gap] }
  }

  var palette = Palette(poem, book, seed), written = List<Int>()
  for gap in 0..poem.gaps.size {
    invariant every done in written { 0 <= done < gap and not serves(old poem, done) }
    invariant every done in 0..gap { serves(poem, done) }
    invariant every other in 0..poem.gaps.size {
      written.has(other) or poem.gaps[other] == (old poem).gaps[other]
    }

    if not flags.at_gap(poem, gap).is_empty() {
      rewrite_gap(edit poem, gap, edit palette)
      written.push(gap)
    }
  }

  prefer_taught(edit poem, written, book, seed)
}

// A gap needs a hinge if it has to deny in just one direction.
fn hinges(denies_downward: Bool, denies_upward: Bool) -> Int {
  if denies_downward == denies_upward { 0 } else { 1 }
}

// How many more hinges the poem would need if the statement split this gap.
fn extra_hinges(poem: Poem, gap: Size, statement: Statement) -> Int {
  denies_below = need_at(poem, gap, :downward) is :denial
  denies_above = need_at(poem, gap, :upward) is :denial

  hinges(not statement.is_believed(:downward), denies_above)
    + hinges(denies_below, not statement.is_believed(:upward))
    - hinges(denies_below, denies_above)
}

// The lowest of the gaps where the statement needs the fewest hinges. This makes complaints
// alternate with praise, so that one denial can serve two statements.
fn best_gap(poem: Poem, statement: Statement) -> Size {
  claim result < poem.gaps.size

  var best: Size = 0
  for gap in 1..poem.gaps.size {
    if extra_hinges(poem, gap, statement) <= extra_hinges(poem, best, statement) { best = gap }
  }

  best
}

// Works a statement in, and returns its position among the statements.
pub fn add(edit poem: Poem, statement: Statement, book: Phrasebook, seed: Int) -> Size {
  claim if is_sound(old poem) { is_sound(poem) }
  claim if (old poem).has_phrases_from(book) { poem.has_phrases_from(book) }
  claim result <= (old poem).statements.size
  claim serves(poem, result) and serves(poem, result + 1)
  claim poem.statements
    == (old poem).statements[..result] + [statement] + (old poem).statements[result..]

  at = best_gap(poem, statement)
  var palette = Palette(poem, book, seed)
  poem.insert(at, statement)
  rewrite_gap(edit poem, at, edit palette)
  rewrite_gap(edit poem, at + 1, edit palette)
  at
}

// Takes a statement out, and joins its neighbors.
pub fn withdraw(edit poem: Poem, at: Size, book: Phrasebook, seed: Int) {
  require at < poem.statements.size
  claim if is_sound(old poem) { is_sound(poem) }
  claim if (old poem).has_phrases_from(book) { poem.has_phrases_from(book) }
  claim poem.statements == (old poem).statements[..at] + (old poem).statements[at + 1..]

  var palette = Palette(poem, book, seed)
  poem.remove(at)
  rewrite_gap(edit poem, at, edit palette)
}

// Writes a new poem from the statements, in any order.
pub fn compose(statements: [Statement], book: Phrasebook, seed: Int) -> Poem {
  claim is_sound(result) and result.has_phrases_from(book)
  claim is_permutation(result.statements, statements)

  var rng = random.new(seed), shuffled = copy statements, poem = Poem.empty()
  rng.shuffle(edit shuffled)
  for at, statement in shuffled {
    invariant is_sound(poem) and is_permutation(poem.statements, shuffled[..at])

    _ = add(edit poem, statement, book, rng.below(Int.max_value()))
  }

  prefer_taught(edit poem, List.filled_by(poem.gaps.size, gap => gap), book, seed)
  poem
}

// Each line that had the phrase has one of the same role from the phrasebook, and no other changes.
pub spec fn is_dropped_from_poem(
  before: Poem,
  dropped: Phrase,
  book: Phrasebook,
  after: Poem,
) -> Bool {
  after.statements == before.statements
    and every gap, run in before.gaps { is_dropped_from_run(run, dropped, book, after.gaps[gap]) }
}

spec fn is_dropped_from_run(
  before: [Phrase],
  dropped: Phrase,
  book: Phrasebook,
  after: [Phrase],
) -> Bool {
  after.size == before.size and every at, phrase in before {
    if phrase == dropped {
      after[at].role() == dropped.role() and book.has(after[at])
    } else {
      after[at] == phrase
    }
  }
}

// Gives each line that has a dropped phrase another of the same role.
pub fn drop_from_poem(edit poem: Poem, dropped: Phrase, book: Phrasebook, seed: Int) {
  claim is_dropped_from_poem(old poem, dropped, book, poem)

  var palette = Palette(poem, book, seed)
  for gap in 0..poem.gaps.size {
    // The gaps above this one are done, and the rest are untouched.
    invariant every done in 0..gap {
      is_dropped_from_run((old poem).gaps[done], dropped, book, poem.gaps[done])
    }

    poem.set_gap(gap, run_after_drop(poem.gaps[gap], dropped, edit palette))
  }
}

fn run_after_drop(run: [Phrase], dropped: Phrase, edit palette: Palette) -> List<Phrase> {
  claim identical(palette.book, old palette.book)
  claim is_dropped_from_run(run, dropped, palette.book, result)

  run.map(phrase => if phrase == dropped { palette.pick(dropped.role()) } else { phrase })
}
