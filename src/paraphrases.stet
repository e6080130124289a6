// Says in plain words what each speaker has ended up asserting.
import ./flags { is_sound }
import ./grammar { Stance, have_same_roles, progress_after }
import ./poems { Poem }
import ./statements { Direction }
import ./verses

// What the phrases that a speaker reads just before a statement do to it.
pub spec fn stance_toward(poem: Poem, at: Int, direction: Direction) -> Stance? {
  require 0 <= at < poem.statements.size

  run = if direction is :downward { poem.gaps[at] } else { poem.gaps[at + 1].reversed() }
  progress_after(run).stance()
}

// The sentence that's true to a speaker's stance toward a statement.
pub spec fn true_sentence(poem: Poem, at: Int, direction: Direction) -> [u8] {
  require 0 <= at < poem.statements.size

  opening: [u8] = match stance_toward(poem, at, direction) {
    none => "I can't get out whether "
    some(Stance { affirms: true, is_tentative: false }) => "I'm sure that "
    some(Stance { affirms: true, is_tentative: true }) => "I suspect that "
    some(Stance { affirms: false, is_tentative: true }) => "I doubt that "
    some(Stance { affirms: false, is_tentative: false }) => "I deny that "
  }

  words = poem.statements[at].words
  opening + words.bytes + verses.full_stop(words).bytes
}

// Each statement has its true sentence, in some order, and there are no others.
pub spec fn is_true_to(sentences: [[u8]], poem: Poem, direction: Direction) -> Bool {
  is_permutation(
    sentences,
    range_list(0, poem.statements.size).map(at => true_sentence(poem, at, direction)),
  )
}

// Both speakers take the same stance toward each statement, and the poems are equally sound.
pub spec fn say_the_same(one: Poem, other: Poem) -> Bool {
  one.statements == other.statements
    and is_sound(one) == is_sound(other)
    and every at in 0..one.statements.size {
      stance_toward(one, at, :downward) == stance_toward(other, at, :downward)
        and stance_toward(one, at, :upward) == stance_toward(other, at, :upward)
    }
}

// It makes no difference which phrase of a role a line has, or whether that's stock or taught.
pub proof fn same_roles_say_the_same(one: Poem, other: Poem) {
  require one.statements == other.statements
  require every gap, run in one.gaps { have_same_roles(run, other.gaps[gap]) }
  claim say_the_same(one, other)

  prove every gap in 0..one.gaps.size {
    progress_after(one.gaps[gap]) == progress_after(other.gaps[gap])
      and progress_after(one.gaps[gap].reversed()) == progress_after(other.gaps[gap].reversed())
  } by {
    grammar.only_roles_matter(one.gaps[gap], other.gaps[gap])
  }
}

// A speaker's stance toward each statement, from the top of the poem. It comes from the phrases,
// and not from what the writer asked.
fn stances(poem: Poem, direction: Direction) -> List<Stance?> {
  claim result.size == poem.statements.size
  claim every at, stance in result { stance == stance_toward(poem, at, direction) }
  claim if is_sound(poem) {
    every at, statement in poem.statements {
      result[at] is some(stance) and stance.affirms == statement.is_believed(direction)
    }
  }

  List.filled_by(poem.statements.size, at => {
    poem.stance(if direction is :downward { at } else { at + 1 }, direction)
  })
}

// The attitudes are listed in this order.
table Attitude | opening: Str {
  sure         | "I'm sure that"
  suspects     | "I suspect that"
  doubts       | "I doubt that"
  denies       | "I deny that"
  lost         | "I can't get out whether"
}

fn attitude_of(stance: Stance?) -> Attitude {
  Stance { affirms, is_tentative } = stance else return :lost
  match (affirms, is_tentative) {
    (true, false) => :sure
    (true, true) => :suspects
    (false, true) => :doubts
    (false, false) => :denies
  }
}

// One sentence for each statement.
pub fn paraphrase(poem: Poem, direction: Direction) -> List<Text> {
  claim is_true_to(result.map(sentence => sentence.bytes), poem, direction)

  var said = List<(Attitude, Text)>()
  for at, stance in stances(poem, direction) {
    invariant said.size == at
    invariant every done, pair in said { pair.1.bytes == true_sentence(poem, done, direction) }

    (attitude, words) = (attitude_of(stance), poem.statements[at].words[..])
    said.push((attitude, "{attitude.opening} {words}{verses.full_stop(words)}"))
  }

  // Reversing and sorting only change the order.
  spec in_order = said
  prove in_order.map(pair => pair.1.bytes)
    == range_list(0, poem.statements.size).map(at => true_sentence(poem, at, direction))
  if direction is :upward { said.reverse() }
  said.sort_by(pair => Int(pair.0))
  proof permutation_map(said, in_order, pair => pair.1.bytes)
  prove said.map(pair => pair.1).map(sentence => sentence.bytes) == said.map(pair => pair.1.bytes)
  said.map(pair => pair.1)
}
