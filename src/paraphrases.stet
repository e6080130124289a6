// Says in plain words what each speaker has ended up asserting.
import ./flags { is_sound }
import ./grammar { Stance }
import ./poems { Poem }
import ./statements { Direction }
import ./verses

// A speaker's stance toward each statement, from the top of the poem. It comes from the phrases,
// and not from what the writer asked.
fn stances(poem: Poem, direction: Direction) -> List<Stance?> {
  claim result.size == poem.statements.size
  claim if is_sound(poem) {
    every at, statement in poem.statements {
      result[at] is some(stance) and stance.affirms == statement.is_believed(direction)
    }
  }

  List.filled_by(poem.statements.size, at => {
    poem.stance(if direction is :downward { at } else { at + 1 }, direction)
  })
}

// The attitudes are listed in this order.
table Attitude | opening: Str {
  sure         | "I'm sure that"
  suspects     | "I suspect that"
  doubts       | "I doubt that"
  denies       | "I deny that"
  lost         | "I can't get out whether"
}

fn attitude_of(stance: Stance?) -> Attitude {
  Stance { affirms, is_tentative } = stance else return :lost
  match (affirms, is_tentative) {
    (true, false) => :sure
    (true, true) => :suspects
    (false, true) => :doubts
    (false, false) => :denies
  }
}

// One sentence for each statement.
pub fn paraphrase(poem: Poem, direction: Direction) -> List<Text> {
  var said = List<(Attitude, Text)>()
  for at, stance in stances(poem, direction) {
    said.push((attitude_of(stance), poem.statements[at].words))
  }

  if direction is :upward { said.reverse() }
  said.sort_by(pair => Int(pair.0))
  said.map(((attitude, words)) => "{attitude.opening} {words}{verses.full_stop(words)}")
}
