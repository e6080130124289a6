// How a run of phrases is understood, in whichever direction it's read.
//
// A denial between two statements denies one of them going down and the other going up. A hinge is
// two lines that deny in only one direction:
//
//     I will not         Pretend?
//     pretend            I will not.
//     she is kind.       She is kind.
import ./phrases { Phrase, Role }

// What a speaker does with a statement.
pub data Stance { affirms: Bool = true, is_tentative: Bool = false }

// Where a speaker is in a sentence.
pub type Progress =
  | between_sentences
  | leading_in(Stance)  // a statement or more phrases have to follow
  | refusing(Stance)    // after "I will not", so a pretense has to follow
  | asking              // after "Pretend?", so a refusal has to follow
  | tangled             // the phrases make no sentence

fn Stance.turned(self) -> Stance { Stance { ..self, affirms: not @affirms } }
fn Stance.softened(self) -> Stance { Stance { ..self, is_tentative: true } }

fn Stance.after(self, role: Role) -> Progress {
  match role {
    :denial => :leading_in(@turned())
    :doubt => :leading_in(@turned().softened())
    :hedge => :leading_in(@softened())
    :assurance => :leading_in(self)
    :refusal => :refusing(self)
    :connective | :contrast | :pretense => :tangled  // These can only begin a sentence.
  }
}

pub fn Progress.after(self, role: Role) -> Progress {
  match self {
    :between_sentences if role is :connective | :contrast => :leading_in(Stance {})
    :between_sentences if role is :pretense => :asking
    :between_sentences => Stance {}.after(role)
    :leading_in(stance) => stance.after(role)
    :refusing(stance) if role is :pretense => :leading_in(stance.turned())
    :asking if role is :refusal => :between_sentences
    :refusing(_) | :asking | :tangled => :tangled
  }
}

// The stance toward a statement that's read now, or none if a statement would make no sense here.
pub fn Progress.stance(self) -> Stance? {
  match self {
    :between_sentences => Stance {}
    :leading_in(stance) => stance
    :refusing(_) | :asking | :tangled => none
  }
}

pub spec fn progress_after(run: [Phrase]) -> Progress {
  last = run.last() else return :between_sentences
  progress_after(run[..run.size - 1]).after(last.role())
}

// Reads the phrases from the start of a sentence.
pub fn follow(run: [Phrase]) -> Progress {
  claim result == progress_after(run)

  var progress = Progress.between_sentences
  for phrase in run { progress = progress.after(phrase.role()) }

  progress
}

// The only phrases that can end a reading are a question and its answer: "Pretend? I will not."
pub proof fn only_an_answer_ends_a_sentence(run: [Phrase]) {
  claim if progress_after(run) is :between_sentences and run.size > 0 {
    run.size >= 2 and run[run.size - 2].role() == :pretense and run[run.size - 1].role() == :refusal
  }
}

spec fn is_hedged(run: [Phrase]) -> Bool { run.any(phrase => phrase.role() is :hedge | :doubt) }

// A speaker is tentative just if there's a hedge or a doubt. With no hinge, a statement is affirmed
// just if its denials cancel.
pub proof fn hedges_soften_and_denials_cancel(run: [Phrase]) {
  claim match progress_after(run) {
    :leading_in(stance) | :refusing(stance) => stance.is_tentative == is_hedged(run)
    :between_sentences | :asking => not is_hedged(run)
    :tangled => true
  }

  claim if run.all(phrase => phrase.role() is not :refusal) {
    if progress_after(run).stance() is some(stance) {
      stance.affirms == (run.count(phrase => phrase.role() is :denial | :doubt) % 2 == 0)
    }
  }

  if run.size > 0 { hedges_soften_and_denials_cancel(run[..run.size - 1]) }
}

pub spec fn have_same_roles(one: [Phrase], other: [Phrase]) -> Bool {
  one.size == other.size and every at, phrase in one { other[at].role() == phrase.role() }
}

// A taught phrase is understood just as a stock phrase of its role is, in both directions.
pub proof fn only_roles_matter(one: [Phrase], other: [Phrase]) {
  require have_same_roles(one, other)
  claim progress_after(one) == progress_after(other)
  claim progress_after(one.reversed()) == progress_after(other.reversed())

  same_progress(one, other)  // The same induction serves both directions.
  same_progress(one.reversed(), other.reversed())
}

proof fn same_progress(one: [Phrase], other: [Phrase]) {
  require have_same_roles(one, other)
  claim progress_after(one) == progress_after(other)

  if one.size > 0 { same_progress(one[..one.size - 1], other[..other.size - 1]) }
}
