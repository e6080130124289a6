// Words one gap so that it serves both readings.
import random
import ./flags { Need, meets }
import ./phrasebooks { Phrasebook }
import ./phrases { Phrase, Role }
import ./poems { Poem }

// Chooses phrases, and remembers which ones the poem has, so as not to repeat itself. A taught
// phrase that the poem lacks comes before any other.
pub type Palette { pub readonly book: read Phrasebook, uses: Map<Phrase, Int>, rng: random.Rng }

pub fn Palette.new(poem: Poem, book: Phrasebook, seed: Int) -> Palette {
  from book
  claim result.book == book

  var uses = Map<Phrase, Int>()
  for gap in poem.gaps {
    for phrase in gap { uses.increment(phrase) }
  }

  Palette { book, uses, rng: random.new(seed) }
}

fn Palette.uses_of(self, phrase: Phrase) -> Int { @uses.get(phrase) else 0 }

// A role's turn comes round once in this many. A poem that was half doubts would have no bite.
table spacing(role: Role) -> Int {
  :doubt => 4
  :hedge => 2
  else   => 1
}

fn Palette.next_turn(self, role: Role) -> Int {
  (@book.with_role(role).sum(phrase => @uses_of(phrase)) + 1) * spacing(role)
}

// The position of the lowest score. A tie is settled by chance.
fn Palette.find_lowest(edit self, scores: [Int]) -> Int {
  scores.map(score => (score, @rng.next())).find_min_by(pair => pair)
    else panic("there's always a choice")
}

// Any taught phrase with one of these roles that the poem lacks.
fn Palette.find_unused_taught(edit self, roles: [Role]) -> Phrase? {
  claim identical(@book, old @book)
  claim if result is some(phrase) { roles.has(phrase.role()) and @book.has(phrase) }

  unused = @book.entries.filter(entry => {
    entry.phrase is :taught(taught) and roles.has(taught.role) and @uses_of(entry.phrase) == 0
  })

  if unused.is_empty() { none } else { unused[@rng.below(unused.size)].phrase }
}

fn Palette.next_role(edit self, roles: [Role]) -> Role {
  claim identical(@book, old @book)
  claim roles.has(result)

  if @find_unused_taught(roles) is some(phrase) { return phrase.role() }

  turns = roles.map(role => @next_turn(role))
  roles[@find_lowest(turns)]
}

fn Palette.least_used(edit self, role: Role) -> Phrase {
  choices = @book.with_role(role)
  uses = choices.map(choice => @uses_of(choice))
  choices[@find_lowest(uses)]
}

pub fn Palette.pick(edit self, role: Role) -> Phrase {
  claim identical(@book, old @book)
  claim result.role() == role and @book.has(result)

  phrase = @find_unused_taught([role]) else @least_used(role)
  @uses.increment(phrase)
  phrase
}

// Exchanges a stock phrase or a repeat for an unused taught phrase, if one has any of these roles.
fn Palette.improve(edit self, phrase: Phrase, roles: [Role]) -> Phrase {
  claim identical(@book, old @book)
  claim result == phrase or (roles.has(result.role()) and @book.has(result))

  uses = @uses_of(phrase)
  if phrase is :taught(_) and uses == 1 { return phrase }

  better = @find_unused_taught(roles) else return phrase
  @uses[phrase] = uses - 1
  @uses.increment(better)
  better
}

// Improves each phrase of a bridge, which has two at most.
pub fn Palette.improve_bridge(edit self, run: [Phrase]) -> List<Phrase> {
  claim identical(@book, old @book)
  claim every phrase in result { run.has(phrase) or @book.has(phrase) }
  claim every need: Need {
    meets(result, need) == meets(run, need)
      and meets(result.reversed(), need) == meets(run.reversed(), need)
  }

  match run {
    [lone] => [@improve(lone, lone.role().equivalents())]
    [first, second] => [@improve(first, [first.role()]), @improve(second, [second.role()])]
    else => copy run
  }
}

// Returns a gap's phrases from top to bottom.
pub fn Palette.bridge(edit self, downward: Need, upward: Need) -> List<Phrase> {
  claim identical(@book, old @book)
  claim meets(result, downward) and meets(result.reversed(), upward)
  claim every phrase in result { @book.has(phrase) }

  match (downward, upward) {
    (:denial, :denial) => [@pick(@next_role(Role.denial.equivalents()))]
    (:affirmation, :affirmation) => [@pick(@next_role(Role.connective.equivalents()))]
    (:denial, _) => [@pick(:refusal), @pick(:pretense)]
    (_, :denial) => [@pick(:pretense), @pick(:refusal)]
    (:ending, _) | (_, :ending) => []
  }
}
