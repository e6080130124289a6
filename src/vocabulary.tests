// A model of the phrasebook and of the partner's preference for the writer's phrases. It sees
// only lines without capitals or punctuation.
import ./listener { is_statement }
import ./phrases { Role, Stock }

// The phrases that a writer may teach. Two of them are stock phrases, until those are dropped.
pub table Lesson | kind: Role  | words: Str                   | mark: Str {
  pigs           | :denial     | "pigs will fly before i say" | ""
  fib            | :denial     | "it is a fib that"           | ""
  myth           | :denial     | "it is a myth that"          | ""
  amazed         | :doubt      | "i'd be amazed if"           | ""
  rumor          | :hedge      | "rumor has it"               | ""
  my_words       | :assurance  | "mark my words"              | ":"
  mind_you       | :connective | "and mind you"               | ","
  also           | :connective | "also"                       | ""
  then_again     | :contrast   | "then again"                 | ","
  wont           | :refusal    | "i won't"                    | ""
  shant          | :refusal    | "i shan't"                   | ""
  make_me        | :refusal    | "you can't make me"          | ""
  not_for_me     | :refusal    | "'tis not for me to"         | ""
  play_along     | :pretense   | "play along"                 | ""
  imagine        | :pretense   | "imagine"                    | ":"
  pretend        | :pretense   | "pretend"                    | ""
}

pub data Known { words: Text, kind: Role, is_mine: Bool }

pub data Vocabulary {
  known: List<Known> = Stock.all.map(stock => Known {
    words: stock.words.lower_ascii(),
    kind: stock.role,
    is_mine: false,
  }),
}

pub fn Vocabulary.find(self, words: Str) -> Known? {
  @known.first_where(known => known.words == words)
}

// These two return none for a refusal.
pub fn Vocabulary.taught(self, lesson: Lesson) -> Vocabulary? {
  if @find(lesson.words) is not none { return none }
  Vocabulary { known: @known + [Known { words: lesson.words, kind: lesson.kind, is_mine: true }] }
}

pub fn Vocabulary.dropped(self, words: Str) -> Vocabulary? {
  dropped = try @find(words)
  if @known.count(known => known.kind == dropped.kind) == 1 { return none }
  Vocabulary { known: @known.filter(known => known != dropped) }
}

pub fn Vocabulary.listing(self) -> List<Text> {
  @known
    .sorted_by(known => Int(known.kind))
    .map(known => "  {known.words}{if known.is_mine { " (yours)" } else { "" }}")
}

pub fn Vocabulary.kind_of(self, words: Str) -> Role {
  (@find(words) else panic("every phrase in the poem is in the phrasebook")).kind
}

// A line that the partner wrote is one of mine that's used once, unless none of these kinds is
// left.
pub fn Vocabulary.expect_preferred(self, written: Str, kinds: [Role], poem: [Text]) {
  is_left =
    @known.any(known => known.is_mine and kinds.has(known.kind) and not poem.has(known.words))
  if is_left {
    expect @find(written)?.is_mine == true and poem.count(line => line == written) == 1
  }
}

pub fn would_do_for(kind: Role) -> List<Role> {
  if kind is :denial | :doubt { return [:doubt, :denial] }
  if kind is :refusal | :pretense { return [kind] }

  expect kind != :contrast
  [:hedge, :assurance, :connective]
}

// The phrases between each statement and the next. An end of the poem counts as "".
pub fn gaps_of(poem: [Text]) -> Map<(Text, Text), List<Text>> {
  var gaps = Map<(Text, Text), List<Text>>(), above = "", run = List<Text>()
  for line in poem {
    if is_statement(line) {
      gaps[(replace(edit above, line), line)] = replace(edit run, [])
    } else {
      run.push(line)
    }
  }

  gaps[(above, "")] = run
  gaps
}
