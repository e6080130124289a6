import ./phrases { Role }
import ./poems { Line }
import ./samples { apples, kind, link, stock }
import ./statements { Believers }

fn roles(poem: Poem) -> List<List<Role>> { poem.gaps.map(gap => gap.map(phrase => phrase.role())) }

fn mended(lines: [Line]) -> Poem {
  var poem = Poem.of(lines)
  mend(edit poem, stock(), 0)
  poem
}

test "a complaint above some praise only needs a denial between them" {
  expect roles(mended([apples(), kind(), link(:but)])) == [[], [:denial], []]
}

test "praise above a complaint needs a hinge at each end" {
  expect roles(mended([kind(), link(:truth), apples()]))
    == [[:refusal, :pretense], [:assurance], [:pretense, :refusal]]
}

test "any lines at all can be mended" (lines: List<Line>) { expect flags.find(mended(lines)) == [] }

fn numbered(beliefs: [Believers]) -> List<Statement> {
  List.filled_by(beliefs.size, at => Statement { words: "claim {at}", believers: beliefs[at] })
}

test "complaints alternate with praise, whatever order they come in" {
  var poem = Poem.empty()
  for statement in numbered([:up, :up, :down, :down]) { _ = add(edit poem, statement, stock(), 0) }
  expect poem.statements.map(statement => statement.believers) == [:down, :up, :down, :up]
  expect poem.gaps.map(gap => gap.size) == [0, 1, 1, 1, 0]
}

test "a poem has no more hinges than it needs" (beliefs: List<Believers>, seed: Int) {
  complaints = beliefs.count(who => who is :down)
  praises = beliefs.count(who => who is :up)

  // With no complaint or praise to pass a denial along, one has to begin and end at a hinge.
  has_lone_denials = complaints + praises == 0 and beliefs.has(:neither)
  needed = if has_lone_denials { 2 } else { (complaints - praises).abs() }

  poem = compose(numbered(beliefs), stock(), seed)
  expect poem.gaps.count(gap => gap.size == 2) == needed
  expect flags.find(poem) == []
}

test "adding a statement leaves the writer's other phrases alone" {
  var poem = Poem.of([link(:but), apples(), link(:a_myth), kind()])
  expect add(edit poem, Statement { words: "we share a hedge", believers: :both }, stock(), 0) == 2
  expect poem.gaps[..2] == [[:stock(:but)], [:stock(:a_myth)]]
}

test "withdrawing the praise leaves a complaint with a hinge" {
  var poem = samples.shortest()
  withdraw(edit poem, 1, stock(), 0)
  expect roles(poem) == [[], [:pretense, :refusal]]
}
