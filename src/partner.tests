import ./phrases { Role }
import ./poems { Line }
import ./samples { apples, kind, link }

fn roles(poem: Poem) -> List<List<Role>> { poem.gaps.map(gap => gap.map(phrase => phrase.role)) }

fn mended(lines: [Line]) -> Poem {
  var poem = Poem.of(lines)
  mend(edit poem, 0)
  poem
}

test "a complaint above some praise only needs a denial between them" {
  expect roles(mended([apples(), kind(), link(:but)])) == [[], [:denial], []]
}

test "praise above a complaint needs a hinge at each end" {
  expect roles(mended([kind(), link(:truth), apples()]))
    == [[:refusal, :pretense], [:assurance], [:pretense, :refusal]]
}

test "any lines at all can be mended" (lines: List<Line>) { expect flags.find(mended(lines)) == [] }
