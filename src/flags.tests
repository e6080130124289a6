import ./phrases { Stock }
import ./poems { Line }
import ./samples { apples, kind, link, said, shortest }

fn flags_of(lines: [Line]) -> List<Flag> { find(Poem.of(lines)) }

test "a sound poem has no flags" {
  expect find(Poem.empty()) == []
  expect find(shortest()) == []
  expect flags_of([said(:both, "we share a hedge")]) == []
  expect flags_of([apples(), link(:pretend), link(:will_not)]) == []
}

test "without its denial, both speakers say too much" {
  expect flags_of([apples(), kind()]) == [
    Flag { gap: 1, direction: :downward, problem: :wrong_way },
    Flag { gap: 1, direction: :upward, problem: :wrong_way },
  ]
}

test "a hinge the wrong way up is flagged" {
  expect flags_of([apples(), link(:will_not), link(:pretend)]) == [
    Flag { gap: 1, direction: :downward, problem: :dangles },
    Flag { gap: 1, direction: :upward, problem: :wrong_way },
  ]
}

test "a connective at either end dangles in the reading that ends there" {
  connective = link(each(Stock.plain_and, Stock.but, Stock.suspect, Stock.truth))
  expect flags_of(shortest().lines() + [connective])
    == [Flag { gap: 2, direction: :downward, problem: :dangles }]
  expect flags_of([connective, apples(), link(:untrue), kind()])
    == [Flag { gap: 0, direction: :upward, problem: :dangles }]
}

test "a connective before a denial only makes sense in one direction" {
  expect flags_of([apples(), link(:but), link(:untrue), kind()])
    == [Flag { gap: 1, direction: :upward, problem: :tangled }]
}
