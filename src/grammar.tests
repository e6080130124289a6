import ./phrases { Stock }

fn follow_stock(run: [Stock]) -> Progress { follow(run.map(stock => Phrase.stock(stock))) }
fn stance_after(run: [Stock]) -> Stance? { follow_stock(run).stance() }

test "a statement is affirmed unless something denies it" {
  expect stance_after([]) == Stance {}
  expect stance_after([each(Stock.besides, Stock.but, Stock.truth)]) == Stance {}
  expect stance_after([:untrue]) == Stance { affirms: false }
  expect stance_after([:but, :untrue]) == Stance { affirms: false }
}

test "two denials cancel" { expect stance_after([:fool_say, :untrue]) == Stance {} }

test "a hedge or a doubt makes the speaker tentative" {
  expect stance_after([:suspect]) == Stance { is_tentative: true }
  expect stance_after([:doubt]) == Stance { affirms: false, is_tentative: true }
  expect stance_after([:suspect, :untrue]) == Stance { affirms: false, is_tentative: true }
}

test "a hinge denies in one direction, and is complete in the other" {
  expect stance_after([:will_not, :pretend]) == Stance { affirms: false }
  expect follow_stock([:pretend, :will_not]) == :between_sentences
}

test "half of a hinge leads to no statement" {
  expect stance_after([each(Stock.will_not, Stock.pretend)]) is none
  expect follow_stock([:will_not, :untrue]) == :tangled
}

test "a connective or a question can't come in the middle of a sentence" {
  expect follow_stock([:untrue, :plain_and]) == :tangled
  expect follow_stock([:plain_and, :but]) == :tangled
  expect follow_stock([:untrue, :pretend, :will_not]) == :tangled
}
