import ./phrases { Role, Taught }
import ./samples { apples, kind, link, said }

fn printed(lines: [Line], direction: Direction) -> Text {
  reading(Poem.of(lines), direction).map(verse => verse.text()).join(" / ")
}

test "each reading has its own sentences" {
  lines = [apples(), link(:untrue), kind(), link(:besides), said(:both, "we share a hedge")]
  expect printed(lines, :downward)
    == "She steals my apples. / It is untrue that / she is kind. / Besides, / we share a hedge."
  expect printed(lines, :upward)
    == "We share a hedge. / Besides, / she is kind. / It is untrue that / she steals my apples."
}

test "a hinge is a question and its answer one way, and a denial the other" {
  lines = [apples(), link(:pretend), link(:will_not)]
  expect printed(lines, :downward) == "She steals my apples. / Pretend? / I will not."
  expect printed(lines, :upward) == "I will not / pretend / she steals my apples."
}

test "a dangling reading trails off" {
  expect printed([apples(), link(:besides)], :downward) == "She steals my apples. / Besides..."
}

test "a capital goes inside a quotation mark, and only a quoted stop replaces the full stop" {
  expect printed([said(:both, "“éclair” is her word for “Stop!”")], :downward)
    == "“Éclair” is her word for “Stop!”"
  expect printed([said(:both, "3 of the cats are the Lees'")], :downward)
    == "3 of the cats are the Lees'."
}

test "a line has the same number in both readings" {
  expect reading(samples.shortest(), :upward).map(verse => verse.number) == [3, 2, 1]
}

test "a taught phrase has its mark only in the middle of a sentence" {
  fool = Line.phrase(:taught(Taught { role: :pretense, words: "fool myself", mark: ":" }))
  wont = Line.phrase(:taught(Taught { role: :refusal, words: "I won't", mark: "," }))
  expect printed([apples(), fool, wont], :downward)
    == "She steals my apples. / Fool myself? / I won't."
  expect printed([apples(), fool, wont], :upward)
    == "I won't, / fool myself: / she steals my apples."
  expect printed([apples(), wont], :downward) == "She steals my apples. / I won't..."
}

fn taught(role: Role, words: Str) -> Line { :phrase(:taught(Taught { role, words })) }

test "a sentence begins with a capital, whatever its letter and whatever marks open it" {
  opening = each("", "'", "“‘", "(", "¡")
  for code in 0..0x20000 {
    letter = Char.of(u32(code)) else continue
    if not unicode.is_letter(letter) or unicode.title_char(letter) == letter { continue }

    (small, big) = ("{opening}{letter}o", "{opening}{unicode.title_char(letter)}o")
    lines = [said(:down, small), taught(:pretense, small), taught(:refusal, small)]
    expect printed(lines, :downward) == "{big}. / {big}? / {big}."
    expect printed(lines, :upward) == "{big} / {small} / {small}."
  }
}

test "of the lines that can follow a question, only a refusal gets a capital" {
  (question, role) = (taught(:pretense, "fool myself"), each(Role.all))
  expect printed([question, taught(role, "no way")], :downward)
    == if role is :refusal { "Fool myself? / No way." } else { "Fool myself? / no way..." }
  expect printed([question, kind()], :downward) == "Fool myself? / she is kind."
}
