// Short ways to write a poem, or some words, in a test.
import ./phrasebooks { Phrasebook }
import ./phrases { Stock }
import ./poems { Line, Poem }
import ./statements { Believers, Statement }

pub fn said(believers: Believers, words: Str) -> Line { :statement(Statement { words, believers }) }
pub fn link(phrase: Stock) -> Line { :phrase(:stock(phrase)) }

pub fn stock() -> Phrasebook { Phrasebook.stock() }

pub fn apples() -> Line { said(:down, "she steals my apples") }
pub fn kind() -> Line { said(:up, "she is kind") }

// The shortest poem that has both a complaint and some praise.
pub fn shortest() -> Poem { Poem.of([apples(), link(:untrue), kind()]) }

// The pairs of marks that can enclose some words. The first pair is no marks at all.
pub const enclosures: List<(Text, Text)> = [
  ("", ""),
  (`"`, `"`),
  ("'", "'"),
  ("“", "”"),
  ("‘", "’"),
  ("«", "»"),
  ("(", ")"),
  ("[", "]"),
]
