// The phrases that a poem may use.
import ./characters { without_curls }
import ./phrases { Phrase, Role, Stock, Taught, bare_words }
import ./tidying

// Two texts match if they have the same key. It ignores capitals, the punctuation around words, and
// whether an apostrophe is straight or curly.
pub fn key_of(text: Str) -> List<Text> { bare_words(without_curls(text)) }

// The key is kept because every lookup compares them all.
pub data Entry { phrase: Phrase, key: List<Text> }

fn Entry.of(phrase: Phrase) -> Entry { Entry { phrase, key: key_of(phrase.words()) } }

pub type Phrasebook { pub readonly entries: List<Entry> }
  claim every entry in @entries { entry.key == key_of(entry.phrase.words()) }
  // The partner always has a phrase for the job.
  claim every role in Role.all { has_role(@entries, role) }

spec fn has_role(entries: [Entry], role: Role) -> Bool {
  any entry in entries { entry.phrase.role() == role }
}

pub spec fn Phrasebook.has(self, phrase: Phrase) -> Bool {
  any entry in @entries { entry.phrase == phrase }
}

// Whether any phrase matches these words.
pub spec fn Phrasebook.has_words(self, words: Str) -> Bool {
  any entry in @entries { entry.key == key_of(words) }
}

pub spec fn Phrasebook.has_another_like(self, phrase: Phrase) -> Bool {
  any entry in @entries {
    entry.phrase != phrase and entry.phrase.role() == phrase.role()
  }
}

pub fn Phrasebook.stock() -> Phrasebook {
  entries = Stock.all.map(stock => Entry.of(:stock(stock)))
  prove every stock: Stock { entries[Int(stock)].phrase == :stock(stock) }
  prove every stock: Stock { has_role(entries, stock.role) }
  prove every role in Role.all { has_role(entries, role) }
  Phrasebook { entries }
}

pub fn Phrasebook.with_role(self, role: Role) -> List<Phrase> {
  claim every phrase in result { phrase.role() == role and @has(phrase) }
  claim every entry in @entries {
    if entry.phrase.role() == role { result.has(entry.phrase) }
  }

  @entries.filter_map(entry => if entry.phrase.role() == role { entry.phrase } else { none })
}

pub fn Phrasebook.has_taught(self) -> Bool { @entries.any(entry => entry.phrase is :taught(_)) }

pub fn Phrasebook.find(self, words: Str) -> Phrase? {
  claim (result is not none) == @has_words(words)
  claim if result is some(phrase) { @has(phrase) and key_of(phrase.words()) == key_of(words) }

  key = key_of(words)
  @entries.first_where(entry => entry.key == key)?.phrase
}

// A taught phrase was tidied, so it's also looked for in a tidied copy of what's typed.
pub fn Phrasebook.find_typed(self, typed: Str) -> Phrase? {
  claim if result is some(phrase) { @has(phrase) }

  if @find(tidying.normalized(typed)) is some(:taught(taught)) {
    :taught(taught)
  } else {
    @find(typed)
  }
}

pub fn Phrasebook.add(edit self, taught: Taught) {
  claim @entries == old @entries + [Entry { phrase: :taught(taught), key: key_of(taught.words) }]

  @entries.push(Entry.of(:taught(taught)))
}

// Returns false, and keeps the phrase, if it's the last of its role.
pub fn Phrasebook.remove(edit self, phrase: Phrase) -> Bool {
  claim result == (old self).has_another_like(phrase)
  claim @entries
    == if result { (old @entries).filter(entry => entry.phrase != phrase) } else { old @entries }

  if @with_role(phrase.role()).all(other => other == phrase) { return false }

  @entries.retain(entry => entry.phrase != phrase)
  true
}
