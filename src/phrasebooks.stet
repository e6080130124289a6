// The phrases that a poem may use.
import ./phrases { Phrase, Role, Stock, Taught, bare_words }
import ./statements

// Two texts match if they have the same key. It ignores capitals, the punctuation around words, and
// whether an apostrophe is straight or curly.
pub fn key_of(text: Str) -> List<Text> { bare_words(text.replace("‘", "'").replace("’", "'")) }

// The key is kept because every lookup compares them all.
pub data Entry { phrase: Phrase, key: List<Text> }

fn Entry.of(phrase: Phrase) -> Entry { Entry { phrase, key: key_of(phrase.words()) } }

pub type Phrasebook { pub readonly entries: List<Entry> }
  // The partner always has a phrase for the job.
  claim every role: Role { @entries.any(entry => entry.phrase.role() == role) }

pub fn Phrasebook.stock() -> Phrasebook {
  Phrasebook { entries: Stock.all.map(stock => Entry.of(:stock(stock))) }
}

pub fn Phrasebook.with_role(self, role: Role) -> List<Phrase> {
  claim every phrase in result { phrase.role() == role }

  @entries.filter_map(entry => if entry.phrase.role() == role { entry.phrase } else { none })
}

pub fn Phrasebook.has_taught(self) -> Bool { @entries.any(entry => entry.phrase is :taught(_)) }

pub fn Phrasebook.find(self, words: Str) -> Phrase? {
  key = key_of(words)
  @entries.first_where(entry => entry.key == key)?.phrase
}

// A taught phrase was tidied, so it's also looked for in a tidied copy of what's typed.
pub fn Phrasebook.find_typed(self, typed: Str) -> Phrase? {
  if @find(statements.normalized(typed)) is some(:taught(taught)) {
    :taught(taught)
  } else {
    @find(typed)
  }
}

pub fn Phrasebook.add(edit self, taught: Taught) { @entries.push(Entry.of(:taught(taught))) }

// Returns false, and keeps the phrase, if it's the last of its role.
pub fn Phrasebook.remove(edit self, phrase: Phrase) -> Bool {
  if @with_role(phrase.role()).all(other => other == phrase) { return false }

  @entries.retain(entry => entry.phrase != phrase)
  true
}
