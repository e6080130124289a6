// The writer's plain statements, who believes them, and when two are the same.
import unicode
import ./characters { straightened }

// The complainer reads downward, and the admirer reads upward.
pub type Direction = downward | upward

pub type Believers = down | up | both | neither

pub table is_believed(believers: Believers, direction: Direction) -> Bool {
  :down or :both | :downward => true
  :up or :both   | :upward   => true
  _              | _         => false
}

// The words are as they'd be written in the middle of a sentence.
pub data Statement { words: Text, believers: Believers }

pub fn Statement.is_believed(self, direction: Direction) -> Bool {
  is_believed(@believers, direction)
}

// Each new statement is compared with all the others, so this copies nothing.
pub fn Statement.has_words_of(self, other: Statement) -> Bool {
  claim result == is_same(self, other)

  var theirs = other.words.chars
  for ours in @words.chars {
    invariant is_same(self, other)
      == (spelling(_rest.chars.remaining()) == spelling(theirs.remaining()))

    next = theirs.next() else return false
    if ours != next and folded(ours) != folded(next) { return false }
  }

  theirs.next() is none
}

// A character with no capital and no curl.
pub fn folded(c: Char) -> Char { straightened(unicode.fold_char(c)) }

// Two statements are the same if they differ only in their believers, their capitals, and whether
// their apostrophes and quotation marks are straight or curly.
pub spec fn is_same(one: Statement, other: Statement) -> Bool {
  spelling(one.words.chars.remaining()) == spelling(other.words.chars.remaining())
}

// This lists the curls for itself, so that a slip in `folded` can't change the claims too.
spec fn spelling(typed: [Char]) -> [Char] {
  typed.map(c => match unicode.fold_char(c) {
    '‘' | '’' => '\''
    '“' | '”' => '"'
    other => other
  })
}

pub spec fn times_said(said: [Statement], statement: Statement) -> Int {
  said.count(other => is_same(other, statement))
}

pub spec fn has_no_repeats(said: [Statement]) -> Bool {
  every statement: Statement { times_said(said, statement) <= 1 }
}

// The positions of the first statement that repeats another: the other's, and then its own.
pub fn first_repeat(said: [Statement]) -> (Size, Size)? {
  claim (result is none) == has_no_repeats(said)
  claim if result is some((earlier, later)) {
    earlier < later < said.size and is_same(said[earlier], said[later])
  }

  var seen = Map<List<Char>, Size>()
  for at, statement in said {
    invariant has_no_repeats(said[..at])
    invariant every done in 0..at { seen.has(key_for(said[done])) }
    invariant every key, done in seen { done < at and key == key_for(said[done]) }

    key = key_for(statement)
    if seen.get(key) is some(earlier) { return (earlier, at) }
    seen[key] = at
  }

  none
}

fn key_for(statement: Statement) -> List<Char> {
  claim result == spelling(statement.words.chars.remaining())

  statement.words.char_list().map(c => folded(c))
}
