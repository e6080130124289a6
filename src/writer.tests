// Random sessions, judged by a model of the writer, who remembers what was asked and otherwise has
// only the printed replies.
import random
import ./listener
import ./phrases { Stock }
import ./sessions { Reply, Session }
import ./vocabulary { Lesson, Vocabulary, gaps_of, would_do_for }

// There are few topics, so that steps often meet.
type Topic = sings | bakes | snores | digs | waves | spies
type Side = down | up | both | neither
type Link = stock(Stock) | mine(Lesson)
type Wording = statement(Topic) | phrase(Link)

// What a replace looks for: a topic, the word that every statement has, or a phrase.
type Sought = topic(Topic, Topic) | subject | phrase(Link)

// A number wraps around, so that it names a line of the poem or is just outside it.
type Number = Int where 0 <= it <= 40

type Step =
  | say(Side, Topic)
  | insert(Number, Link)
  | delete(Number)
  | move(Number, Number)
  | swap(Number, Number)
  | reword(Number, Wording)
  | replace(Sought)
  | mend
  | again
  | teach(Lesson)
  | drop(Link)
  | undo

// The lines are from the top, without capitals or punctuation.
data Draft {
  lines: List<Text> = [],
  asked: Map<Text, Side> = Map(),
  book: Vocabulary = Vocabulary {},
}

fn Topic.words(self) -> Text { "she {@name}" }

fn Link.words(self) -> Text {
  match self {
    :stock(stock) => stock.words.lower_ascii()
    :mine(lesson) => lesson.words
  }
}

fn Wording.words(self) -> Text {
  match self {
    :statement(topic) => topic.words()
    :phrase(phrase) => phrase.words()
  }
}

fn Draft.number(self, drawn: Number) -> Int { drawn % (@lines.size + 3) }

fn Draft.position(self, drawn: Number) -> Int? {
  if 1 <= @number(drawn) <= @lines.size { @number(drawn) - 1 } else { none }
}

fn Draft.typed(self, step: Step) -> Text {
  match step {
    :say(side, topic) => "{side.name} She {topic.name}."
    :insert(line, phrase) => "insert {@number(line)} {phrase.words()}"
    :delete(line) => "delete {@number(line)}"
    :move(from, to) => "move {@number(from)} {@number(to)}"
    :swap(first, second) => "swap {@number(first)} {@number(second)}"
    :reword(line, wording) => "reword {@number(line)} {wording.words()}"
    :replace(:topic(from, to)) => "replace {from.name.upper_ascii()} with {to.name}"
    :replace(:subject) => "replace she with She"
    :replace(:phrase(phrase)) => "replace {phrase.words()} with hogwash"
    :mend => "mend"
    :again => "again"
    :teach(lesson) => "teach {lesson.kind.name} {lesson.words}{lesson.mark}"
    :drop(phrase) => "drop {phrase.words()}"
    :undo => "undo"
  }
}

// What an edit by hand should make of the draft. It's none if the edit should be refused.
fn Draft.edited(self, step: Step) -> Draft? {
  var lines = @lines, asked = @asked
  match step {
    :insert(line, phrase) => {
      if not (1 <= @number(line) <= lines.size + 1) { return none }
      lines.insert(@number(line) - 1, (try @book.find(phrase.words())).words)
    }
    :delete(line) => _ = asked.swap_remove(lines.remove(try @position(line)))
    :move(from, to) => {
      moved = lines.remove(try @position(from))
      lines.insert(try @position(to), moved)
    }
    :swap(first, second) => lines.swap(try @position(first), try @position(second))
    :reword(line, wording) => {
      at = try @position(line)
      if listener.is_statement(lines[at]) != (wording is :statement(_)) { return none }
      if wording is :phrase(_) and @book.find(wording.words()) is none { return none }
      if asked.swap_remove(lines[at]) is some(side) {
        if asked.has(wording.words()) { return none }
        asked[wording.words()] = side
      }

      lines[at] = wording.words()
    }
    :replace(:topic(from, to)) => {
      side = try asked.swap_remove(from.words())
      if asked.has(to.words()) { return none }
      asked[to.words()] = side
      lines[@number_of(from.words()) - 1] = to.words()
    }
    :replace(:subject) => if asked.is_empty() { return none }
    :replace(:phrase(_)) => return none
    :say(_, _) | :mend | :again | :teach(_) | :drop(_) | :undo =>
      panic("that isn't an edit by hand")
  }

  Draft { ..self, lines, asked }
}

// Checks the phrases that the partner chose in a step, and that it left the others alone.
fn Draft.judge_choices(self, step: Step, before: Draft) {
  if step is :drop(phrase) {
    expect @lines.size == before.lines.size
    kind = before.book.kind_of(phrase.words())
    for at, line in @lines {
      if before.lines[at] == phrase.words() {
        expect @book.kind_of(line) == kind
        @book.expect_preferred(line, [kind], @lines)
      } else {
        expect line == before.lines[at]
      }
    }
  }

  if step is not :say(_, _) | :mend | :again { return }

  earlier = gaps_of(before.lines)
  for ends, run in gaps_of(@lines) {
    is_written = match step {
      :say(_, topic) => not earlier.has(ends) or topic.words() == ends.0 or topic.words() == ends.1
      :mend => earlier[ends] != run
      else => true
    }

    if is_written {
      for line in run {
        @book.expect_preferred(line, would_do_for(@book.kind_of(line)), @lines)
      }
    } else {
      expect earlier[ends] == run
    }
  }
}

fn lines_of(page: [Text]) -> List<Text> {
  listener.section(page, "Read downward").map(line => listener.bare(line))
}

fn Draft.number_of(self, words: Str) -> Int {
  (@lines.find(words) else panic("the statement is on the page")) + 1
}

// Checks a clean copy against the draft, and returns the flags that it deserves.
fn Draft.judge(self, page: [Text]) -> List<Text> {
  expect lines_of(page) == @lines
  expect listener.section(page, "Read upward").map(line => listener.bare(line)) == @lines.reversed()
  expect @lines.filter(line => listener.is_statement(line)).sorted() == @asked.keys().sorted()
  expect @lines.all(line => listener.is_statement(line) or @book.find(line) is not none)

  var flags = List<Text>()
  for (way, speaker, side) in [("downward", "complainer", Side.down), ("upward", "admirer", :up)] {
    heard = listener.hear(listener.section(page, "Read {way}"))
    expect listener.section(page, "What the {speaker}") == heard.paraphrase()
    for flag in @faults(heard, side) { flags.push("! read {way}, {flag}") }
  }

  flags
}

// What's wrong with one reading, in the words of a flag up to its quotation.
fn Draft.faults(self, heard: listener.Hearing, side: Side) -> List<Text> {
  var faults = List<Text>(), previous = if side is :down { 0 } else { @lines.size + 1 }
  for words, belief in heard.beliefs {
    line = @number_of(words)
    first = if side is :down { previous + 1 } else { previous - 1 }
    match (belief.is_affirming, @asked[words] == side or @asked[words] is :both) {
      (none, _) => faults.push("lines {first} to {line} make no sentence")
      (some(true), false) =>
        faults.push("line {line} is affirmed, but you asked for it to be denied")
      (some(false), true) =>
        faults.push("line {line} is denied, but you asked for it to be affirmed")
      else => {}
    }

    previous = line
  }

  last = if side is :down { @lines.size } else { 1 }
  if not heard.is_finished { faults.push("the poem is left dangling at line {last}") }
  faults
}

// A numbered page has the clean copy's lines, counted from the top in both readings.
fn expect_numbered(page: [Text], clean_copy: [Text]) {
  for heading in ["Read downward", "Read upward"] {
    lines = listener.section(clean_copy, heading)
    expect listener.section(page, heading) == List.filled_by(lines.size, at => {
      "{if heading == "Read downward" { at + 1 } else { lines.size - at }}  {lines[at]}"
    })
  }
}

fn expect_same_paraphrases(one: Reply, other: Reply) {
  for heading in ["What the complainer", "What the admirer"] {
    expect listener.section(one.lines, heading) == listener.section(other.lines, heading)
  }
}

// The reply to show differs from the clean copy only by its numbers.
fn expect_shown_as_copied(shown: Reply, clean_copy: Reply) {
  expect_numbered(shown.lines, clean_copy.lines)
  expect_same_paraphrases(shown, clean_copy)
  expect shown.warnings == clean_copy.warnings
}

// The past holds what there was before each change that still stands.
type Writer {
  session: Session = Session(),
  draft: Draft = Draft {},
  past: List<Draft> = [],
  is_right: Bool = true,
}

// What a step should make of the draft, or none if it should be refused. The partner's order and
// phrases can't be foreseen, so those are copied from the page, to be judged afterward.
fn Writer.expected(self, step: Step, page: [Text]) -> Draft? {
  match step {
    :say(side, topic) => {
      var asked = @draft.asked
      asked[topic.words()] = side
      Draft { ..@draft, lines: lines_of(page), asked }
    }
    :mend if @is_right => none
    :again if @draft.asked.is_empty() => none
    :mend | :again => Draft { ..@draft, lines: lines_of(page) }
    :teach(lesson) => Draft { ..@draft, book: try @draft.book.taught(lesson) }
    :drop(phrase) => Draft {
      ..@draft,
      lines: lines_of(page),
      book: try @draft.book.dropped(phrase.words()),
    }
    :undo => try @past.last()
    else => @draft.edited(step)
  }
}

// Any other reply reads as a refusal.
fn reports_a_change(reply: Reply) -> Bool {
  [
    "Added", "We had that one", "Done", "Both readings hold", "Mended", "How about this", "Undone",
    "Learned", "Dropped", "Replaced",
  ].any(remark => reply.lines[0].starts_with(remark))
}

// Until a lesson is taught, its words may be a fair statement, but not one that the listener knows.
fn Draft.is_beyond_the_listener(self, step: Step) -> Bool {
  step is :reword(line, :phrase(:mine(lesson)))
    and @book.find(lesson.words) is none
    and @position(line) is some(at)
    and listener.is_statement(@lines[at])
}

// Checks the reply to a step that was obeyed, and that made this draft from the earlier one.
fn Draft.judge_reply(self, step: Step, earlier: Draft, reply: Reply, clean_copy: Reply) {
  if step is :say(_, topic) {
    expect reply.lines[0].contains(" at line {@number_of(topic.words())} (")
    expect reply.lines[0].ends_with("): {topic.words()}")
  } else if step is :teach(_) | :drop(_) and @lines == earlier.lines {
    expect reply.lines.size == 1
  } else {
    expect_numbered(reply.lines, clean_copy.lines)
  }

  if step is :replace(sought) {
    count = if sought is :subject { @asked.size } else { 1 }
    expect reply.lines[0] == "Replaced in {count.with_noun("line")}."
  }

  expect reply.warnings == clean_copy.warnings
}

fn Draft.judge_phrasebook(self, page: [Text]) {
  listed = page.filter(line => line.starts_with("  "))
  expect listed.map(line => line.lower_ascii()) == @book.listing()
}

// Checks that the clean copy has the flags that it deserves, and returns whether that's none.
fn Draft.judge_flags(self, clean_copy: Reply) -> Bool {
  flags = @judge(clean_copy.lines)
  expect clean_copy.warnings.map(flag => flag.cut(':').0.lower_ascii()).sorted() == flags.sorted()
  flags.is_empty()
}

// Checks that the poem is right whenever the partner says so, or has written it.
fn Writer.judge_promises(self, step: Step, reply: Reply, was_right: Bool) {
  if reply.lines[0].contains("Both readings hold") { expect @is_right }
  if reply.lines[0].contains("see the flags") { expect not @is_right }
  is_rewritten = step is :mend or (step is :again and not @draft.asked.is_empty())
  if is_rewritten or (step is :say(_, _) and was_right) { expect @is_right }
}

// Types a step, and checks that the reply reports a change just if there was one.
fn Writer.type_step(edit self, step: Step) -> Reply {
  before = @session
  reply = @session.answer(@draft.typed(step))
  expect reports_a_change(reply) == (@session != before)
  reply
}

// Follows a step in the model, and checks the partner's choices and its reply against that.
fn Writer.follow(edit self, step: Step, reply: Reply, clean_copy: Reply) {
  next = @expected(step, clean_copy.lines) else {
    expect reply.lines.size == 1
    return
  }

  if step is :undo { _ = @past.pop() } else { @past.push(@draft) }
  earlier = replace(edit @draft, next)
  @draft.judge_choices(step, earlier)
  @draft.judge_reply(step, earlier, reply, clean_copy)
}

fn Writer.try_step(edit self, step: Step) {
  if @draft.is_beyond_the_listener(step) { return }

  shown_before = @session.answer("show")
  reply = @type_step(step)
  shown = @session.answer("show")
  clean_copy = @session.answer("quit")
  expect_shown_as_copied(shown, clean_copy)
  if step is :teach(_) | :drop(_) { expect_same_paraphrases(shown, shown_before) }

  @follow(step, reply, clean_copy)
  @draft.judge_phrasebook(@session.answer("phrases").lines)
  was_right = replace(edit @is_right, @draft.judge_flags(clean_copy))
  @judge_promises(step, reply, was_right)
}

// Each session ends by undoing all that it did, and then trying to undo once more.
fn Writer.undo_everything(edit self) {
  for _ in 0..=@past.size { @try_step(:undo) }
}

fn hold_session(steps: [Step]) {
  var writer = Writer {}
  for step in steps { writer.try_step(step) }
  writer.undo_everything()
}

test "someone who only reads the page agrees with the partner" (
  opening: List<(Side, Topic)>,
  steps: List<Step>,
) {
  hold_session(opening.map(((side, topic)) => Step.say(side, topic)) + steps)
}

fn pick<T: Copy>(edit rng: random.Rng, choices: [T]) -> T { choices[rng.below(choices.size)] }

fn draw_step(edit rng: random.Rng) -> Step {
  (first, second) = (rng.below(41), rng.below(41))
  (topic, phrase) = (pick(edit rng, Topic.all), Link.stock(pick(edit rng, Stock.all)))
  match rng.below(14) {
    0 | 1 => :say(pick(edit rng, Side.all), topic)
    2 => :insert(first, phrase)
    3 => :delete(first)
    4 => :move(first, second)
    5 => :swap(first, second)
    6 | 7 => :reword(first, :statement(topic))
    8 => :reword(first, :phrase(phrase))
    9 => :mend
    10 => :again
    11 => :replace(:topic(topic, pick(edit rng, Topic.all)))
    12 => :replace(pick(edit rng, [Sought.subject, :phrase(phrase)]))
    else => :undo
  }
}

// A generated list is usually short, and seldom has a reword that's accepted.
test "someone who only reads the page agrees with the partner through a long session" (seed: Int) {
  var rng = random.new(seed)
  hold_session(List.filled_by(60, _ => draw_step(edit rng)))
}

// A drop often names a phrase that the poem has, and statements are often said again.
fn Writer.draw_own_step(self, edit rng: random.Rng) -> Step {
  links = Stock.all.map(stock => Link.stock(stock)) + Lesson.all.map(lesson => Link.mine(lesson))
  in_poem = links.filter(link => @draft.lines.has(link.words()))
  lesson = pick(edit rng, Lesson.all)
  match rng.below(13) {
    0 | 1 => :teach(lesson)
    2 | 3 if not in_poem.is_empty() => :drop(pick(edit rng, in_poem))
    4 => :drop(pick(edit rng, links))
    5 => :insert(rng.below(41), :mine(lesson))
    6 => :reword(rng.below(41), :phrase(:mine(lesson)))
    7 | 8 => :say(pick(edit rng, Side.all), pick(edit rng, Topic.all))
    9 if not in_poem.is_empty() => :replace(:phrase(pick(edit rng, in_poem)))
    else => draw_step(edit rng)
  }
}

test "someone who only reads the page agrees with the partner as phrases are taught and dropped" (
  seed: Int,
) {
  var rng = random.new(seed), writer = Writer {}
  for _ in 0..80 { writer.try_step(writer.draw_own_step(edit rng)) }
  writer.undo_everything()
}

test "an undo after a reword and another change keeps the new words" {
  hold_session([:say(:both, :sings), :reword(1, :statement(:bakes)), :say(:up, :digs), :undo])
}

test "a draft of over a hundred lines is numbered all the way down" {
  var session = Session()
  for cat in 0..60 { _ = session.answer("both she has cat {cat}") }
  expect_numbered(session.answer("show").lines, session.answer("quit").lines)
  expect session.answer("show").lines[2] == "    1  She has cat 0."
}
