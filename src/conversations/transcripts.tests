// Short ways to write out a conversation with the real main. Each file in this folder has the
// conversations on one subject, and every byte that they print is checked. The expected text is
// built here from the tests' own words, and never by the program's code.
import ../main
import ../statements { Believers }

// A line that's typed, and the reply to it. That's empty if there's none.
pub type Turn = (Text, Text)

// The input ends after the turns, so the page is then printed as a clean copy.
pub fn expect_conversation(turns: List<Turn>, ending: Page, exit_code: Int = 0) {
  typed = turns.map(turn => "{turn.0}\n").join("")
  replies = turns.filter(turn => not turn.1.is_empty()).map(turn => "{turn.1}\n").join("")
  main.expect_run(typed, replies + ending.clean_copy(), exit_code)
}

// A poem as it should be printed, with " / " between lines. A draft needs no paraphrases.
pub data Page {
  downward: Text = "",
  upward: Text = "",
  complainer: Text = "",
  admirer: Text = "",
  flags: List<Text> = [],
}

fn section(heading: Str, lines: [Text]) -> Text {
  "\n\n{heading}" + lines.map(line => "\n  {line}").join("")
}

fn parted(lines: Str) -> List<Text> { lines.split_text(" / ").map(line => Text(line)) }

fn Page.poems(self, is_numbered: Bool) -> Text {
  var down = parted(@downward), up = parted(@upward)
  if is_numbered {
    for at, edit line in down { line = "{at + 1}  {line}" }
    for at, edit line in up { line = "{down.size - at}  {line}" }
  }

  section("Read downward, by the complainer:", down) + section("Read upward, by the admirer:", up)
}

fn Page.paraphrases(self) -> Text {
  section("What the complainer has said:", parted(@complainer))
    + section("What the admirer has said:", parted(@admirer))
}

// A reply that's followed by the page's flags, if it has any.
pub fn with_flags(reply: Str, page: Page) -> Text {
  if page.flags.is_empty() { reply } else { "{reply}\n\n{page.flags.join("\n")}" }
}

fn Page.in_full(self, is_numbered: Bool) -> Text {
  with_flags((@poems(is_numbered) + @paraphrases()).trim_prefix("\n"), self)
}

fn Page.clean_copy(self) -> Text {
  if @downward.is_empty() { "" } else { @in_full(is_numbered: false) + "\n" }
}

// The reply to show.
pub fn shown(page: Page) -> Text { page.in_full(is_numbered: true) }

// A remark, and then the numbered poems and any flags.
pub fn draft(remark: Str, page: Page) -> Text {
  with_flags("{remark}{page.poems(is_numbered: true)}", page)
}

// The reply to an edit that leaves the poem sound.
pub fn holds(page: Page) -> Text { draft("Both readings hold.", page) }

// The reply to an edit that leaves it broken.
pub fn flagged(page: Page) -> Text {
  draft("Done, but see the flags below. You can edit on, undo, or have me mend it.", page)
}

pub const several_sentences = "One sentence at a time, please: a denial only reaches the first. If that is just one, leave out the stop in its middle."
pub const is_a_phrase = "That's one of your phrases, so it can't be a statement."
pub const leans_back = "That begins with a connective. Please leave the joining to me."

table fates(believers: Believers) -> Str {
  :down    => "(affirmed downward, denied upward)"
  :up      => "(denied downward, affirmed upward)"
  :both    => "(affirmed downward, affirmed upward)"
  :neither => "(denied downward, denied upward)"
}

pub fn added(line: Int, believers: Believers, words: Str) -> Text {
  "Added at line {line} {fates(believers)}: {words}"
}

pub fn said_again(line: Int, believers: Believers, words: Str) -> Text {
  "We had that one. It's now at line {line} {fates(believers)}: {words}"
}

// A new statement that goes in just as it's typed.
pub fn adds(line: Int, believers: Believers, words: Str) -> Turn {
  ("{believers.name} {words}", added(line, believers, words))
}

// A new phrase that's learned just as it's typed.
pub fn teaches(role: Str, phrase: Str) -> Turn {
  ("teach {role} {phrase}", "Learned ({role}): {phrase}")
}

// A taught denial comes before the stock ones, so teaching this one settles the partner's choice.
pub const pigs = "pigs will fly before I say"

pub const apples = "she steals my apples"
pub const kind = "she is kind"
pub const says_apples: Turn = ("down She steals my apples.", added(1, :down, apples))
pub const says_kind: Turn = ("up She is kind.", added(3, :up, kind))

fn capitalized(words: Str) -> Text { words[..1].upper_ascii() + words[1..] }

// A poem of statements that both speakers believe, with no phrases.
pub fn agreed(statements: [Str]) -> Page {
  lines = statements.map(words => "{capitalized(words)}.")
  paraphrase = statements.map(words => "I'm sure that {words}.")
  Page {
    downward: lines.join(" / "),
    upward: lines.reversed().join(" / "),
    complainer: paraphrase.join(" / "),
    admirer: paraphrase.reversed().join(" / "),
  }
}

// A complaint above some praise, with one denial between them.
pub fn disputed(complaint: Str, praise: Str, denial: Str = pigs) -> Page {
  Page {
    downward: "{capitalized(complaint)}. / {capitalized(denial)} / {praise}.",
    upward: "{capitalized(praise)}. / {capitalized(denial)} / {complaint}.",
    complainer: "I'm sure that {complaint}. / I deny that {praise}.",
    admirer: "I'm sure that {praise}. / I deny that {complaint}.",
  }
}

// A complaint above some praise, once the denial between them has been deleted.
pub fn undenied(complaint: Str, praise: Str) -> Page {
  Page {
    ..agreed([complaint, praise]),
    flags: [
      "! Read downward, line 2 is affirmed, but you asked for it to be denied: \"{praise}\".",
      "! Read upward, line 1 is affirmed, but you asked for it to be denied: \"{complaint}\".",
    ],
  }
}

// The complaint "she is a witch" above a hinge, whose two lines are given for each reading.
pub fn witch(downward: Str, upward: Str) -> Page {
  Page {
    downward: "She is a witch. / {downward}",
    upward: "{upward} / she is a witch.",
    complainer: "I'm sure that she is a witch.",
    admirer: "I deny that she is a witch.",
  }
}
