// These tests run the real main on a simulated machine.
import server/scenarios { CommandResult, becomes_true, run_command, start_command }

fn with_tool(scene: fn()) { scenarios.run(main, autostart: false, scene) }

fn expect_conversation(typed: Str, printed: Str, exit_code: Int = 0) {
  with_tool(() => {
    expect run_command("", input: typed) == CommandResult { exit_code, stdout: printed }
  })
}

// The greeting is printed first.
pub fn expect_run(typed: Str, printed: Str, exit_code: Int) {
  expect_conversation(typed, "{greeting}\n{printed}", exit_code)
}

test "a whole conversation" with scenarios {
  with_tool(() => {
    expect run_command("", input: "up She is kind.\n\ndown She steals my apples.\n").stdout == """
      {greeting}
      Added at line 3 (denied downward, affirmed upward): she is kind
      Added at line 1 (affirmed downward, denied upward): she steals my apples

      Read downward, by the complainer:
        She steals my apples.
        You will never hear me say
        she is kind.

      Read upward, by the admirer:
        She is kind.
        You will never hear me say
        she steals my apples.

      What the complainer has said:
        I'm sure that she steals my apples.
        I deny that she is kind.

      What the admirer has said:
        I'm sure that she is kind.
        I deny that she steals my apples.

      """
  })
}

test "each line is answered as it arrives, and quit doesn't wait for more" with scenarios {
  with_tool(() => {
    hedge = start_command("", has_terminal: true)
    hedge.type_text("down she sings\n")
    expect becomes_true(1s, () => hedge.terminal_output().contains("Added at line 1"))
    hedge.type_text("quit\n")
    expect hedge.wait_for_exit(1s) == 0
  })
}

test "no input makes no poem, and an argument is refused" with scenarios {
  with_tool(() => {
    expect run_command("") == CommandResult { stdout: "{greeting}\n" }
    expect run_command("poem.txt").exit_code == 2
    expect run_command("--help").stdout.contains("usage")
  })
}

test "a flag is printed after each edit, and a poem that's put right exits with 0" with scenarios {
  with_tool(() => {
    ended = run_command("", input: "both it rains\ninsert 2 and\ninsert 1 but\nundo\nundo\n")
    expect ended.exit_code == 0
    expect ended.stdout.lines().count(line => line.starts_with("! ")) == 1 + 2 + 1
  })
}

test "a poem that's still flagged at the end exits with 1" with scenarios {
  with_tool(() => {
    ended = run_command("", input: "both it rains\ninsert 2 and\n")
    expect ended.exit_code == 1
    expect ended.stdout.ends_with(
      "! Read downward, the poem is left dangling at line 2: \"and\".\n"
    )
  })
}

test "a statement that's left hanging on so or yet is refused" with scenarios {
  expect_conversation(
    """
      both she sings, and so
      down she sings, yet
      up she sings—so
      neither She sings AND YET...
      both she sings
      reword 1 she sings - yet

      """,
    """
      {greeting}
      That ends on a connective, so a reading could be left dangling.
      That ends on a connective, so a reading could be left dangling.
      That ends on a connective, so a reading could be left dangling.
      That ends on a connective, so a reading could be left dangling.
      Added at line 1 (affirmed downward, affirmed upward): she sings
      That ends on a connective, so a reading could be left dangling.

      Read downward, by the complainer:
        She sings.

      Read upward, by the admirer:
        She sings.

      What the complainer has said:
        I'm sure that she sings.

      What the admirer has said:
        I'm sure that she sings.

      """,
  )
}

test "a statement can end on so or yet in other ways" with scenarios {
  expect_conversation(
    """
      both I told her so
      undo
      both she has ten cats or so
      undo
      both she hasn't thanked me yet
      undo
      both she is a so-and-so

      """,
    """
      {greeting}
      Added at line 1 (affirmed downward, affirmed upward): I told her so
      Undone.
      Added at line 1 (affirmed downward, affirmed upward): she has ten cats or so
      Undone.
      Added at line 1 (affirmed downward, affirmed upward): she hasn't thanked me yet
      Undone.
      Added at line 1 (affirmed downward, affirmed upward): she is a so-and-so

      Read downward, by the complainer:
        She is a so-and-so.

      Read upward, by the admirer:
        She is a so-and-so.

      What the complainer has said:
        I'm sure that she is a so-and-so.

      What the admirer has said:
        I'm sure that she is a so-and-so.

      """,
  )
}

test "an ellipsis can end a sentence with no space after it" with scenarios {
  expect_conversation(
    """
      down she sings...Ann weeps
      down she sings…Children weep
      up she sings ...I weep
      up she got an A...She wept
      teach denial never...Pigs will fly before I say
      both She is...unusual
      reword 1 she sings …She weeps
      replace unusual with Ann
      reword 1 Dr. He's dog barks

      """,
    """
      {greeting}
      One sentence at a time, please: a denial only reaches the first. If that is just one, leave out the stop in its middle.
      One sentence at a time, please: a denial only reaches the first. If that is just one, leave out the stop in its middle.
      One sentence at a time, please: a denial only reaches the first. If that is just one, leave out the stop in its middle.
      One sentence at a time, please: a denial only reaches the first. If that is just one, leave out the stop in its middle.
      One sentence at a time, please: a denial only reaches the first. If that is just one, leave out the stop in its middle.
      Added at line 1 (affirmed downward, affirmed upward): she is...unusual
      One sentence at a time, please: a denial only reaches the first. If that is just one, leave out the stop in its middle.
      I can't change line 1. One sentence at a time, please: a denial only reaches the first. If that is just one, leave out the stop in its middle.
      Both readings hold.

      Read downward, by the complainer:
        1  Dr. He's dog barks.

      Read upward, by the admirer:
        1  Dr. He's dog barks.

      Read downward, by the complainer:
        Dr. He's dog barks.

      Read upward, by the admirer:
        Dr. He's dog barks.

      What the complainer has said:
        I'm sure that Dr. He's dog barks.

      What the admirer has said:
        I'm sure that Dr. He's dog barks.

      """,
  )
}

test "a grade keeps its minus, so it's another statement" with scenarios {
  expect_conversation(
    """
      teach denial pigs will fly before I say
      down her pie gets an A
      up her pie gets an A-
      up her pie gets an a-!

      """,
    """
      {greeting}
      Learned (denial): pigs will fly before I say
      Added at line 1 (affirmed downward, denied upward): her pie gets an A
      Added at line 3 (denied downward, affirmed upward): her pie gets an A-
      We had that one. It's now at line 3 (denied downward, affirmed upward): her pie gets an a-

      Read downward, by the complainer:
        Her pie gets an A.
        Pigs will fly before I say
        her pie gets an a-.

      Read upward, by the admirer:
        Her pie gets an a-.
        Pigs will fly before I say
        her pie gets an A.

      What the complainer has said:
        I'm sure that her pie gets an A.
        I deny that her pie gets an a-.

      What the admirer has said:
        I'm sure that her pie gets an a-.
        I deny that her pie gets an A.

      """,
  )
}

test "any other final hyphen is dropped" with scenarios {
  expect_conversation(
    """
      both she gets a C--
      reword 1 she gets a D -
      reword 1 she sings-
      reword 1 she can't-
      reword 1 she gets a C-.
      replace C-. with B-

      """,
    """
      {greeting}
      Added at line 1 (affirmed downward, affirmed upward): she gets a C
      Both readings hold.

      Read downward, by the complainer:
        1  She gets a D.

      Read upward, by the admirer:
        1  She gets a D.
      Both readings hold.

      Read downward, by the complainer:
        1  She sings.

      Read upward, by the admirer:
        1  She sings.
      Both readings hold.

      Read downward, by the complainer:
        1  She can't.

      Read upward, by the admirer:
        1  She can't.
      Both readings hold.

      Read downward, by the complainer:
        1  She gets a C-.

      Read upward, by the admirer:
        1  She gets a C-.
      Replaced in 1 line.

      Read downward, by the complainer:
        1  She gets a B-.

      Read upward, by the admirer:
        1  She gets a B-.

      Read downward, by the complainer:
        She gets a B-.

      Read upward, by the admirer:
        She gets a B-.

      What the complainer has said:
        I'm sure that she gets a B-.

      What the admirer has said:
        I'm sure that she gets a B-.

      """,
  )
}

test "a name that only begins like a common word keeps its capital" with scenarios {
  expect_conversation(
    """
      teach denial pigs will fly before I say
      down she is loud
      up A&E knows her as a hero

      """,
    """
      {greeting}
      Learned (denial): pigs will fly before I say
      Added at line 1 (affirmed downward, denied upward): she is loud
      Added at line 3 (denied downward, affirmed upward): A&E knows her as a hero

      Read downward, by the complainer:
        She is loud.
        Pigs will fly before I say
        A&E knows her as a hero.

      Read upward, by the admirer:
        A&E knows her as a hero.
        Pigs will fly before I say
        she is loud.

      What the complainer has said:
        I'm sure that she is loud.
        I deny that A&E knows her as a hero.

      What the admirer has said:
        I'm sure that A&E knows her as a hero.
        I deny that she is loud.

      """,
  )
}

test "what follows a first word's opening letters decides whether it stays as typed"
    with scenarios {
  expect_conversation(
    """
      teach denial pigs will fly before I say
      down she is loud
      up she is kind
      reword 3 A/C is her gift
      reword 3 A+ is her grade
      reword 3 A1 Plumbing loves her
      reword 3 An-Mei loves her
      reword 3 No-one is kinder
      reword 3 i9 chips are her gift
      reword 3 She's kind
      reword 3 She, alas, is kind
      reword 3 She--alas--is kind
      reword 3 i'm fond of her

      """,
    """
      {greeting}
      Learned (denial): pigs will fly before I say
      Added at line 1 (affirmed downward, denied upward): she is loud
      Added at line 3 (denied downward, affirmed upward): she is kind
      Both readings hold.

      Read downward, by the complainer:
        1  She is loud.
        2  Pigs will fly before I say
        3  A/C is her gift.

      Read upward, by the admirer:
        3  A/C is her gift.
        2  Pigs will fly before I say
        1  she is loud.
      Both readings hold.

      Read downward, by the complainer:
        1  She is loud.
        2  Pigs will fly before I say
        3  A+ is her grade.

      Read upward, by the admirer:
        3  A+ is her grade.
        2  Pigs will fly before I say
        1  she is loud.
      Both readings hold.

      Read downward, by the complainer:
        1  She is loud.
        2  Pigs will fly before I say
        3  A1 Plumbing loves her.

      Read upward, by the admirer:
        3  A1 Plumbing loves her.
        2  Pigs will fly before I say
        1  she is loud.
      Both readings hold.

      Read downward, by the complainer:
        1  She is loud.
        2  Pigs will fly before I say
        3  An-Mei loves her.

      Read upward, by the admirer:
        3  An-Mei loves her.
        2  Pigs will fly before I say
        1  she is loud.
      Both readings hold.

      Read downward, by the complainer:
        1  She is loud.
        2  Pigs will fly before I say
        3  No-one is kinder.

      Read upward, by the admirer:
        3  No-one is kinder.
        2  Pigs will fly before I say
        1  she is loud.
      Both readings hold.

      Read downward, by the complainer:
        1  She is loud.
        2  Pigs will fly before I say
        3  i9 chips are her gift.

      Read upward, by the admirer:
        3  I9 chips are her gift.
        2  Pigs will fly before I say
        1  she is loud.
      Both readings hold.

      Read downward, by the complainer:
        1  She is loud.
        2  Pigs will fly before I say
        3  she's kind.

      Read upward, by the admirer:
        3  She's kind.
        2  Pigs will fly before I say
        1  she is loud.
      Both readings hold.

      Read downward, by the complainer:
        1  She is loud.
        2  Pigs will fly before I say
        3  she, alas, is kind.

      Read upward, by the admirer:
        3  She, alas, is kind.
        2  Pigs will fly before I say
        1  she is loud.
      Both readings hold.

      Read downward, by the complainer:
        1  She is loud.
        2  Pigs will fly before I say
        3  she--alas--is kind.

      Read upward, by the admirer:
        3  She--alas--is kind.
        2  Pigs will fly before I say
        1  she is loud.
      Both readings hold.

      Read downward, by the complainer:
        1  She is loud.
        2  Pigs will fly before I say
        3  I'm fond of her.

      Read upward, by the admirer:
        3  I'm fond of her.
        2  Pigs will fly before I say
        1  she is loud.

      Read downward, by the complainer:
        She is loud.
        Pigs will fly before I say
        I'm fond of her.

      Read upward, by the admirer:
        I'm fond of her.
        Pigs will fly before I say
        she is loud.

      What the complainer has said:
        I'm sure that she is loud.
        I deny that I'm fond of her.

      What the admirer has said:
        I'm sure that I'm fond of her.
        I deny that she is loud.

      """,
  )
}
