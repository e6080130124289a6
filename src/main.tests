// These tests run the real main on a simulated machine. They're about its input, its arguments and
// its exit code. The conversations on each subject are in conversations/.
import server/scenarios { CommandResult, becomes_true, run_command, start_command }

fn with_tool(scene: fn()) { scenarios.run(main, autostart: false, scene) }

// Checks everything that a run prints after its greeting.
pub fn expect_run(typed: Str, printed: Str, exit_code: Int) {
  with_tool(() => {
    expect run_command("", input: typed)
      == CommandResult { exit_code, stdout: "{greeting}\n{printed}" }
  })
}

test "a short conversation prints its replies, both poems and both paraphrases" with scenarios {
  with_tool(() => {
    expect run_command("", input: "up She is kind.\n\ndown She steals my apples.\n").stdout == """
      {greeting}
      Added at line 3 (denied downward, affirmed upward): she is kind
      Added at line 1 (affirmed downward, denied upward): she steals my apples

      Read downward, by the complainer:
        She steals my apples.
        You will never hear me say
        she is kind.

      Read upward, by the admirer:
        She is kind.
        You will never hear me say
        she steals my apples.

      What the complainer has said:
        I'm sure that she steals my apples.
        I deny that she is kind.

      What the admirer has said:
        I'm sure that she is kind.
        I deny that she steals my apples.

      """
  })
}

test "each line is answered as it arrives, and quit doesn't wait for more" with scenarios {
  with_tool(() => {
    hedge = start_command("", has_terminal: true)
    hedge.type_text("down she sings\n")
    expect becomes_true(1s, () => hedge.terminal_output().contains("Added at line 1"))
    hedge.type_text("quit\n")
    expect hedge.wait_for_exit(1s) == 0
  })
}

test "no input makes no poem" with scenarios { expect_run("", "", exit_code: 0) }

test "--help prints the usage, and exits with 0" with scenarios {
  usage = """
    usage: hedge
    Write a poem that complains about a neighbor when it's read downward, and praises her when it's
    read upward. Run it, and type help.
      -h, --help

    """
  with_tool(() => {
    expect run_command("--help") == CommandResult { stdout: usage }
  })
}

test "a file name as an argument is refused, and exits with 2" with scenarios {
  with_tool(() => {
    refused = run_command("poem.txt")
    expect refused.exit_code == 2 and refused.stdout == "" and refused.stderr.contains("operands")
  })
}

test "a flag is printed after each edit, and a poem that's put right exits with 0" with scenarios {
  with_tool(() => {
    ended = run_command("", input: "both it rains\ninsert 2 and\ninsert 1 but\nundo\nundo\n")
    expect ended.exit_code == 0
    expect ended.stdout.lines().count(line => line.starts_with("! ")) == 1 + 2 + 1
  })
}

test "a poem that's still flagged at the end exits with 1" with scenarios {
  with_tool(() => {
    ended = run_command("", input: "both it rains\ninsert 2 and\n")
    expect ended.exit_code == 1
    expect ended.stdout.ends_with(
      "! Read downward, the poem is left dangling at line 2: \"and\".\n"
    )
  })
}

const readme: [u8] = embed "../README.md"

// The text between two markers in README.md.
fn in_readme(opening: Str, closing: Str) -> Text {
  rest = readme.utf8_lossy().cut_text(opening).1 else panic("README.md has its example")
  rest.cut_text(closing).0
}

test "the example in README.md runs as it's shown" with scenarios {
  with_tool(() => {
    expect run_command("", input: in_readme("out/hedge <<'END'\n", "END\n"))
      == CommandResult { stdout: in_readme("```text\n", "```") }
  })
}
