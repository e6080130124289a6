// Reads the writer's lines, and prints the partner's replies.
import cli
import io
import ./sessions { Reply, Session }

// Write a poem that complains about a neighbor when it's read downward, and praises her when it's
// read upward. Run it, and type help.
data Options {}

Options is cli.Cli

const greeting = """
  Both Sides of the Hedge
  Give me a complaint ("down she steals my apples") and some praise ("up she is kind").
  Then type show, or help for more.
  """

spec fn as_printed(lines: [Text]) -> [u8] { lines.flat_map(line => line.bytes + "\n") }

fn print(reply: Reply) {
  claim io.printed()
    == as_printed(reply.lines)
      + (if reply.warnings.is_empty() { "" } else { "\n" }).bytes
      + as_printed(reply.warnings)

  for line in reply.lines { Console.print(line) }
  if not reply.warnings.is_empty() { Console.print("") }
  for warning in reply.warnings { Console.print(warning) }
}

// Returns the last reply. The end of the input is the same as quit.
fn converse() -> Reply {
  // Every reply is printed.
  claim after Session.answer(_, _) returned answered { print(answered) called }
  claim if succeeds { last print(printed) returned _ and printed == result }

  var session = Session(), input = io.stdin()
  loop {
    reply = match input.read_line() {
      some(line) => session.answer(line)
      none => session.obey(:quit)
    }

    print(reply)
    if reply.is_last { return reply }
  }
}

fn main() -> u8 {
  _ = cli.read<Options>("hedge") catch e { return cli.report(e) }
  Console.print(greeting)
  last = converse() catch e { return io.report(2, "hedge: {e}") }
  if last.warnings.is_empty() { 0 } else { 1 }
}
