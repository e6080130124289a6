// One conversation between the writer and the partner.
import unicode
import ./changes
import ./commands { Change, Command, Objection }
import ./flags { is_sound }
import ./pages
import ./poems { Poem }
import ./statements { has_no_repeats }

// The changes are all those that made the poem, so that undo can make it again without the last.
pub type Session { pub readonly poem: Poem, changes: List<Change> = [] }
  claim has_no_repeats(@poem.statements)

pub data Reply { lines: List<Text> = [], warnings: List<Text> = [], is_last: Bool = false }

pub fn Session.new() -> Session { Session { poem: Poem.empty() } }

pub fn Session.answer(edit self, typed: [u8]) -> Reply {
  {
    line = typed.utf8() else fail Objection { message: "I can only read UTF-8." }
    if unicode.trim(line).is_empty() { Reply {} } else { @obey(commands.parse(line)) }
  } catch Objection(objection) {
    Reply { lines: [objection.message] }
  }
}

pub fn Session.obey(edit self, command: Command) -> Reply {
  // Every command that's obeyed is answered with warnings, for just as long as the poem is broken.
  claim if succeeds { result.warnings.is_empty() == is_sound(@poem) }

  lines: List<Text> = match command {
    :change(change) => @make(change)
    :undo => @undo()
    :show if @is_blank() => ["There's no poem yet. Try: down she steals my apples"]
    :show => pages.both_poems(@poem, :numbered) + pages.both_paraphrases(@poem)
    :phrases => pages.phrasebook()
    :help => commands.help.lines().map(line => Text(line))
    :quit if @is_blank() => []
    :quit => pages.both_poems(@poem, :clean) + pages.both_paraphrases(@poem)
  }

  Reply { lines, warnings: pages.warnings(@poem), is_last: command is :quit }
}

fn Session.is_blank(self) -> Bool { @poem.lines().is_empty() }

fn Session.make(edit self, change: Change) -> List<Text> {
  remark = changes.apply(edit @poem, change, seed: @changes.size)
  @changes.push(change)
  if change is :say(_) { [remark] } else { @with_draft(remark) }
}

fn Session.undo(edit self) -> List<Text> {
  if @changes.pop() is none { fail Objection { message: "There's nothing to undo." } }

  @poem = Poem.empty()
  for seed, change in @changes {
    _ = changes.apply(edit @poem, change, seed) catch _ { panic("each change has worked before") }
  }

  @with_draft("Undone.")
}

// Line numbers may have moved, so the writer needs to see them again.
fn Session.with_draft(self, remark: Str) -> List<Text> {
  var lines: List<Text> = [remark]
  if not @is_blank() { lines.append(pages.both_poems(@poem, :numbered)) }
  lines
}
