// smaller-styles SHEET MESSAGE... --width PIXELS... --out FILE
//
// Writes a shorter sheet that styles the messages in the same way, and prints how it compares.
import cli
import glue
import io
import scan
import system
import ./promises
import ./requirements { Fault, Requirements }
import ./shrink { Difference, Message, Outcome, Uncheckable }

// The only thing that's ever written is a text that has passed the check.
claim before io.save(_, bytes, _) {
  any Requirements.check(_, checked) returned _ { checked.bytes == bytes }
}

// It keeps the promises for the sheet, the messages and the widths on the command line.
claim before io.save(_, bytes, _) {
  any cli.read<Options>(_, _, _, _, _) returned options {
    any shrink.shrink(original, messages, _) returned outcome {
      outcome.text.bytes == bytes
        and was_read(options.sheet, original)
        and were_read(options.messages, messages)
        and promises.are_kept(original, outcome.text, messages, options.widths)
    }
  }
}

// The old module agrees about that sheet's untouchable rules.
claim before io.save(_, bytes, _) {
  any cli.read<Options>(_, _, _, _, _) returned options {
    any shrink.shrink(original, _, _) returned outcome {
      outcome.text.bytes == bytes
        and was_read(options.sheet, original)
        and promises.lists_same_untouchables(original, outcome.text)
    }
  }
}

// It goes to --out, which isn't one of the inputs.
claim before io.save(path, _, _) {
  any cli.read<Options>(_, _, _, _, _) returned options {
    path == options.out.path()
      and is_apart(options.sheet, path)
      and every file in options.messages { is_apart(file, path) }
  }
}

// The report says that the styles are the same, so it has to wait until the sheet is saved.
claim before io.write_stdout(_) { io.save returned _ }
claim never uses Stdout except [io.write_stdout, cli.read, cli.report]

claim never uses files except [files.read, io.save]

spec fn was_read(file: cli.File, text: Str) -> Bool {
  any io.read_text(path, _) returned contents { path == file.path() and contents == text }
}

spec fn were_read(files: [cli.File], messages: [Message]) -> Bool {
  messages.size == files.size and every at, file in files { was_read(file, messages[at].html) }
}

spec fn is_apart(file: cli.File, out: Path) -> Bool {
  io.is_same_file(file.path(), out) returned false
}

// Regroups an email's style rules into fewer bytes, without changing any element's settings.
data Options {
  sheet: cli.File,
  messages: Messages,
  widths: Widths,  // a screen width to compare the styles at
  out: cli.File,   // where to write the shorter sheet
}

type Messages = List<cli.File> where it.size > 0
type Widths = List<Int> where it.size > 0 and it.all(width => width > 0), "needs a width above 0"

Options is cli.Cli {
  sheet as "SHEET", messages as "MESSAGE", widths as "-w --width PIXELS", out as "-o --out FILE"
}

table Trouble | exit_code: u8 {
  unconfirmed | 1
  bad_input   | 2
  lost_output | 3
}

type Failure { trouble: Trouble, message: Text }

fn read_input(file: cli.File, out: cli.File) -> Text {
  claim if succeeds { was_read(file, result) and is_apart(file, out.path()) }

  (text, is_output) = (
    io.read_text(file.path()),
    io.is_same_file(file.path(), out.path()),
  ) catch e {
    fail Failure { trouble: :bad_input, message: "{e.unquoted()}" }
  }

  if is_output {
    fail Failure { trouble: :bad_input, message: "--out would overwrite {file.text()}" }
  }

  text
}

fn read_messages(files: [cli.File], out: cli.File) -> List<Message> {
  claim if succeeds {
    were_read(files, result) and every file in files { is_apart(file, out.path()) }
  }

  var messages = List<Message>()
  for at, file in files {
    invariant were_read(files[..at], messages)
      and every done in files[..at] { is_apart(done, out.path()) }

    messages.push(Message { name: file.text(), html: read_input(file, out) })
  }

  messages
}

fn unconfirmed(reason: Str) -> Failure {
  Failure { trouble: :unconfirmed, message: "no sheet was written, because {reason}" }
}

fn explain(found: Uncheckable) -> Text {
  element = found.element
  reason = "the <{element.tag}> at {found.message}:{element.line} can't be checked"
  if element.templated is some(name) { return "{reason}: its {name} has a template tag" }
  if element.tag != "select" { return reason }
  "{reason}: it needs a </select>, with only <option> and <optgroup> tags before that"
}

fn run(options: Options) {
  original = read_input(options.sheet, options.out)
  messages = read_messages(options.messages, options.out)
  outcome = shrink.shrink(original, messages, options.widths) catch e {
    fail match e {
      scan.ParseError(mistake) => Failure {
        trouble: :bad_input,
        message: "{options.sheet.text()}:{mistake.line}:{mistake.column}: {mistake.message}",
      }
      glue.LibraryError(error) => unconfirmed("the old module failed: {error.message}")
      Fault(fault) => unconfirmed(fault.message)
      Uncheckable(found) => unconfirmed(explain(found))
      Difference(found) => unconfirmed(
        "it changes the <{found.element.tag}> at {found.message}:{found.element.line}, at width {found.width}"
      )
    }
  }

  {
    io.save(options.out.path(), outcome.text)
    io.write_stdout(report(original.size, outcome, options))
  } catch e {
    fail Failure { trouble: :lost_output, message: "{e.unquoted()}" }
  }
}

fn report(original_size: Size, outcome: Outcome, options: Options) -> Text {
  elements = outcome.element_count.with_noun("element", "elements")
  messages = options.messages.size.with_noun("message", "messages")
  """
    Original:    {original_size.with_noun("byte", "bytes")}
    Old module:  {outcome.old_size.with_noun("byte", "bytes")}
    New sheet:   {outcome.text.size.with_noun("byte", "bytes")}
    Untouchable: {outcome.untouchable_count.with_noun("rule", "rules")} kept
    Styles:      the same for {elements} in {messages}, at {options.widths.map(width => "{width}px").join(", ")}

    """
}

fn main() -> u8 {
  claim if result == 0 { io.save returned _ }
  claim if result is 1 | 2 { io.save never called }
  claim if result != 0 { io.report called or cli.report called }

  options = cli.read<Options>("smaller-styles") catch e { return cli.report(e) }
  run(options) catch failure {
    return io.report(
      failure.trouble.exit_code,
      "smaller-styles: {system.unquoted_line(failure.message)}",
    )
  }

  0
}
