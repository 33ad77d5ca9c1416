// smaller-styles SHEET MESSAGE... --width PIXELS... [--max-line BYTES] --out FILE
// smaller-styles --embedded MESSAGE... --width PIXELS... [--max-line BYTES] --out FOLDER
//
// Writes a shorter sheet that styles the messages in the same way, or a copy of each message with
// shorter <style> blocks, and prints how that compares.
import cli
import glue
import io
import scan
import system
import ./embedded { Done, Left, ReadDifferently, Shortened }
import ./folder { Clash }
import ./lines
import ./promises
import ./report
import ./requirements { Fault, Requirements }
import ./shrink { Difference, Message, Outcome, Uncheckable }
import ./templates

// With a sheet, the only thing that's ever written is a text that has passed the check.
claim before io.save(_, bytes, _) {
  any cli.read<Options>(_, _, _, _, _) returned options {
    options.embedded or any Requirements.check(_, checked) returned _ { checked.bytes == bytes }
  }
}

// It's what `shorten_sheet` made of the sheet, the messages and the options on the command line.
claim before io.save(_, bytes, _) {
  any cli.read<Options>(_, _, _, _, _) returned options {
    options.embedded or any shorten_sheet(original, messages, widths, max_line) returned outcome {
      outcome.text.bytes == bytes
        and was_read(options.files[0], original)
        and were_read(options.files[1..], messages)
        and widths == options.widths
        and max_line == options.max_line
    }
  }
}

// That's what `shrink` made of them, apart from any added line feeds, and it keeps all the
// promises.
claim before io.save(_, _, _) {
  every shorten_sheet(original, messages, widths, max_line) returned outcome {
    is_made_from(outcome.text, original, messages, widths, max_line)
      and promises.are_kept(original, outcome.text, messages, widths)
  }
}

// Whatever `shrink` has made, of a sheet or of a block, keeps the promises. So does whatever
// `break_lines` has made of that, by adding only line feeds.
claim before io.save(_, _, _) { promises.are_kept_by_every_shrink() }
claim before io.save(_, _, _) { promises.are_kept_by_every_break() }

// The old module agrees about the sheet's untouchable rules.
claim before io.save(_, bytes, _) {
  any cli.read<Options>(_, _, _, _, _) returned options {
    options.embedded or any shorten_sheet(original, _, _, _) returned outcome {
      outcome.text.bytes == bytes
        and was_read(options.files[0], original)
        and promises.lists_same_untouchables(original, outcome.text)
    }
  }
}

// A sheet with a line over --max-line isn't written until that has been said.
claim before io.save(_, bytes, _) {
  any cli.read<Options>(_, _, _, _, _) returned options {
    options.embedded or fits_or_was_named(bytes, options.max_line)
  }
}

// Nor is one with a template tag in its old or its new text, which `check_tags` claims to name.
claim before io.save(_, bytes, _) {
  any cli.read<Options>(_, _, _, _, _) returned options {
    options.embedded or any check_tags(_, original, text) returned _ {
      was_read(options.files[0], original) and text.bytes == bytes
    }
  }
}

// The sheet goes to --out, which isn't one of the inputs.
claim before io.save(path, _, _) {
  any cli.read<Options>(_, _, _, _, _) returned options {
    options.embedded
      or (path == options.out.path() and every file in options.files { is_apart(file, path) })
  }
}

// With --embedded, all that's written is a message's own confirmed copy, in its place in --out.
// That place isn't a link, or any of the inputs.
claim before io.save(path, bytes, _) {
  any cli.read<Options>(_, _, _, _, _) returned options {
    if options.embedded {
      any file in options.files {
        path == folder.place_for(file, options.out)
          and is_copy_of(file, bytes, options.widths, options.max_line)
          and folder.is_safe(path, options.files)
      }
    }
  }
}

// That comes after the folder is made, which waits until every message is confirmed.
claim before io.save(_, _, _) {
  any cli.read<Options>(_, _, _, _, _) returned options {
    if options.embedded { io.make_folders returned _ }
  }
}

claim before io.make_folders(path, _) {
  any cli.read<Options>(_, _, _, _, _) returned options {
    options.embedded
      and path == options.out.path()
      and every file in options.files { is_confirmed(file, options.widths, options.max_line) }
  }
}

// The report says that the styles are the same, so it has to wait until everything is saved.
claim before io.write_stdout(_) { io.save returned _ }

claim before io.write_stdout(_) {
  any cli.read<Options>(_, _, _, _, _) returned options {
    if options.embedded { are_saved(options.files, options.out) }
  }
}

claim never uses Stdout except [io.write_stdout, cli.read, cli.report]

claim never uses files except [files.read, io.save, io.make_folders]

spec fn was_read(file: cli.File, text: Str) -> Bool {
  any io.read_text(path, _) returned contents { path == file.path() and contents == text }
}

spec fn were_read(files: [cli.File], messages: [Message]) -> Bool {
  messages.size == files.size and every at, file in files { was_read(file, messages[at].html) }
}

spec fn is_apart(file: cli.File, out: Path) -> Bool {
  io.is_same_file(file.path(), out) returned false
}

spec fn is_made_from(
  text: Str,
  original: Str,
  messages: [Message],
  widths: [Int],
  max_line: Int?,
) -> Bool {
  any shrink.shrink(given, given_messages, asked) returned plain {
    given == original
      and given_messages == messages
      and asked == widths
      and promises.is_broken_from(plain.text, text, original, messages, widths, max_line)
  }
}

spec fn fits_or_was_named(text: [u8], max_line: Int?) -> Bool {
  if max_line is some(limit) {
    lines.lines_fit(text, limit) or any name_long_line(_, outcome, named) returned _ {
      outcome.text.bytes == text and named == limit
    }
  }
}

spec fn were_measured(done: [Done], max_line: Int?) -> Bool {
  every block in done { fits_or_was_named(block.outcome.text.bytes, max_line) }
}

// `shorten` claims that whatever it returns keeps a copy's promises. Each of its done blocks that
// has a line over the limit has been named.
spec fn is_copy_of(file: cli.File, bytes: [u8], widths: [Int], max_line: Int?) -> Bool {
  any embedded.shorten(message, asked, limit) returned shorter {
    was_read(file, message.html)
      and asked == widths
      and limit == max_line
      and shorter.html.bytes == bytes
      and were_measured(shorter.done, max_line)
  }
}

spec fn is_confirmed(file: cli.File, widths: [Int], max_line: Int?) -> Bool {
  any embedded.shorten(message, asked, limit) returned _ {
    was_read(file, message.html) and asked == widths and limit == max_line
  }
}

spec fn are_saved(files: [cli.File], out: cli.File) -> Bool {
  every file in files {
    any io.save(path, _, _) returned _ { path == folder.place_for(file, out) }
  }
}

// Regroups an email's style rules into fewer bytes, without changing any element's settings.
data Options {
  files: List<cli.File>,  // SHEET MESSAGE..., or with --embedded just MESSAGE...
  embedded: Bool,         // shorten the <style> blocks in a copy of each message
  widths: Widths,         // a screen width to compare the styles at
  max_line: MaxLine?,     // add line feeds between rules, to keep each line to this length
  out: cli.File,          // where to write the shorter sheet, or the folder for the copies
}
  where embedded or files.size >= 2, "too few arguments for SHEET MESSAGE...: expected at least 2",
    files.size > 0, "too few arguments for MESSAGE...: expected at least 1"

type Widths = List<Int> where it.size > 0 and it.all(width => width > 0), "needs a width above 0"
type MaxLine = Int where it > 0, "needs a whole number above 0"

Options is cli.Cli {
  files as "FILE",
  widths as "-w --width PIXELS",
  max_line as "--max-line BYTES",
  out as "-o --out PATH"
}

table Trouble | exit_code: u8 {
  unconfirmed | 1
  bad_input   | 2
  lost_output | 3
}

type Failure { trouble: Trouble, message: Text }

fn bad_input(error: io.Error) -> Failure {
  Failure { trouble: :bad_input, message: "{error.unquoted()}" }
}

fn read_text(file: cli.File) -> Text {
  io.read_text(file.path()) catch e { fail bad_input(e) }
}

fn read_input(file: cli.File, out: cli.File) -> Text {
  claim if succeeds { was_read(file, result) and is_apart(file, out.path()) }

  text = read_text(file)
  is_output = io.is_same_file(file.path(), out.path()) catch e { fail bad_input(e) }
  if is_output {
    fail Failure { trouble: :bad_input, message: "--out would overwrite {file.text()}" }
  }

  text
}

fn read_messages(files: [cli.File], out: cli.File) -> List<Message> {
  claim if succeeds {
    were_read(files, result) and every file in files { is_apart(file, out.path()) }
  }

  var messages = List<Message>()
  for file in files {
    messages.push(Message { name: file.text(), html: read_input(file, out) })
  }

  messages
}

fn unconfirmed(reason: Str) -> Failure {
  Failure { trouble: :unconfirmed, message: "no sheet was written, because {reason}" }
}

fn explain(found: Uncheckable) -> Text {
  element = found.element
  reason = "the <{element.tag}> at {found.message}:{element.line} can't be checked"
  if element.templated is some(name) { return "{reason}: its {name} has a template tag" }
  if element.tag != "select" { return reason }
  "{reason}: it needs a </select>, with only <option> and <optgroup> tags before that"
}

fn describe(found: Difference) -> Text {
  element = found.element
  "it changes the <{element.tag}> at {found.message}:{element.line}, at width {found.width}"
}

fn notify(notice: Str) { Log.line("smaller-styles: {system.unquoted_line(notice)}") }

fn check_lines(place: Str, outcome: Outcome, max_line: MaxLine?) {
  claim fits_or_was_named(outcome.text.bytes, max_line)

  if max_line is some(limit) and lines.has_long_line(outcome.text, limit) {
    name_long_line(place, outcome, limit)
  }
}

fn name_long_line(place: Str, outcome: Outcome, limit: Int) {
  claim Log.line called

  unit = if limit == 1 { "byte" } else { "bytes" }
  reason = if outcome.lacks_room {
    ", and more line feeds would make the output too large"
  } else {
    ""
  }

  notify("{place}: a line is longer than {limit} {unit}{reason}")
}

fn check_tags(name: Str, original: Str, text: Str) {
  claim (Log.line called) == (templates.has_tag(original.bytes) or templates.has_tag(text.bytes))
  claim Log.line.calls.size <= 1

  risk = "which a template engine would take for a tag"
  if templates.find_opening(original) is some(opening) {
    notify("{name}: its text has {opening}, {risk}")
  } else if templates.find_opening(text) is some(opening) {
    notify("{name}: its new text has {opening}, {risk}")
  }
}

fn shorten_sheet(original: Str, messages: [Message], widths: [Int], max_line: Int?) -> Outcome {
  claim if succeeds {
    is_made_from(result.text, original, messages, widths, max_line)
      and promises.are_kept(original, result.text, messages, widths)
      and promises.lists_same_untouchables(original, result.text)
  }

  claim if succeeds {
    promises.are_kept_by_every_shrink() and promises.are_kept_by_every_break()
  }

  plain = shrink.shrink(original, messages, widths)
  shrink.break_lines(original, plain, messages, widths, max_line, plain.old_size - plain.text.size)
}

fn run_with_sheet(options: Options) {
  sheet = options.files[0]
  original = read_input(sheet, options.out)
  messages = read_messages(options.files[1..], options.out)
  outcome = shorten_sheet(original, messages, options.widths, options.max_line) catch e {
    fail match e {
      scan.ParseError(mistake) => Failure {
        trouble: :bad_input,
        message: "{sheet.text()}:{mistake.line}:{mistake.column}: {mistake.message}",
      }
      glue.LibraryError(error) => unconfirmed("the old module failed: {error.message}")
      Fault(fault) => unconfirmed(fault.message)
      Uncheckable(found) => unconfirmed(explain(found))
      Difference(found) => unconfirmed(describe(found))
    }
  }

  check_tags(sheet.text(), original, outcome.text)
  check_lines(options.out.text(), outcome, options.max_line)

  {
    io.save(options.out.path(), outcome.text)
    io.write_stdout(report.of_sheet(original, outcome, messages.size, options.widths))
  } catch e {
    fail Failure { trouble: :lost_output, message: "{e.unquoted()}" }
  }
}

fn shorten_message(message: Message, widths: [Int], max_line: Int?) -> Shortened {
  embedded.shorten(message, widths, max_line) catch e {
    doubt = "{message.name} can't be confirmed"
    reason = match e {
      Uncheckable(found) => explain(found)
      glue.LibraryError(error) => "{doubt}: the old module failed: {error.message}"
      Fault(fault) => "{doubt} with a block's new text: {fault.message}"
      Difference(found) => "{doubt} with a block's new text: {describe(found)}"
      ReadDifferently(_) => "{doubt}: some mail client would read its copy differently"
    }

    fail Failure { trouble: :unconfirmed, message: "no copy was written, because {reason}" }
  }
}

fn read_each(files: [cli.File]) -> List<Message> {
  claim if succeeds { were_read(files, result) }

  files.map(file => Message { name: file.text(), html: read_text(file) })
}

spec fn were_shortened(
  messages: [Message],
  copies: [Shortened],
  widths: [Int],
  max_line: Int?,
) -> Bool {
  copies.size == messages.size and every at, message in messages {
    any embedded.shorten(given, asked, limit) returned shorter {
      given == message and asked == widths and limit == max_line and shorter == copies[at]
    }
  }
}

fn shorten_each(messages: [Message], widths: [Int], max_line: Int?) -> List<Shortened> {
  claim if succeeds { were_shortened(messages, result, widths, max_line) }
  claim if succeeds {
    promises.are_kept_by_every_shrink() and promises.are_kept_by_every_break()
  }

  var copies = List<Shortened>()
  for message in messages {
    invariant promises.are_kept_by_every_shrink() and promises.are_kept_by_every_break()

    copies.push(shorten_message(message, widths, max_line))
  }

  copies
}

fn name_left_blocks(name: Str, blocks: [Left]) {
  for block in blocks {
    reason = block.reason else continue
    notify("{name}:{block.line}: a block was left as it is: {reason}")
  }
}

fn name_blocks(messages: [Message], copies: [Shortened], max_line: MaxLine?) {
  claim every shorter in copies { were_measured(shorter.done, max_line) }

  for at, shorter in copies {
    name = messages[at].name
    name_left_blocks(name, shorter.left)
    for block in shorter.done { check_lines("{name}:{block.line}", block.outcome, max_line) }
  }
}

fn run_embedded(options: Options) {
  messages = read_each(options.files)
  folder.check_places(options.files, options.out) catch e {
    fail match e {
      Clash(clash) => Failure { trouble: :bad_input, message: clash.reason }
      io.Error(error) => Failure { trouble: :lost_output, message: "{error.unquoted()}" }
    }
  }

  copies = shorten_each(messages, options.widths, options.max_line)
  name_blocks(messages, copies, options.max_line)

  {
    io.make_folders(options.out.path())
    for at, file in options.files {
      invariant are_saved(options.files[..at], options.out)

      io.save(folder.place_for(file, options.out), copies[at].html)
    }

    io.write_stdout(system.raw_name_bytes(report.of_copies(messages, copies, options.widths)))
  } catch e {
    fail Failure { trouble: :lost_output, message: "{e.unquoted()}" }
  }
}

fn run(options: Options) {
  if options.embedded { run_embedded(options) } else { run_with_sheet(options) }
}

fn main() -> u8 {
  claim if result == 0 { io.save returned _ }
  claim if result == 0 { io.write_stdout returned _ }
  claim if result is 1 | 2 { io.save never called and io.make_folders never called }
  claim if result != 0 { io.report called or cli.report called }

  options = cli.read<Options>("smaller-styles") catch e { return cli.report(e) }
  run(options) catch failure {
    return io.report(
      failure.trouble.exit_code,
      "smaller-styles: {system.unquoted_line(failure.message)}",
    )
  }

  0
}
