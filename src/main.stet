// smaller-styles SHEET MESSAGE... --width PIXELS... [--max-line BYTES] --out FILE
// smaller-styles --embedded MESSAGE... --width PIXELS... [--max-line BYTES] --out FOLDER
//
// Writes a shorter sheet that styles the messages in the same way, or a copy of each message with
// shorter <style> blocks, and prints how that compares.
import cli
import glue
import io
import scan
import system
import ./embedded { Done, Left, ReadDifferently, Shortened }
import ./failures
import ./folder { Clash }
import ./notices
import ./options { Options }
import ./promises
import ./report
import ./requirements { Fault, Requirements }
import ./shrink { Difference, Message, Outcome, Uncheckable }

// With a sheet, the only thing that's ever written is a text that has passed the check.
claim before io.save(_, bytes, _) {
  any cli.read<Options>(_, _, _, _, _) returned options {
    options.embedded or any Requirements.check(_, checked) returned _ { checked.bytes == bytes }
  }
}

// It's what `shorten_sheet` made of the sheet, the messages and the options on the command line.
claim before io.save(_, bytes, _) {
  any cli.read<Options>(_, _, _, _, _) returned options {
    options.embedded or any shorten_sheet(original, messages, widths, max_line) returned outcome {
      outcome.text.bytes == bytes
        and was_read(options.files[0], original)
        and were_read(options.files[1..], messages)
        and widths == options.widths
        and max_line == options.max_line
    }
  }
}

// That's what `shrink` made of them, apart from any added line feeds, and it keeps all the
// promises.
claim before io.save(_, _, _) {
  every shorten_sheet(original, messages, widths, max_line) returned outcome {
    is_made_from(outcome.text, original, messages, widths, max_line)
      and promises.are_kept(original, outcome.text, messages, widths)
  }
}

// Whatever `shrink` has made, of a sheet or of a block, keeps the promises. So does whatever
// `break_lines` has made of that, by adding only line feeds.
claim before io.save(_, _, _) { promises.are_kept_by_every_shrink() }
claim before io.save(_, _, _) { promises.are_kept_by_every_break() }

// The old module agrees about the sheet's untouchable rules.
claim before io.save(_, bytes, _) {
  any cli.read<Options>(_, _, _, _, _) returned options {
    options.embedded or any shorten_sheet(original, _, _, _) returned outcome {
      outcome.text.bytes == bytes
        and was_read(options.files[0], original)
        and promises.lists_same_untouchables(original, outcome.text)
    }
  }
}

// A sheet with a line over --max-line isn't written until that has been said.
claim before io.save(_, bytes, _) {
  any cli.read<Options>(_, _, _, _, _) returned options {
    options.embedded or notices.fits_or_was_named(bytes, options.max_line)
  }
}

// Nor is one with a template tag in its old or its new text, which `notices.name_any_template_tag`
// claims to name.
claim before io.save(_, bytes, _) {
  any cli.read<Options>(_, _, _, _, _) returned options {
    options.embedded or any notices.name_any_template_tag(_, original, text) returned _ {
      was_read(options.files[0], original) and text.bytes == bytes
    }
  }
}

// The sheet goes to --out, which isn't one of the inputs.
claim before io.save(path, _, _) {
  any cli.read<Options>(_, _, _, _, _) returned options {
    options.embedded
      or (path == options.out.path() and every file in options.files { is_apart(file, path) })
  }
}

// With --embedded, all that's written is a message's own confirmed copy, in its place in --out.
// That place isn't a link, or any of the inputs.
claim before io.save(path, bytes, _) {
  any cli.read<Options>(_, _, _, _, _) returned options {
    if options.embedded {
      any file in options.files {
        path == folder.place_for(file, options.out)
          and is_copy_of(file, bytes, options.widths, options.max_line)
          and folder.is_safe(path, options.files)
      }
    }
  }
}

// That comes after the folder is made, which waits until every message is confirmed.
claim before io.save(_, _, _) {
  any cli.read<Options>(_, _, _, _, _) returned options {
    if options.embedded { io.make_folders returned _ }
  }
}

claim before io.make_folders(path, _) {
  any cli.read<Options>(_, _, _, _, _) returned options {
    options.embedded
      and path == options.out.path()
      and every file in options.files { is_confirmed(file, options.widths, options.max_line) }
  }
}

// The report says that the styles are the same, so it has to wait until everything is saved.
claim before io.write_stdout(_) { io.save returned _ }

claim before io.write_stdout(_) {
  any cli.read<Options>(_, _, _, _, _) returned options {
    if options.embedded { are_saved(options.files, options.out) }
  }
}

claim never uses Stdout except [io.write_stdout, cli.read, cli.report]

claim never uses files except [files.read, io.save, io.make_folders]

spec fn was_read(file: cli.File, text: Str) -> Bool {
  any io.read_text(path, _) returned contents { path == file.path() and contents == text }
}

spec fn were_read(files: [cli.File], messages: [Message]) -> Bool {
  messages.size == files.size and every at, file in files { was_read(file, messages[at].html) }
}

spec fn is_apart(file: cli.File, out: Path) -> Bool {
  io.is_same_file(file.path(), out) returned false
}

spec fn is_made_from(
  text: Str,
  original: Str,
  messages: [Message],
  widths: [Int],
  max_line: Int?,
) -> Bool {
  any shrink.shrink(given, given_messages, asked) returned plain {
    given == original
      and given_messages == messages
      and asked == widths
      and promises.is_broken_from(plain.text, text, original, messages, widths, max_line)
  }
}

// `shorten` claims that whatever it returns keeps a copy's promises. Each of its done blocks that
// has a line over the limit has been named.
spec fn is_copy_of(file: cli.File, bytes: [u8], widths: [Int], max_line: Int?) -> Bool {
  any embedded.shorten(message, asked, limit) returned shorter {
    was_read(file, message.html)
      and asked == widths
      and limit == max_line
      and shorter.html.bytes == bytes
      and notices.were_measured(shorter.done, max_line)
  }
}

spec fn is_confirmed(file: cli.File, widths: [Int], max_line: Int?) -> Bool {
  any embedded.shorten(message, asked, limit) returned _ {
    was_read(file, message.html) and asked == widths and limit == max_line
  }
}

spec fn are_saved(files: [cli.File], out: cli.File) -> Bool {
  every file in files {
    any io.save(path, _, _) returned _ { path == folder.place_for(file, out) }
  }
}

fn read_text(file: cli.File) -> Text {
  io.read_text(file.path()) catch e { fail failures.unreadable(e) }
}

fn read_input(file: cli.File, out: cli.File) -> Text {
  claim if succeeds { was_read(file, result) and is_apart(file, out.path()) }

  text = read_text(file)
  is_output = io.is_same_file(file.path(), out.path()) catch e { fail failures.unreadable(e) }
  if is_output {
    fail failures.bad_input("--out would overwrite {file.text()}")
  }

  text
}

fn read_messages(files: [cli.File], out: cli.File) -> List<Message> {
  claim if succeeds {
    were_read(files, result) and every file in files { is_apart(file, out.path()) }
  }

  var messages = List<Message>()
  for file in files {
    messages.push(Message { name: file.text(), html: read_input(file, out) })
  }

  messages
}

fn shorten_sheet(original: Str, messages: [Message], widths: [Int], max_line: Int?) -> Outcome {
  claim if succeeds {
    is_made_from(result.text, original, messages, widths, max_line)
      and promises.are_kept(original, result.text, messages, widths)
      and promises.lists_same_untouchables(original, result.text)
  }

  claim if succeeds {
    promises.are_kept_by_every_shrink() and promises.are_kept_by_every_break()
  }

  plain = shrink.shrink(original, messages, widths)
  shrink.break_lines(original, plain, messages, widths, max_line, plain.old_size - plain.text.size)
}

fn run_with_sheet(options: Options) {
  sheet = options.files[0]
  original = read_input(sheet, options.out)
  messages = read_messages(options.files[1..], options.out)
  outcome = shorten_sheet(original, messages, options.widths, options.max_line) catch e {
    fail match e {
      scan.ParseError(mistake) => failures.mistake_in(sheet.text(), mistake)
      else => failures.no_sheet(() => fail e)
    }
  }

  notices.name_any_template_tag(sheet.text(), original, outcome.text)
  notices.name_any_long_line(options.out.text(), outcome, options.max_line)

  {
    io.save(options.out.path(), outcome.text)
    io.write_stdout(report.of_sheet(original, outcome, messages.size, options.widths))
  } catch e {
    fail failures.lost_output(e)
  }
}

fn shorten_message(message: Message, widths: [Int], max_line: Int?) -> Shortened {
  embedded.shorten(message, widths, max_line) catch e {
    fail failures.no_copy(message.name, () => fail e)
  }
}

fn read_each(files: [cli.File]) -> List<Message> {
  claim if succeeds { were_read(files, result) }

  files.map(file => Message { name: file.text(), html: read_text(file) })
}

spec fn were_shortened(
  messages: [Message],
  copies: [Shortened],
  widths: [Int],
  max_line: Int?,
) -> Bool {
  copies.size == messages.size and every at, message in messages {
    any embedded.shorten(given, asked, limit) returned shorter {
      given == message and asked == widths and limit == max_line and shorter == copies[at]
    }
  }
}

fn shorten_each(messages: [Message], widths: [Int], max_line: Int?) -> List<Shortened> {
  claim if succeeds { were_shortened(messages, result, widths, max_line) }
  claim if succeeds {
    promises.are_kept_by_every_shrink() and promises.are_kept_by_every_break()
  }

  var copies = List<Shortened>()
  for message in messages {
    invariant promises.are_kept_by_every_shrink() and promises.are_kept_by_every_break()

    copies.push(shorten_message(message, widths, max_line))
  }

  copies
}

fn run_embedded(options: Options) {
  messages = read_each(options.files)
  folder.check_places(options.files, options.out) catch e {
    fail match e {
      Clash(clash) => failures.bad_input(clash.reason)
      io.Error(error) => failures.lost_output(error)
    }
  }

  copies = shorten_each(messages, options.widths, options.max_line)
  notices.name_blocks(messages, copies, options.max_line)

  {
    io.make_folders(options.out.path())
    for at, file in options.files {
      invariant are_saved(options.files[..at], options.out)

      io.save(folder.place_for(file, options.out), copies[at].html)
    }

    io.write_stdout(system.raw_name_bytes(report.of_copies(messages, copies, options.widths)))
  } catch e {
    fail failures.lost_output(e)
  }
}

fn run(options: Options) {
  if options.embedded { run_embedded(options) } else { run_with_sheet(options) }
}

fn main() -> u8 {
  claim if result == 0 { io.save returned _ }
  claim if result == 0 { io.write_stdout returned _ }
  claim if result is 1 | 2 { io.save never called and io.make_folders never called }
  claim if result != 0 { io.report called or cli.report called }

  options = cli.read<Options>("smaller-styles") catch e { return cli.report(e) }
  run(options) catch failure {
    return io.report(
      failure.trouble.exit_code,
      "smaller-styles: {system.unquoted_line(failure.message)}",
    )
  }

  0
}
