// smaller-styles SHEET MESSAGE... --width PIXELS... [--max-line BYTES] --out FILE
//
// Writes a shorter sheet that styles the messages in the same way, and prints how that compares.
import io
import scan
import ./failures
import ./inputs { is_apart, was_read, were_read }
import ./notices
import ./options { Options }
import ./promises
import ./report
import ./requirements { Requirements }
import ./shrink { Message, Outcome }

pub fn run(options: Options) {
  // The only thing that's ever written is a text that has passed the check.
  claim before io.save(_, bytes, _) {
    any Requirements.check(_, checked, _) returned _ { checked.bytes == bytes }
  }

  // It's what `shorten` made of the sheet, the messages and the options.
  claim before io.save(_, bytes, _) {
    any shorten(original, messages, widths, max_line) returned outcome {
      outcome.text.bytes == bytes
        and was_read(options.files[0], original)
        and were_read(options.files[1..], messages)
        and widths == options.widths
        and max_line == options.max_line
    }
  }

  // That's what `shrink` made of them, apart from any added line feeds, and it keeps all the
  // promises.
  claim before io.save(_, _, _) {
    every shorten(original, messages, widths, max_line) returned outcome {
      is_made_from(outcome.text, original, messages, widths, max_line)
        and promises.are_kept(original, outcome.text, messages, widths)
    }
  }

  // The old module agrees about the sheet's untouchable rules.
  claim before io.save(_, bytes, _) {
    any shorten(original, _, _, _) returned outcome {
      outcome.text.bytes == bytes
        and was_read(options.files[0], original)
        and promises.lists_same_untouchables(original, outcome.text)
    }
  }

  // A sheet with a line over --max-line isn't written until that has been said.
  claim before io.save(_, bytes, _) { notices.fits_or_was_named(bytes, options.max_line) }

  // Nor is one with a template tag in its old or its new text, which this notice claims to name.
  claim before io.save(_, bytes, _) {
    any notices.name_any_template_tag(_, original, text) returned _ {
      was_read(options.files[0], original) and text.bytes == bytes
    }
  }

  // The sheet goes to --out, which isn't one of the inputs.
  claim before io.save(path, _, _) {
    path == options.out.path() and every file in options.files { is_apart(file, path) }
  }

  claim io.make_folders never called

  sheet = options.files[0]
  original = inputs.read_text(sheet, apart_from: options.out)
  messages = inputs.read_messages(options.files[1..], apart_from: options.out)
  outcome = shorten(original, messages, options.widths, options.max_line) catch e {
    fail match e {
      scan.ParseError(mistake) => failures.mistake_in(sheet.text(), mistake)
      else => failures.no_sheet(() => fail e)
    }
  }

  notices.name_any_template_tag(sheet.text(), original, outcome.text)
  notices.name_any_long_line(options.out.text(), outcome, options.max_line)

  {
    io.save(options.out.path(), outcome.text)
    io.write_stdout(report.of_sheet(original, outcome, messages.size, options.widths))
  } catch e {
    fail failures.lost_output(e)
  }
}

spec fn is_made_from(
  text: Str,
  original: Str,
  messages: [Message],
  widths: [Int],
  max_line: Int?,
) -> Bool {
  any shrink.shrink(given, given_messages, asked) returned plain {
    given == original
      and given_messages == messages
      and asked == widths
      and promises.is_broken_from(plain.text, text, original, messages, widths, max_line)
  }
}

fn shorten(original: Str, messages: [Message], widths: [Int], max_line: Int?) -> Outcome {
  claim if succeeds {
    is_made_from(result.text, original, messages, widths, max_line)
      and promises.are_kept(original, result.text, messages, widths)
      and promises.lists_same_untouchables(original, result.text)
  }

  claim if succeeds {
    promises.are_kept_by_every_shrink() and promises.are_kept_by_every_break()
  }

  plain = shrink.shrink(original, messages, widths)
  shrink.break_lines(original, plain, messages, widths, max_line, plain.old_size - plain.text.size)
}
