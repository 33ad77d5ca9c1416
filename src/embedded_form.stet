// smaller-styles --embedded MESSAGE... --width PIXELS... [--max-line BYTES] --out FOLDER
//
// Writes a copy of each message with shorter <style> blocks, and prints how that compares.
import cli
import io
import system
import ./embedded { Shortened }
import ./failures
import ./folder { Clash }
import ./inputs { was_read }
import ./notices
import ./options { Options }
import ./promises
import ./report
import ./shrink { Message }

pub fn run(options: Options) {
  // All that's written is a message's own confirmed copy, in its place in --out. That place isn't a
  // link, or any of the inputs. Each done block that has a line over the limit has been named.
  claim before io.save(path, bytes, _) {
    any file in options.files {
      path == folder.place_for(file, options.out)
        and folder.is_safe(path, options.files)
        and any embedded.shorten(_, _, _) returned shorter {
          is_copy_of(file, shorter, options)
            and shorter.html.bytes == bytes
            and notices.were_measured(shorter.done, options.max_line)
        }
    }
  }

  // That comes after the folder is made, which waits until every message is confirmed.
  claim before io.save(_, _, _) { io.make_folders returned _ }

  claim before io.make_folders(path, _) {
    path == options.out.path() and every file in options.files {
      any embedded.shorten(_, _, _) returned shorter { is_copy_of(file, shorter, options) }
    }
  }

  // The report says that the styles are the same, so it has to wait until every copy is saved.
  claim before io.write_stdout(_) { are_saved(options.files, options.out) }

  messages = inputs.read_messages(options.files)
  folder.check_places(options.files, options.out) catch e {
    fail match e {
      Clash(clash) => failures.bad_input(clash.reason)
      io.Error(error) => failures.lost_output(error)
    }
  }

  copies = shorten_each(messages, options.widths, options.max_line)
  notices.name_blocks(messages, copies, options.max_line)

  {
    io.make_folders(options.out.path())
    for at, file in options.files {
      invariant are_saved(options.files[..at], options.out)

      io.save(folder.place_for(file, options.out), copies[at].html)
    }

    io.write_stdout(system.raw_name_bytes(report.of_copies(messages, copies, options.widths)))
  } catch e {
    fail failures.lost_output(e)
  }
}

// `shorten` made it from this file, and claims that whatever it returns keeps a copy's promises.
spec fn is_copy_of(file: cli.File, shorter: Shortened, options: Options) -> Bool {
  any embedded.shorten(message, widths, max_line) returned made {
    made == shorter
      and was_read(file, message.html)
      and widths == options.widths
      and max_line == options.max_line
  }
}

spec fn are_saved(files: [cli.File], out: cli.File) -> Bool {
  every file in files {
    any io.save(path, _, _) returned _ { path == folder.place_for(file, out) }
  }
}

spec fn were_shortened(
  messages: [Message],
  copies: [Shortened],
  widths: [Int],
  max_line: Int?,
) -> Bool {
  copies.size == messages.size and every at, message in messages {
    any embedded.shorten(given, asked, limit) returned shorter {
      given == message and asked == widths and limit == max_line and shorter == copies[at]
    }
  }
}

fn shorten_each(messages: [Message], widths: [Int], max_line: Int?) -> List<Shortened> {
  claim if succeeds { were_shortened(messages, result, widths, max_line) }
  claim if succeeds {
    promises.are_kept_by_every_shrink() and promises.are_kept_by_every_break()
  }

  var copies = List<Shortened>()
  for message in messages {
    invariant promises.are_kept_by_every_shrink() and promises.are_kept_by_every_break()

    copies.push(shorten_message(message, widths, max_line))
  }

  copies
}

fn shorten_message(message: Message, widths: [Int], max_line: Int?) -> Shortened {
  embedded.shorten(message, widths, max_line) catch e {
    fail failures.no_copy(message.name, () => fail e)
  }
}
