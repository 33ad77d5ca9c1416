// Reads the files that the command line names.
import cli
import io
import ./failures
import ./shrink { Message }

pub spec fn was_read(file: cli.File, text: Str) -> Bool {
  any io.read_text(path, _) returned contents { path == file.path() and contents == text }
}

pub spec fn were_read(files: [cli.File], messages: [Message]) -> Bool {
  messages.size == files.size and every at, file in files { was_read(file, messages[at].html) }
}

pub spec fn is_apart(file: cli.File, out: Path) -> Bool {
  io.is_same_file(file.path(), out) returned false
}

// Given the file that the run will write, this refuses an input that's the same file.
pub fn read_text(file: cli.File, apart_from: cli.File?) -> Text {
  claim if succeeds { was_read(file, result) }
  claim if succeeds and apart_from is some(out) { is_apart(file, out.path()) }

  text = io.read_text(file.path()) catch e { fail failures.unreadable(e) }
  out = apart_from else return text
  is_output = io.is_same_file(file.path(), out.path()) catch e { fail failures.unreadable(e) }
  if is_output {
    fail failures.bad_input("--out would overwrite {file.text()}")
  }

  text
}

pub fn read_messages(files: [cli.File], apart_from: cli.File? = none) -> List<Message> {
  claim if succeeds { were_read(files, result) }
  claim if succeeds and apart_from is some(out) {
    every file in files { is_apart(file, out.path()) }
  }

  files.map(file => Message { name: file.text(), html: read_text(file, apart_from) })
}
