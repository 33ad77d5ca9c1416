// What's said on standard error about a run that goes on all the same.
import system
import ./embedded { Done, Left, Shortened }
import ./lines
import ./options { MaxLine }
import ./shrink { Message, Outcome }
import ./templates

fn notify(notice: Str) { Log.line("smaller-styles: {system.unquoted_line(notice)}") }

pub fn name_any_template_tag(file_name: Str, original: Str, text: Str) {
  claim (Log.line called) == (templates.has_tag(original.bytes) or templates.has_tag(text.bytes))
  claim Log.line.calls.size <= 1

  risk = "which a template engine would take for a tag"
  if templates.find_opening(original) is some(opening) {
    notify("{file_name}: its text has {opening}, {risk}")
  } else if templates.find_opening(text) is some(opening) {
    notify("{file_name}: its new text has {opening}, {risk}")
  }
}

pub spec fn fits_or_was_named(text: [u8], max_line: Int?) -> Bool {
  if max_line is some(limit) {
    lines.lines_fit(text, limit) or any name_long_line(_, outcome, named) returned _ {
      outcome.text.bytes == text and named == limit
    }
  }
}

pub fn name_any_long_line(place: Str, outcome: Outcome, max_line: MaxLine?) {
  claim fits_or_was_named(outcome.text.bytes, max_line)

  if max_line is some(limit) and lines.has_long_line(outcome.text, limit) {
    name_long_line(place, outcome, limit)
  }
}

fn name_long_line(place: Str, outcome: Outcome, limit: Int) {
  claim Log.line called

  unit = if limit == 1 { "byte" } else { "bytes" }
  reason = if outcome.lacks_room {
    ", and more line feeds would make the output too large"
  } else {
    ""
  }

  notify("{place}: a line is longer than {limit} {unit}{reason}")
}

pub spec fn were_measured(done: [Done], max_line: Int?) -> Bool {
  every block in done { fits_or_was_named(block.outcome.text.bytes, max_line) }
}

// Names each message's blocks that are left, and then those that have a long line.
pub fn name_blocks(messages: [Message], copies: [Shortened], max_line: MaxLine?) {
  claim every shorter in copies { were_measured(shorter.done, max_line) }

  for at, shorter in copies {
    name = messages[at].name
    name_left_blocks(name, shorter.left)
    for block in shorter.done {
      name_any_long_line("{name}:{block.line}", block.outcome, max_line)
    }
  }
}

fn name_left_blocks(file_name: Str, blocks: [Left]) {
  for block in blocks {
    reason = block.reason else continue
    notify("{file_name}:{block.line}: a block was left as it is: {reason}")
  }
}
