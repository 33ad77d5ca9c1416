// Shortens a message's own <style> blocks. A client may drop any of them, so each is shortened by
// itself, as if it were the message's only sheet.
import scan
import ./old_module { Element, Mode, OldModule, Reading, Span, Unsupported }
import ./promises { is_shrunk, spliced }
import ./shrink { Message, Outcome, Uncheckable }
import ./templates

// A block whose text gives way to the outcome's. The line is its start tag's.
pub data Done { line: Int, span: Span, outcome: Outcome }

// A block that stays as it is. If its tag asked for that, there's no reason to give.
pub data Left { line: Int, reason: Text? }

pub data Shortened {
  html: Text,
  old_size: Int,  // The message's bytes, with the old module's output in each block that's done.
  element_count: Int,
  done: List<Done>,
  left: List<Left>,
}

// Some client would find other elements in the copy, or a sheet that hasn't been checked.
pub data ReadDifferently {}

pub fn shorten(message: Message, widths: [Int], max_line: Int? = none) -> Shortened {
  claim if succeeds { promises.are_kept_by_copy(message, result, widths, max_line) }
  claim if succeeds {
    every block in result.done { promises.is_free_of_tags(message, block) }
  }

  claim if succeeds {
    promises.are_kept_by_every_shrink() and promises.are_kept_by_every_break()
  }

  (plain, left) = shorten_blocks(message, widths)
  done = break_blocks(plain, message, widths, max_line, spare_bytes(message, plain))
  html = with_new_texts(message.html, done)
  compare_readings(message, Message { name: message.name, html }, done)
  Shortened {
    html,
    old_size: old_size_of(message, plain),
    element_count: shrink.count_elements(message),
    done,
    left,
  }
}

// Sorts the message's blocks into those that are done, as yet with no line feeds, and those that
// are left.
fn shorten_blocks(message: Message, widths: [Int]) -> (List<Done>, List<Left>) {
  claim if succeeds {
    every block in result.0 {
      is_no_longer(block) and is_shrunk(message, block.span, block.outcome, widths)
    }
  }

  claim if succeeds {
    every block in result.0 { promises.is_free_of_tags(message, block) }
  }

  claim if succeeds { promises.are_kept_by_every_shrink() }

  var plain = List<Done>(), left = List<Left>()
  for block in blocks_in(message) {
    plain.push(shorten_block(block, message, widths) catch Left(why) {
      left.push(why)
      continue
    })
  }

  (plain, left)
}

fn elements_in(reading: Reading) -> List<Element> {
  OldModule.elements(reading) catch Unsupported(element) {
    fail Uncheckable { file_name: reading.file_name, element }
  }
}

// The two modes may disagree about where SVG or MathML ends. Then a block counts as part of that.
fn blocks_in(message: Message) -> List<Element> {
  blocks = elements_in(message.reading(:standards)).filter(element => element.tag == "style")
  in_quirks = Set.of(elements_in(message.reading(:quirks)).filter_map(element => element.sheet))
  blocks.map(block => {
    is_html = block.sheet is some(span) and in_quirks.has(span)
    Element { ..block, sheet: if is_html { block.sheet } else { none } }
  })
}

fn leave(block: Element, reason: Str) -> Left { Left { line: block.line, reason } }

// Fails with Left if the block's tag, its place or its text rules out a change.
fn text_to_shorten(block: Element, html: Str) -> Span {
  if block.attributes.has("data-keep") { fail Left { line: block.line, reason: none } }
  if block.attributes.get("type") is some(given) and given.lower_ascii() is not "" | "text/css" {
    fail leave(block, "its type isn't text/css")
  }

  span = block.sheet else fail leave(block, "it's part of SVG or MathML")
  if block.is_unended { fail leave(block, "it has no end tag") }
  text = span.text_in(html)
  if templates.find_opening(text) is some(opening) { fail leave(block, "its text has {opening}") }
  if text.contains("<!") { fail leave(block, "its text has <!") }

  span
}

spec fn is_no_longer(block: Done) -> Bool {
  block.outcome.text.size <= min(block.outcome.old_size, block.span.end - block.span.start)
}

fn shorten_block(block: Element, message: Message, widths: [Int]) -> Done {
  claim if succeeds {
    is_no_longer(result) and is_shrunk(message, result.span, result.outcome, widths)
  }

  claim if succeeds { promises.is_free_of_tags(message, result) }
  claim promises.are_kept_by_every_shrink()

  span = text_to_shorten(block, message.html)
  text = span.text_in(message.html)
  outcome = shrink.shrink(text, [message], widths) catch scan.ParseError(mistake) {
    line = message.html[..span.start].count("\n") + mistake.line
    fail Left { line, reason: mistake.message }
  }

  // A sheet's reader skips a byte-order mark, so its writer may drop one or add one. In a block, a
  // client takes it for part of the first selector.
  if text.starts_with("\u{feff}") and not outcome.text.starts_with("\u{feff}") {
    fail leave(block, "dropping its byte-order mark could bring a rule to life")
  }

  if outcome.text.size > text.size { fail leave(block, "it would get longer") }

  // `@media all { #top { … } }` would gain one.
  if templates.find_opening(outcome.text) is some(opening) {
    fail leave(block, "its new text would have {opening}")
  }

  Done { line: block.line, span, outcome }
}

// The message's bytes, with the old module's output in each of these blocks.
fn old_size_of(message: Message, done: [Done]) -> Int {
  message.html.size + done.sum(block => block.outcome.old_size - block.span.size())
}

// How many line feeds the copy can take, and be no longer than the message or the old module's
// version.
fn spare_bytes(message: Message, plain: [Done]) -> Int {
  plain_size = message.html.size + plain.sum(block => block.outcome.text.size - block.span.size())
  min(message.html.size, old_size_of(message, plain)) - plain_size
}

spec fn growth(done: [Done]) -> Int {
  done.sum(block => block.outcome.text.size - (block.span.end - block.span.start))
}

spec fn old_growth(done: [Done]) -> Int {
  done.sum(block => block.outcome.old_size - (block.span.end - block.span.start))
}

spec fn are_broken_from(
  plain: [Done],
  done: [Done],
  message: Message,
  widths: [Int],
  max_line: Int?,
) -> Bool {
  every at, block in done {
    at < plain.size
      and block.span == plain[at].span
      and promises.is_broken(message, block, plain[at].outcome, widths, max_line)
  }
}

// It's the whole copy that mustn't get too long, so one block's line feeds may use what another
// saved.
fn break_blocks(
  plain: [Done],
  message: Message,
  widths: [Int],
  max_line: Int?,
  room: Size,
) -> List<Done> {
  claim if succeeds {
    result.size == plain.size and are_broken_from(plain, result, message, widths, max_line)
  }

  claim if succeeds {
    growth(result) <= growth(plain) + room and old_growth(result) == old_growth(plain)
  }

  claim if succeeds { promises.are_kept_by_every_break() }
  claim if succeeds {
    every at, block in result {
      if templates.has_tag(block.outcome.text.bytes) {
        templates.has_tag(plain[at].outcome.text.bytes)
      }
    }
  }

  var done = List<Done>(), spare = room
  for at, block in plain {
    invariant promises.are_kept_by_every_break()
    invariant done.size == at and are_broken_from(plain, done, message, widths, max_line)
    invariant growth(done) + spare == growth(plain[..at]) + room
    invariant old_growth(done) == old_growth(plain[..at])

    text = block.span.text_in(message.html)
    outcome = shrink.break_lines(text, block.outcome, [message], widths, max_line, spare)
    spare -= outcome.text.size - block.outcome.text.size
    done.push(Done { ..block, outcome })
  }

  done
}

fn with_new_texts(html: Str, done: [Done]) -> Text {
  claim result.bytes == spliced(html.bytes, done)
  claim result.size == html.size + growth(done)

  var text = "", copied: Size = 0
  for at, block in done {
    invariant copied == if at == 0 { 0 } else { done[at - 1].span.end }
    invariant if copied <= html.size { text.bytes == spliced(html.bytes[..copied], done[..at]) }

    text.add(html[copied..block.span.start])
    text.add(block.outcome.text)
    copied = block.span.end
  }

  text + html[copied..]
}

// Each block was checked against the original's elements, so the copy has to have the same ones.
// It may not where Outlook's conditions leave a tag open, and a block's text is taken for markup.
fn compare_readings(original: Message, shorter: Message, done: [Done]) {
  changes =
    Set.of(done.map(block => (copy block.span.text_in(original.html), copy block.outcome.text)))
  before = shrink.readings_of([original])
  after = shrink.readings_of([shorter])
  if after.size != before.size { fail ReadDifferently {} }
  for at, reading in before {
    if not reads_alike(reading, after[at], changes) { fail ReadDifferently {} }
  }
}

fn reads_alike(before: Reading, after: Reading, changes: Set<(Text, Text)>) -> Bool {
  old_elements = elements_in(before)
  new_elements = elements_in(after)
  if new_elements.size != old_elements.size { return false }
  for at, element in old_elements {
    other = new_elements[at]
    if other.tag != element.tag
        or other.attributes != element.attributes
        or other.parent != element.parent {
      return false
    }

    texts = (sheet_of(element, before), sheet_of(other, after))
    if texts.0 != texts.1 and not changes.has(texts) { return false }
  }

  true
}

fn sheet_of(element: Element, reading: Reading) -> Text {
  if element.sheet is some(span) { span.text_in(reading.html) } else { "" }
}
