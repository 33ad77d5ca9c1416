// Shortens a message's own <style> blocks. A client may drop any of them, so each is shortened by
// itself, as if it were the message's only sheet.
import scan
import ./old_module { Mode, Node, OldModule, Span, Unsupported }
import ./shrink { Message, Outcome, Uncheckable, View }

// A block whose text gives way to the outcome's.
pub data Done { span: Span, outcome: Outcome }

// A block that stays as it is. If its tag asked for that, there's no reason to give.
pub data Left { line: Int, reason: Text? }

pub data Shortened {
  html: Text,
  old_size: Int,  // The message's bytes, with the old module's output in each block that's done.
  element_count: Int,
  done: List<Done>,
  left: List<Left>,
}

pub fn shorten(message: Message, widths: [Int]) -> Shortened {
  var done = List<Done>(), left = List<Left>()
  for block in blocks_in(message) {
    done.push(shorten_block(block, message, widths) catch Left(why) {
      left.push(why)
      continue
    })
  }

  Shortened {
    html: with_new_texts(message.html, done),
    old_size: message.html.size + done.sum(block => block.outcome.old_size - block.span.size()),
    element_count: shrink.count_elements(message),
    done,
    left,
  }
}

fn nodes_in(view: View) -> List<Node> {
  OldModule.nodes(view.html, view.mode) catch Unsupported(element) {
    fail Uncheckable { message: view.name, element }
  }
}

// The two modes may disagree about where SVG or MathML ends. Then a block counts as part of that.
fn blocks_in(message: Message) -> List<Node> {
  blocks = nodes_in(message.view(:standards)).filter(node => node.tag == "style")
  in_quirks = Set.of(nodes_in(message.view(:quirks)).filter_map(node => node.sheet))
  blocks.map(block => {
    is_html = block.sheet is some(span) and in_quirks.has(span)
    Node { ..block, sheet: if is_html { block.sheet } else { none } }
  })
}

fn leave(block: Node, reason: Str) -> Left { Left { line: block.line, reason } }

// Fails with Left if the block's tag, its place or its text rules out a change.
fn text_to_shorten(block: Node, html: Str) -> Span {
  if block.attributes.has("data-keep") { fail Left { line: block.line, reason: none } }
  if block.attributes.get("type") is some(kind) and kind.lower_ascii() is not "" | "text/css" {
    fail leave(block, "its type isn't text/css")
  }

  span = block.sheet else fail leave(block, "it's part of SVG or MathML")
  if block.is_unended { fail leave(block, "it has no end tag") }
  for opening in ["\{\{", "\{%", "<!"] {
    if span.text_in(html).contains(opening) { fail leave(block, "its text has {opening}") }
  }

  span
}

fn shorten_block(block: Node, message: Message, widths: [Int]) -> Done {
  span = text_to_shorten(block, message.html)
  text = span.text_in(message.html)
  outcome = shrink.shrink(text, [message], widths) catch scan.ParseError(mistake) {
    line = message.html[..span.start].count("\n") + mistake.line
    fail Left { line, reason: mistake.message }
  }

  // A sheet's reader skips a byte-order mark, so its writer may drop one or add one. In a block, a
  // client takes it for part of the first selector.
  if text.starts_with("\u{feff}") and not outcome.text.starts_with("\u{feff}") {
    fail leave(block, "dropping its byte-order mark could bring a rule to life")
  }

  if outcome.text.size > text.size { fail leave(block, "it would get longer") }
  Done { span, outcome }
}

fn with_new_texts(html: Str, done: [Done]) -> Text {
  var text = "", copied: Size = 0
  for block in done {
    text.add(html[copied..block.span.start])
    text.add(block.outcome.text)
    copied = block.span.end
  }

  text + html[copied..]
}
