// SPEC.md's three promises, and those for a copy of a message, stated for the claims. A proof can't
// see into Python, so they're in terms of what the old module was asked, and what it answered.
import ./cascade { Target }
import ./embedded { Done, Shortened }
import ./lines
import ./old_module { Kind, OldModule, Reading, Span }
import ./outside
import ./requirements { has_selectors_among, read_back, untouchables }
import ./sheet { Rule }
import ./shrink { Message, Outcome, readings_of }
import ./templates

pub spec fn are_kept(original: Str, text: Str, messages: [Message], widths: [Int]) -> Bool {
  keeps_styles(original, text, messages, widths) and is_no_longer_than_merged(original, text)
}

pub spec fn keeps_styles(original: Str, text: Str, messages: [Message], widths: [Int]) -> Bool {
  read_back(original) is some(before)
    and read_back(text) is some(after)
    and untouchables(after) == untouchables(before)
    and every reading in readings_of(messages) {
      keeps_settings(before, after, reading, widths)
        and every width in widths { resolves_alike(original, text, reading, width) }
    }
}

spec fn is_no_longer_than_merged(original: Str, text: Str) -> Bool {
  any OldModule.merge(given) returned merged { given == original and text.size <= merged.size }
}

// The message was searched for every selector in either sheet, and each kind of element ends up
// with the same settings under both, whether or not a rule outside the language applies to it.
spec fn keeps_settings(before: [Rule], after: [Rule], reading: Reading, widths: [Int]) -> Bool {
  any OldModule.kinds(given, selectors) returned kinds {
    given == reading
      and has_selectors_among(before, selectors)
      and has_selectors_among(after, selectors)
      and every kind in kinds { looks_the_same(before, after, kind, widths) }
  }
}

spec fn looks_the_same(before: [Rule], after: [Rule], kind: Kind, widths: [Int]) -> Bool {
  opaque
  any target: Target {
    identical(target, Target { picked_by: Set.of(kind.selectors) })
      and outside.same_settings(before, after, target, widths)
  }
}

// The old module resolved both sheets, and gave the same styles for them.
pub spec fn resolves_alike(original: Str, text: Str, reading: Reading, width: Int) -> Bool {
  any OldModule.resolve(first, first_reading, first_width) returned before {
    first == original
      and first_reading == reading
      and first_width == width
      and any OldModule.resolve(second, second_reading, second_width) returned after {
        second == text and second_reading == reading and second_width == width and after == before
      }
  }
}

// The old module finds the marks for itself, so this holds even if our reader misses one.
pub spec fn lists_same_untouchables(original: Str, text: Str) -> Bool {
  any OldModule.untouchables(first) returned before {
    first == original
      and any OldModule.untouchables(second) returned after { second == text and after == before }
  }
}

// With no limit, the text is the plain one. With one, it may have gained line feeds and nothing
// else, and then it still keeps a sheet's promises, apart from the one about size.
pub spec fn is_broken_from(
  plain: Str,
  text: Str,
  original: Str,
  messages: [Message],
  widths: [Int],
  max_line: Int?,
) -> Bool {
  text == plain
    or (max_line is not none
      and lines.only_adds_feeds(plain, text)
      and keeps_styles(original, text, messages, widths)
      and lists_same_untouchables(original, text))
}

// These two say `not any`, since a function's claim would take `every` to put the calls in order.
pub spec fn are_kept_by_every_shrink() -> Bool {
  not any shrink.shrink(original, messages, widths) returned outcome {
    not are_kept(original, outcome.text, messages, widths)
  }
}

pub spec fn are_kept_by_every_break() -> Bool {
  not any shrink.break_lines(original, plain, messages, widths, max_line, _) returned outcome {
    not is_broken_from(plain.text, outcome.text, original, messages, widths, max_line)
  }
}

pub spec fn has_same_figures(plain: Outcome, outcome: Outcome) -> Bool {
  outcome.old_size == plain.old_size
    and outcome.element_count == plain.element_count
    and outcome.untouchable_count == plain.untouchable_count
}

// The copy differs from its message only inside the blocks that are done, and is no longer than the
// message or the old module's version. Each of those blocks keeps a sheet's promises by itself.
pub spec fn are_kept_by_copy(
  message: Message,
  shorter: Shortened,
  widths: [Int],
  max_line: Int?,
) -> Bool {
  shorter.html.bytes == spliced(message.html.bytes, shorter.done)
    and shorter.html.size <= message.html.size
    and shorter.html.size <= shorter.old_size
    and shorter.old_size
      == message.html.size
        + shorter.done.sum(block => block.outcome.old_size - (block.span.end - block.span.start))
    and every block in shorter.done {
      any shrink.shrink(_, _, _) returned plain {
        is_shrunk(message, block.span, plain, widths)
          and is_broken(message, block, plain, widths, max_line)
      }
    }
}

// A template engine finds no tag in the block, either in the message or in its copy.
pub spec fn is_free_of_tags(message: Message, block: Done) -> Bool {
  block.span.end <= message.html.size
    and not templates.has_tag(message.html.bytes[block.span.start..block.span.end])
    and not templates.has_tag(block.outcome.text.bytes)
}

// The message with each block's new text in place of its old one.
pub spec fn spliced(html: [u8], done: [Done]) -> [u8] {
  last = done.last() else return html
  if last.span.end > html.size { return html }
  spliced(html[..last.span.start], done[..done.size - 1])
    + last.outcome.text.bytes
    + html[last.span.end..]
}

// Its new text is what the first form makes of its old one, for this message alone. `shrink` claims
// that whatever it returns keeps a sheet's promises.
pub spec fn is_shrunk(message: Message, span: Span, plain: Outcome, widths: [Int]) -> Bool {
  any shrink.shrink(original, messages, asked) returned outcome {
    outcome == plain and is_block(original, messages, message, span) and asked == widths
  }
}

// `break_lines` claims that whatever it returns has only gained line feeds, and is confirmed again.
pub spec fn is_broken(
  message: Message,
  block: Done,
  plain: Outcome,
  widths: [Int],
  max_line: Int?,
) -> Bool {
  any shrink.break_lines(original, given, messages, asked, limit, _) returned outcome {
    outcome == block.outcome
      and given == plain
      and is_block(original, messages, message, block.span)
      and asked == widths
      and limit == max_line
  }
}

spec fn is_block(original: Str, messages: [Message], message: Message, span: Span) -> Bool {
  messages.size == 1
    and messages[0] == message
    and span.end <= message.html.size
    and original.bytes == message.html.bytes[span.start..span.end]
}
