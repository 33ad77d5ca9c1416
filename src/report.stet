// The lines that compare the sizes and the styles.
import ./embedded { Shortened }
import ./shrink { Message, Outcome }

data Totals { original: Int, old_module: Int, new: Int, untouchable: Int, elements: Int }

pub fn of_sheet(original: Str, outcome: Outcome, message_count: Int, widths: [Int]) -> Text {
  totals = Totals {
    original: original.size,
    old_module: outcome.old_size,
    new: outcome.text.size,
    untouchable: outcome.untouchable_count,
    elements: outcome.element_count,
  }

  totals.lines("New sheet", message_count, widths)
}

pub fn of_copies(messages: [Message], copies: [Shortened], widths: [Int]) -> Text {
  var text = ""
  for at, message in messages {
    shorter = copies[at]
    sizes = "{message.html.size.with_commas()} -> {bytes(shorter.html.size)}"
    blocks = "{shorter.done.size.with_commas()} done, {shorter.left.size.with_commas()} left"
    text.add("{message.name}: {sizes} (blocks: {blocks})\n")
  }

  totals = Totals {
    original: messages.sum(message => message.html.size),
    old_module: copies.sum(shorter => shorter.old_size),
    new: copies.sum(shorter => shorter.html.size),
    untouchable: copies.sum(shorter => shorter.done.sum(block => block.outcome.untouchable_count)),
    elements: copies.sum(shorter => shorter.element_count),
  }

  text + totals.lines("New total", messages.size, widths)
}

fn bytes(count: Int) -> Text { count.with_noun("byte", "bytes") }

fn Totals.lines(self, new_label: Str, message_count: Int, widths: [Int]) -> Text {
  elements = @elements.with_noun("element", "elements")
  messages = message_count.with_noun("message", "messages")
  """
    Original:    {bytes(@original)}
    Old module:  {bytes(@old_module)}
    {new_label}:   {bytes(@new)}
    Untouchable: {@untouchable.with_noun("rule", "rules")} kept
    Styles:      the same for {elements} in {messages}, at {widths.map(width => "{width}px").join(", ")}

    """
}
