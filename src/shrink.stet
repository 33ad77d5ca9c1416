// Makes the shorter sheet, and has both the old module and our own check confirm it.
import ./cascade { Target }
import ./old_module { Element, OldModule }
import ./reader
import ./requirements { Fault, Requirements }
import ./search
import ./sheet { Rule }

pub data Message { name: Text, html: Text }

pub data Outcome { text: Text, old_size: Size, element_count: Int, untouchable_count: Int }

// An element that the old module styles differently under the new sheet.
pub data Difference { message: Text, element: Element, width: Int }

pub fn shrink(original: Str, messages: [Message], widths: [Int]) -> Outcome {
  claim if succeeds {
    any Requirements.check(_, checked) returned _ { checked == result.text }
  }

  rules = reader.read(original)
  views = messages + messages.filter_map(as_outlook_reads)
  targets = find_targets(rules, views)
  old_text = OldModule.merge(original)
  var text = sheet.write(search.regroup(rules, targets))
  if text.size > old_text.size { text = improve_on(old_text, targets) }

  for view in views { compare_styles(original, text, view, widths) }
  Requirements { original: rules, targets, widths, old_size: old_text.size }.check(text)

  element_count = messages.map(message => OldModule.elements(message.html, []).size).sum()
  untouchable_count = rules.count(rule => rule.untouchable_text is not none)
  Outcome { text, old_size: old_text.size, element_count, untouchable_count }
}

// The search is greedy, so it can be led away from merges that the old module finds. Then it starts
// again from the old module's sheet.
fn improve_on(old_text: Str, targets: [Target]) -> Text {
  old_rules = reader.read(old_text) catch _ { fail Fault.unreadable }
  text = sheet.write(search.regroup(old_rules, targets))
  if text.size < old_text.size { text } else { old_text }
}

// Outlook shows the elements inside a comment such as <!--[if mso]>, so a message that has one is
// read a second time, with its conditional comments opened.
fn as_outlook_reads(message: Message) -> Message? {
  if not message.html.contains("<!--[if") { return none }
  Message { ..message, html: message.html.replace("<!--[if", "<![if") }
}

// Returns one target for all the elements that the same selectors pick.
fn find_targets(rules: [Rule], messages: [Message]) -> List<Target> {
  selectors = Set.of(rules.flat_map(rule => rule.selectors)).keys()
  var distinct = Set<List<Text>>()
  for message in messages {
    for element in OldModule.elements(message.html, selectors) { distinct.add(element.selectors) }
  }

  distinct.map(picks => Target { picked_by: Set.of(picks) })
}

fn compare_styles(original: Str, shorter: Str, message: Message, widths: [Int]) {
  for width in widths {
    before = OldModule.resolve(original, message.html, width)
    after = OldModule.resolve(shorter, message.html, width)
    for at, style in before {
      if style != after[at] {
        element = OldModule.elements(message.html, [])[at]
        fail Difference { message: message.name, element, width }
      }
    }
  }
}
