// What a new sheet has to meet before it may be written. The check reads the finished text, so it
// doesn't depend on the search or the writer being right.
import ./cascade { Target }
import ./reader
import ./sheet { Rule }

pub data Requirements {
  original: List<Rule>,
  targets: List<Target>,
  widths: List<Int>,
  old_size: Size,  // The bytes in the old module's output.
}

pub table Fault       | message: Str {
  too_long            | "it's longer than the old module's"
  unreadable          | "it can't be read back"
  untouchable_changed | "it changes an untouchable rule"
  style_changed       | "it changes an element's settings"
}

fn read_back(text: Str) -> List<Rule>? {
  reader.read(text) catch _ { return none }
}

spec fn untouchables(rules: [Rule]) -> [Rule] {
  rules.filter(rule => rule.untouchable_text is not none)
}

pub fn Requirements.check(self, text: Str) {
  claim succeeds
    == (text.size <= @old_size
      and read_back(text) is some(new)
      and untouchables(new) == untouchables(@original)
      and cascade.same_settings(@original, new, @targets, @widths))

  if text.size > @old_size { fail Fault.too_long }
  rules = read_back(text) else fail Fault.unreadable
  if rules.filter(is_untouchable) != @original.filter(is_untouchable) {
    fail Fault.untouchable_changed
  }

  if not cascade.look_alike(@original, rules, @targets, @widths) { fail Fault.style_changed }
}

fn is_untouchable(rule: Rule) -> Bool { rule.untouchable_text is not none }
