// What a new sheet has to meet before it may be written. The check reads the finished text, so it
// doesn't depend on the search or the writer being right.
import ./cascade { Target }
import ./outside
import ./passing
import ./reader
import ./sheet { Rule }

pub data Requirements {
  original: List<Rule>,
  selectors: List<Text>,  // The targets can only tell whether these pick them.
  targets: List<Target>,
  widths: List<Int>,
}

pub table Fault       | message: Str {
  too_long            | "it's longer than the old module's"
  unreadable          | "it can't be read back"
  untouchable_changed | "it changes an untouchable rule"
  selector_added      | "it has a selector that the original doesn't"
  style_changed       | "it changes an element's settings"
  outside_rule_passed | "it moves a setting past a rule that's outside the style language"
}

pub fn read_back(text: Str) -> List<Rule>? {
  reader.read(text) catch _ { return none }
}

pub spec fn untouchables(rules: [Rule]) -> [Rule] {
  rules.filter(rule => rule.untouchable_text is not none)
}

pub spec fn has_selectors_among(rules: [Rule], known: [Text]) -> Bool {
  every rule in rules {
    every selector in rule.selectors { known.has(selector) }
  }
}

// `max_size` is the old module's bytes, or for a block with line feeds, all that its copy allows.
pub fn Requirements.check(self, text: Str, max_size: Size) {
  claim succeeds
    == (text.size <= max_size
      and read_back(text) is some(new)
      and untouchables(new) == untouchables(@original)
      and has_selectors_among(new, @selectors)
      and cascade.same_settings(@original, new, @targets, @widths)
      and passing.nothing_passes(@original, new))
  claim if succeeds {
    read_back(text) is some(new)
      and every target in @targets { outside.same_settings(@original, new, target, @widths) }
  }

  if text.size > max_size { fail Fault.too_long }
  rules = read_back(text) else fail Fault.unreadable
  if rules.filter(is_untouchable) != @original.filter(is_untouchable) {
    fail Fault.untouchable_changed
  }

  known = Set.of(@selectors)
  if not rules.all(rule => rule.selectors.all(selector => known.has(selector))) {
    fail Fault.selector_added
  }

  if not cascade.look_alike(@original, rules, @targets, @widths) { fail Fault.style_changed }
  if not passing.keep_their_sides(@original, rules) { fail Fault.outside_rule_passed }
  proof outside.any_may_apply(@original, rules, @targets, @widths)
}

fn is_untouchable(rule: Rule) -> Bool { rule.untouchable_text is not none }
