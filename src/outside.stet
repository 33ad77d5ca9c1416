// Rules outside the style language, such as `a:hover` or a block for dark mode. We can't tell which
// elements they apply to, so a new sheet has to be right whether they do or not.
import ./cascade { Target, last_value, reaches }
import ./sheet { Rule, Setting }

// They're numbered by their place in this list.
pub spec fn rules_among(rules: [Rule]) -> [Rule] { rules.filter(rule => rule.is_outside) }

// Says whether such a rule might give some element this setting. An at-rule might give it any.
spec fn might_give(rule: Rule, width: Int, setting: Setting) -> Bool {
  rule.selectors.is_empty()
    or (rule.media.min_width <= width <= rule.media.max_width and rule.settings.has(setting))
}

spec fn is_possible(rules: [Rule], given: Map<Int, Text>, width: Int, name: Text) -> Bool {
  every number, rule in rules_among(rules) {
    if given.get(number) is some(value) { might_give(rule, width, Setting { name, value }) }
  }
}

// The value that an element ends up with for one property. `given` has the value from each outside
// rule that does apply to it.
spec fn value_with(
  rules: [Rule],
  given: Map<Int, Text>,
  target: Target,
  width: Int,
  name: Text,
) -> Text? {
  last = rules.last() else return none
  earlier = rules[..rules.size - 1]
  if last.is_outside {
    if given.get(rules_among(earlier).size) is some(value) { return value }
  } else if reaches(last, target, width) and last_value(last.settings, name) is some(value) {
    return value
  }

  value_with(earlier, given, target, width, name)
}

// Each target has the same settings under both sheets, whichever of the outside rules apply to it.
pub spec fn same_settings(a: [Rule], b: [Rule], targets: [Target], widths: [Int]) -> Bool {
  every target in targets {
    every width in widths {
      every name: Text {
        every given: Map<Int, Text> {
          if is_possible(a, given, width, name) {
            value_with(a, given, target, width, name) == value_with(b, given, target, width, name)
          }
        }
      }
    }
  }
}
