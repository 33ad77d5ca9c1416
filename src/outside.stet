// Rules outside the style language, such as `a:hover` or a block for dark mode. We can't tell which
// elements they apply to, so a new sheet has to be right whether they do or not.
import ./cascade { Target, final_value, last_value, reaches }
import ./passing { Entry, follows, nothing_passes }
import ./sheet { Rule, Setting }

// They're numbered by their place in this list.
pub spec fn rules_among(rules: [Rule]) -> [Rule] { rules.filter(rule => rule.is_outside) }

// Says whether such a rule might give some element this setting. An at-rule might give it any.
spec fn might_give(rule: Rule, width: Int, setting: Setting) -> Bool {
  rule.selectors.is_empty()
    or (rule.media.min_width <= width <= rule.media.max_width and rule.settings.has(setting))
}

spec fn is_possible(rules: [Rule], given: Map<Int, Text>, width: Int, name: Text) -> Bool {
  every number, rule in rules_among(rules) {
    if given.get(number) is some(value) { might_give(rule, width, Setting { name, value }) }
  }
}

// The value that an element ends up with for one property. `given` has the value from each outside
// rule that does apply to it.
spec fn value_with(
  rules: [Rule],
  given: Map<Int, Text>,
  target: Target,
  width: Int,
  name: Text,
) -> Text? {
  last = rules.last() else return none
  earlier = rules[..rules.size - 1]
  if last.is_outside {
    if given.get(rules_among(earlier).size) is some(value) { return value }
  } else if reaches(last, target, width) and last_value(last.settings, name) is some(value) {
    return value
  }

  value_with(earlier, given, target, width, name)
}

// An element has the same settings under both sheets, whichever of the outside rules apply to it.
pub spec fn same_settings(a: [Rule], b: [Rule], target: Target, widths: [Int]) -> Bool {
  opaque
  every width in widths {
    every name: Text {
      every given: Map<Int, Text> {
        if is_possible(a, given, width, name) {
          value_with(a, given, target, width, name) == value_with(b, given, target, width, name)
        }
      }
    }
  }
}

// If the rules in the language agree, and none has passed an outside rule that's in its way, then
// it doesn't matter which outside rules apply.
pub proof fn any_may_apply(a: [Rule], b: [Rule], targets: [Target], widths: [Int]) {
  require cascade.same_settings(a, b, targets, widths), nothing_passes(a, b)
  claim every target in targets { same_settings(a, b, target, widths) }

  prove every target in targets {
    every width in widths {
      every name: Text {
        every given: Map<Int, Text> {
          if is_possible(a, given, width, name) {
            value_with(a, given, target, width, name) == value_with(b, given, target, width, name)
          }
        }
      }
    }
  } by {
    one_value_is_kept(a, b, given, target, width, name)
  }
}

proof fn one_value_is_kept(
  a: [Rule],
  b: [Rule],
  given: Map<Int, Text>,
  target: Target,
  width: Int,
  name: Text,
) {
  require nothing_passes(a, b), is_possible(a, given, width, name)
  require final_value(a, target, width, name) == final_value(b, target, width, name)
  claim value_with(a, given, target, width, name) == value_with(b, given, target, width, name)

  later_one_wins(a, given, target, width, name)
  later_one_wins(b, given, target, width, name)
  number = last_given(given, rules_among(a).size) else return
  if winner(a, target, width, name) is some(entry) {
    winner_is_last(b, entry, number, target, width, name)
  }

  if winner(b, target, width, name) is some(entry) {
    winner_is_last(a, entry, number, target, width, name)
  }
}

// The number of the last of these outside rules that applies.
spec fn last_given(given: Map<Int, Text>, count: Int) -> Int? {
  claim if result is some(number) { 0 <= number < count and given.has(number) }

  if count <= 0 { return none }
  if given.has(count - 1) { count - 1 } else { last_given(given, count - 1) }
}

spec fn sets(entry: Entry, target: Target, width: Int, name: Text) -> Bool {
  entry.media.min_width <= width <= entry.media.max_width
    and target.picked_by.has(entry.selector)
    and entry.setting.name == name
}

// The entry that gives an element its value if no outside rule applies.
spec fn winner(rules: [Rule], target: Target, width: Int, name: Text) -> Entry? {
  claim match result {
    some(entry) => sets(entry, target, width, name)
      and final_value(rules, target, width, name) == entry.setting.value
    none => final_value(rules, target, width, name) is none
  }

  last = rules.last() else return none
  if reaches(last, target, width)
      and last_value(last.settings, name) is some(value)
      and last.selectors.find_where(selector => target.picked_by.has(selector)) is some(at) {
    return Entry {
      media: last.media,
      selector: last.selectors[at],
      setting: Setting { name, value },
    }
  }

  winner(rules[..rules.size - 1], target, width, name)
}

spec fn winner_follows(rules: [Rule], number: Int, target: Target, width: Int, name: Text) -> Bool {
  winner(rules, target, width, name) is some(entry) and follows(rules, entry, number)
}

proof fn winner_is_last(
  rules: [Rule],
  entry: Entry,
  number: Int,
  target: Target,
  width: Int,
  name: Text,
) {
  require sets(entry, target, width, name)
  claim if follows(rules, entry, number) { winner_follows(rules, number, target, width, name) }

  if rules.size > 0 {
    winner_is_last(rules[..rules.size - 1], entry, number, target, width, name)
  }
}

// An element gets its value from the last outside rule that applies, unless the winner follows
// that.
proof fn later_one_wins(
  rules: [Rule],
  given: Map<Int, Text>,
  target: Target,
  width: Int,
  name: Text,
) {
  claim value_with(rules, given, target, width, name)
    == match last_given(given, rules_among(rules).size) {
      some(number) if not winner_follows(rules, number, target, width, name) => given.get(number)
      else => final_value(rules, target, width, name)
    }

  if rules.size > 0 {
    later_one_wins(rules[..rules.size - 1], given, target, width, name)
  }
}
