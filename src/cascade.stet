// What a sheet means: of all the settings that reach an element, the last for each property wins.
// This leaves out the rules that are outside the language, which ./outside covers.
import ./sheet { Rule, Setting }

// All that a sheet can tell about an element is which selectors pick it.
pub data Target { picked_by: Set<Text> }

pub spec fn last_value(settings: [Setting], name: Text) -> Text? {
  claim match result {
    some(value) => settings.has(Setting { name, value })
    none => every setting in settings { setting.name != name }
  }

  last = settings.last() else return none
  if last.name == name { last.value } else { last_value(settings[..settings.size - 1], name) }
}

pub spec fn reaches(rule: Rule, target: Target, width: Int) -> Bool {
  not rule.is_outside
    and rule.media.min_width <= width <= rule.media.max_width
    and any selector in rule.selectors { target.picked_by.has(selector) }
}

// The value that an element ends up with for one property, if it has one.
pub spec fn final_value(rules: [Rule], target: Target, width: Int, name: Text) -> Text? {
  last = rules.last() else return none
  if reaches(last, target, width) and last_value(last.settings, name) is some(value) {
    return value
  }

  final_value(rules[..rules.size - 1], target, width, name)
}

pub fn resolve(rules: [Rule], target: Target, width: Int) -> Map<Text, Text> {
  claim every name: Text { result.get(name) == final_value(rules, target, width, name) }

  var style = Map<Text, Text>()
  for rule in rules {
    if rule.is_outside or width < rule.media.min_width or width > rule.media.max_width { continue }
    if rule.selectors.any(selector => target.picked_by.has(selector)) {
      apply(rule.settings, edit style)
    }
  }

  style
}

fn apply(settings: [Setting], edit style: Map<Text, Text>) {
  claim every name: Text {
    style.get(name) == (last_value(settings, name) else (old style).get(name))
  }

  for setting in settings { style[setting.name] = setting.value }
}

pub spec fn same_settings(a: [Rule], b: [Rule], targets: [Target], widths: [Int]) -> Bool {
  every target in targets {
    every width in widths {
      every name: Text {
        final_value(a, target, width, name) == final_value(b, target, width, name)
      }
    }
  }
}

pub fn look_alike(a: [Rule], b: [Rule], targets: [Target], widths: [Int]) -> Bool {
  claim result == same_settings(a, b, targets, widths)

  for target in targets {
    for width in widths {
      if resolve(a, target, width) != resolve(b, target, width) { return false }
    }
  }

  true
}
