// A style sheet is a list of rules. This module has their types, and writes them out compactly.

pub data Setting { name: Text, value: Text }

// The screen widths, in pixels, at which a rule applies. Outside any @media block, that's all of
// them, and the condition is empty.
pub data Media { condition: Text = "", min_width: Int = 0, max_width: Int = Int.max_value() }

pub data Rule {
  media: Media = Media {},
  selectors: List<Text> = [],  // An at-rule, such as @font-face, has none.
  settings: List<Setting> = [],
  untouchable_text: Text? = none,  // If there is one, the rule is written exactly like this.
  is_outside: Bool = false,  // It's an at-rule, or has a selector, that isn't in the language.
}

// Returns the bytes that go around a run of rules with this condition.
pub fn Media.wrapper_size(self) -> Int {
  if @condition.is_empty() { 0 } else { "@media \{}".size + @condition.size }
}

pub fn Media.overlaps(self, other: Media) -> Bool {
  max(@min_width, other.min_width) <= min(@max_width, other.max_width)
}

pub fn Setting.written(self) -> Text { "{@name}:{@value}" }

fn Rule.written(self) -> Text {
  if @untouchable_text is some(text) { return text }
  "{@selectors.join(",")}\{{@settings.map(setting => setting.written()).join(";")}}"
}

// Neighbors with the same condition share one @media block.
pub fn write(rules: [Rule]) -> Text {
  var text = ""
  for run in rules.chunks_by(rule => rule.media.condition) {
    condition = run[0].media.condition
    body = run.map(rule => rule.written()).join("")
    text.add(if condition.is_empty() { body } else { "@media {condition}\{{body}}" })
  }

  // A reader skips the first byte-order mark, so one that's part of a rule needs another before it.
  if text.starts_with("\u{feff}") { "\u{feff}{text}" } else { text }
}
