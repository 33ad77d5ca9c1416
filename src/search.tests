import random
import ./old_module { OldModule }
import ./passing
import ./reader
import ./sheet

fn regrouped(text: Str, elements: [Str]) -> Text {
  targets =
    elements.map(picks => Target { picked_by: Set.of(picks.words().map(word => copy word)) })
  sheet.write(regroup(reader.read(text), targets))
}

test "an empty sheet, and one with nothing to save, stay as they are" {
  text = each("", `.heading{top:0;left:1}.paragraph{top:0;left:2}`)
  expect regrouped(text, [".heading", ".paragraph"]) == text
}

test "one group follows another" {
  text = `a{color:#123456;margin:0 auto}b{color:#123456;padding:16px}i{padding:16px;margin:0 auto}`
  expect regrouped(text, ["a b i"]) == `b,i{padding:16px}a,i{margin:0 auto}a,b{color:#123456}`
}

test "the messages decide whether a rule is in the way" {
  text = `a{color:red}b{color:blue}i{color:red}`
  expect regrouped(text, ["a b", "b i"]) == text
  expect regrouped(text, ["a b", "i"]) == `a,i{color:red}b{color:blue}`
}

test "@media blocks are joined unless a rule between them is in the way" {
  text = `@media all{a{top:0}}b{top:1}@media all{i{top:2}}`
  expect regrouped(text, ["a b", "i"]) == `@media all{i{top:2}a{top:0}}b{top:1}`
  expect regrouped(text, ["a", "b i"]) == `b{top:1}@media all{a{top:0}i{top:2}}`
  expect regrouped(text, ["a b", "b i"]) == text
}

// The rest is a model of a real mail client, which knows specificity, !important, shorthands and
// values that it has to skip. It shares no code with the search.

table Selector | text: Str | specificity: Int {
  tag          | "p"       | 1
  a            | ".a"      | 10
  b            | ".b"      | 10
  c            | ".c"      | 10
  id           | "#d"      | 100
  hover        | ":hover"  | 10
}

table Property | text: Str     | sets: Str {
  color        | "color"       | "color"
  margin       | "margin"      | "top left"
  margin_top   | "margin-top"  | "top"
  margin_left  | "margin-left" | "left"
}

const values: List<Text> = [
  "1234567px", "7654321px", "1px !important", "2px !important", "unknown()",
]

const conditions: List<Text> = [
  "",
  "",
  "",
  "(max-width:600px)",
  "(min-width:600px)",
  "(min-width:601px)",
  unknown_condition,
]

// This is outside the style language, so we don't look inside its blocks. A client does.
const unknown_condition = "(min-width:0em)"

fn as_client_reads(text: Str) -> List<Rule> { reader.read(text.replace(unknown_condition, "all")) }

// A client that has `understands_all` false skips the value "unknown()".
fn shown(rules: [Rule], element: [Selector], width: Int, understands_all: Bool) -> Map<Text, Text> {
  var ranks = Map<Text, Int>(), style = Map<Text, Text>()
  for rule in rules {
    if not rule.media.min_width <= width <= rule.media.max_width { continue }
    matching = element.filter(selector => rule.selectors.has(selector.text))
    specificity = matching.map(selector => selector.specificity).max() else continue
    for setting in rule.settings {
      if setting.value == "unknown()" and not understands_all { continue }
      rank = specificity + if setting.value.ends_with("!important") { 1000 } else { 0 }
      property =
        Property.all.first_where(known => known.text == setting.name) else panic("unlisted")
      for part in property.sets.words() {
        if rank >= (ranks.get(part) else 0) {
          ranks[part] = rank
          style[part] = "{setting.name}:{setting.value}"
        }
      }
    }
  }

  style
}

fn random_rule(edit rng: random.Rng, variety: Int) -> Text {
  selectors = List.filled_by(
    1 + rng.below(2),
    _ => Selector.all[if rng.below(30) == 0 { 5 } else { rng.below(5) }].text,
  )
  settings = List.filled_by(
    1 + rng.below(3),
    _ => "{Property.all[rng.below(4)].text}: {values[rng.below(variety)]}",
  )
  mark = if rng.below(12) == 0 { "/* keep */" } else { "" }
  rule = "{mark}{selectors.join(", ")} \{ {settings.join("; ")} }"
  condition = conditions[rng.below(conditions.size)]
  if condition.is_empty() { rule } else { "@media {condition} \{ {rule} }" }
}

test "a real mail client shows every element as it did, at every width" (seed: u64) {
  var rng = random.new(seed)
  variety = 1 + rng.below(values.size)
  original = List.filled_by(2 + rng.below(16), _ => random_rule(edit rng, variety)).join("\n")
  rules = reader.read(original)
  elements = List.filled_by(5, _ => rng.sample(Selector.all[..5], 1 + rng.below(2)))
  targets = elements.map(element => Target {
    picked_by: Set.of(element.map(selector => copy selector.text)),
  })

  // The old module's sheet is sometimes the one that's written.
  for text in [sheet.write(regroup(rules, targets)), OldModule.merge(original)] {
    expect text.size <= sheet.write(rules).size
    expect reader.read(text).filter_map(rule => rule.untouchable_text)
      == rules.filter_map(rule => rule.untouchable_text)

    // The check mustn't refuse what the search or the old module does.
    expect passing.keep_their_sides(rules, reader.read(text))

    (before, after) = (as_client_reads(original), as_client_reads(text))
    for element in elements + elements.map(element => element + [Selector.hover]) {
      for width in [599, 600, 601] {
        for understands_all in [false, true] {
          expect shown(after, element, width, understands_all)
            == shown(before, element, width, understands_all)
        }
      }
    }
  }
}
