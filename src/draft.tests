import ./reader

// One element is both an `a` and a `b`, and another is an `i`.
fn draft_of(text: Str) -> Draft {
  targets = [Target { picked_by: Set.of(["a", "b"]) }, Target { picked_by: Set.of(["i"]) }]
  Draft.new(reader.read(text), targets)
}

fn reach_of(text: Str, at: Size) -> (Size, Size) {
  draft = draft_of(text)
  gaps = draft.reach(draft.rules[at], Gaps { first: at, last: at + 1 })
  (gaps.first, gaps.last)
}

test "a repeat within a rule is dropped, and a fallback is kept" {
  expect sheet.write(draft_of(`a,a{top:0;top:1;top:0}`).sheet_rules()) == `a{top:1;top:0}`
}

test "a rule passes others until one could override it on the same element" {
  expect reach_of(`b{top:1}i{top:1}b{top:0}a{top:0}b{color:red}a{top:2}i{top:0}`, 3) == (1, 5)
}

test "rules for widths that never meet can pass each other" {
  narrow = `@media (max-width:600px){a{top:0}}`
  expect reach_of(narrow + `@media (min-width:601px){a{top:1}}`, 0) == (0, 2)
  expect reach_of(narrow + `@media (min-width:600px){a{top:1}}`, 0) == (0, 1)
}

test "nothing passes an at-rule" {
  expect reach_of(`@import "a";a{top:0}@media print{i{color:red}}`, 1) == (1, 2)
}

test "a change saves just what the written sheet loses" {
  var draft = draft_of(`a{top:0}@media all{b{top:0}}i{top:0;left:0}@media all{a{left:0}}`)
  before = sheet.write(draft.sheet_rules()).size
  change = Change {
    gap: each(0..=4),
    added: [draft.rules[each(0, 1)]],
    replaced: [(1, none), (2, each(none, some(draft.rules[0])))],
  }

  saving = draft.saving(change)
  draft.apply(change)
  expect sheet.write(draft.sheet_rules()).size == before - saving
}

test "a rule is cheapest beside others with its condition" {
  draft = draft_of(`a{top:0}@media all{a{top:1}b{top:1}}`)
  wrapper = `@media all{}`.size
  expect [0, 1, 2, 3].map(gap => draft.wrapping_cost(1, gap)) == [wrapper, 0, 0, 0]
  expect [0, 1, 2, 3].map(gap => draft.wrapping_cost(0, gap)) == [0, 0, wrapper, 0]
}
