import ./cascade { Target }
import ./reader
import ./sheet

// Returns each sheet that one group's plan leads to. One element is both an `a` and a `b`.
fn outcomes(text: Str) -> List<Text> {
  targets = [Target { picked_by: Set.of(["a", "b"]) }, Target { picked_by: Set.of(["i"]) }]
  before = Draft.new(reader.read(text), targets)
  find(before).filter_map(group => {
    var after = copy before
    after.apply(try group.plan(before))
    sheet.write(after.sheet_rules())
  })
}

test "shared settings are written once" {
  expect outcomes(`a{color:red;top:0}i{left:0;color:red}`) == [`a,i{color:red}a{top:0}i{left:0}`]
}

test "shared selectors are written once, with their settings in order" {
  expect outcomes(`a{top:0}i{left:0}a{top:1}`) == [`a{top:0;top:1}i{left:0}`]
}

test "the combined rule stands where all of its parts can" {
  expect outcomes(`b{top:1}i{top:0}a{top:0}`) == [`b{top:1}i,a{top:0}`]
  expect outcomes(`i{top:0}b{top:1}a{top:0}`) == [`b{top:1}i,a{top:0}`]
  expect outcomes(`a{top:0}b{top:1}i{top:0}`) == [`a,i{top:0}b{top:1}`]
}

test "a setting leaves its rule on the side that keeps a shorthand in order" {
  expect outcomes(`a{margin:0;margin-top:9px}i{margin-top:9px}`)
    == [`a{margin:0}a,i{margin-top:9px}`]
  expect outcomes(`a{margin:0;margin-top:9px}i{margin:0}`) == [`a,i{margin:0}a{margin-top:9px}`]
  expect outcomes(`a{top:1;top:2;top:3}i{top:2}`).is_empty()
}

test "rules with conflicting settings in different orders aren't identical" {
  expect outcomes(`a{top:0;top:1}i{top:1;top:0}`)
    .all(text => not text.contains(`a,i{top:0;top:1}`) and not text.contains(`a,i{top:1;top:0}`))
}

test "nothing is taken from an untouchable rule, or from another @media block" {
  expect outcomes(`/*keep*/a{top:0}b{top:0}@media all{i{top:0}}`).is_empty()
}
