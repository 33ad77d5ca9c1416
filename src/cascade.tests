import ./reader

fn both() -> Target { Target { picked_by: Set.of([".a", ".b"]) } }

test "the last setting of each property wins" {
  rules =
    reader.read(`.b{top:0;left:1;left:2}.c,.a{top:3}.c{top:4}@media (max-width:9px){.a{top:5}}`)
  expect resolve(rules, both(), 10) == Map.of_pairs([("top", "3"), ("left", "2")])
  expect resolve(rules, both(), 9) == Map.of_pairs([("top", "5"), ("left", "2")])
}

test "a changed order shows only on an element that both rules reach" {
  (before, after) = (reader.read(`.a{top:0}.b{top:1}`), reader.read(`.b{top:1}.a{top:0}`))
  only_a = Target { picked_by: Set.of([".a"]) }
  expect look_alike(before, after, [only_a], [600])
  expect not look_alike(before, after, [only_a, both()], [600])
}
