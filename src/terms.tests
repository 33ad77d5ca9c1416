import ./reader

fn sample() -> Terms {
  rules = reader.read(`a,b,i,.unseen{margin:0;margin:1px;margin-top:0;color:red}`)
  Terms.new(rules, [Target { picked_by: Set.of(["a", "b"]) }, Target { picked_by: Set.of(["i"]) }])
}

test "selectors conflict if they share an element, or if one picks none" {
  terms = sample()
  for (selector, expected) in [
    ("a", "a b .unseen"),
    ("i", "i .unseen"),
    (".unseen", "a b i .unseen"),
  ] {
    others = terms.conflicts[terms.of_selector(selector)].list()
    expect others.map(term => terms.selector(term)).join(" ") == expected
  }
}

test "a setting conflicts with the others that may override it" {
  terms = sample()
  others = terms.conflicts[terms.of_setting(Setting { name: "margin", value: "0" })].list()
  expect others.map(term => terms.setting(term).written()) == ["margin:1px", "margin-top:0"]
}
