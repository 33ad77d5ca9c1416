import ./reader

fn is_accepted(before: Str, after: Str) -> Bool {
  result = keep_their_sides(reader.read(before), reader.read(after))
  expect keep_their_sides(reader.read(after), reader.read(before)) == result
  result
}

test "nothing may pass an at-rule, even a rule that picks nothing or is written twice" {
  at_rule = each(`@import "a";`, `@font-face{}`, `@media print{}`, `@media (min-width:9px){@a;}`)
  rule = each(`.unused{top:0}`, `@media (max-width:8px){a{top:0}}`)
  expect not is_accepted(rule + at_rule, at_rule + rule)
  expect not is_accepted(rule + at_rule + rule, each(rule + at_rule, at_rule + rule))
  expect not is_accepted(rule + at_rule, at_rule)
}

test "rules may be regrouped on each side of one" {
  expect is_accepted(`a{top:0}b{top:0}@a;a{top:0}a{top:0;left:0}`, `b,a{top:0}@a;a{left:0;top:0}`)
}

// Says whether `a{margin:0}` may pass this rule, on screens up to 600px wide.
fn may_pass(rule: Str) -> Bool {
  moved = `@media (max-width:600px){a{margin:0}}`
  is_accepted(moved + rule, rule + moved)
}

test may_pass {
  `b:hover{margin:1px}`                           => false
  `b,[c]{margin:1px}`                             => false
  `b:hover{margin:1px;margin:0}`                  => false
  `b:hover{margin-top:0}`                         => false
  `@media (min-width:600px){b:hover{margin:1px}}` => false
  `@media (min-width:601px){b:hover{margin:1px}}` => true
  `b:hover{margin:0}`                             => true
  `b:hover{color:red}`                            => true
  `b:hover{}`                                     => true
  `/* keep */b{margin:1px}`                       => true
}
