const roomy = 999  // No text here is this long.

fn requirements(original: Str) -> Requirements {
  Requirements {
    original: reader.read(original),
    selectors: ["a", "b", "i", "u"],
    targets: [Target { picked_by: Set.of(["a", "b"]) }],
    widths: [320, 800],
  }
}

test "a sheet may be as long as the old module's, and no longer" {
  requirements(`a{top:0}b{top:0}`).check(`a,b{top:0}`, max_size: 10)
  expect requirements(`a{top:0}b{top:0}`).check(`a,b{top:0}`, max_size: 9) fails :too_long
}

test "a sheet that doesn't read back is refused" {
  expect requirements(`a{top:0}`).check(`a{top:0`, roomy) fails :unreadable
}

test "untouchable rules can't be edited, swapped, dropped or moved into a block" {
  text = each(
    `/*keep*/i{top:0}/*keep*/u{top:0}`,
    `/*keep*/u{top:0}/*keep*/i{ top:0 }`,
    `/*keep*/i{ top:0 }`,
    `/*keep*/i{ top:0 }@media all{/*keep*/u{top:0}}`,
  )
  expect requirements(`/*keep*/i{ top:0 }/*keep*/u{top:0}`)
    .check(text, roomy) fails :untouchable_changed
}

test "a setting can't be changed, lost or added at any listed width" {
  text =
    each(`b{top:1}a{top:0}`, "", `b{top:1;left:0}`, `b{top:1}@media (min-width:800px){a{top:0}}`)
  expect requirements(`a{top:0}b{top:1}`).check(text, roomy) fails :style_changed
}

// No target is known to be a `p`, so comparing their settings wouldn't show this.
test "a selector that the messages weren't searched for is refused" {
  text = each(`a,p{top:0}`, `a{top:0}p{top:1}`)
  expect requirements(`a{top:0}`).check(text, roomy) fails :selector_added
}
