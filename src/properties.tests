import ./old_module { OldModule }

fn sandwich(outer: Str, inner: Str) -> Text { "p\{{outer}:0}p\{{inner}:1}p\{{outer}:0}" }

test "shorthands and aliases compete with what they set" {
  (a, b) = each(
    ("color", "color"),
    ("margin-top", "margin-top"),
    ("margin", "margin-top"),
    ("margin-inline-start", "margin-left"),
    ("border-color", "border-top"),
    ("font", "line-height"),
    ("mso-line-height-rule", "line-height"),
    ("-webkit-border-radius", "border-radius"),
    ("word-wrap", "overflow-wrap"),
    ("inset", "top"),
    ("grid-gap", "row-gap"),
    ("columns", "column-width"),
    ("place-items", "align-items"),
    ("white-space", "text-wrap"),
    ("page-break-after", "break-after"),
    ("block-size", "height"),
    ("max-inline-size", "max-width"),
    ("all", "color"),
  )
  expect may_compete(a, b) and may_compete(b, a)

  // The old module's sheet is sometimes the one that's written, and no check on a run knows these.
  for text in [sandwich(a, b), sandwich(b, a)] { expect OldModule.merge(text) == text }
}

test "separate properties don't compete" {
  (a, b) = each(
    ("color", "background-color"),
    ("margin-top", "margin-left"),
    ("font-size", "line-height"),
    ("--brand", "--accent"),
  )
  expect not may_compete(a, b) and not may_compete(b, a)
}

test "a name that's only a prefix has a family too" {
  expect not may_compete(each("-", "-ms", "-ms-", "mso-"), "color")
}
