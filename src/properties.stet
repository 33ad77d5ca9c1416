// Which properties can override each other in a mail client. The style language treats `margin` and
// `margin-top` as unrelated, but swapping them would change how a real message looks.

// Errs toward yes, which can only cost bytes.
pub fn may_compete(a: Str, b: Str) -> Bool {
  a == b
    or a == "all"
    or b == "all"
    or (family(a) == family(b) and not (stands_alone(a) and stands_alone(b)))
}

// A property's family comes from its first word, after any vendor's prefix.
fn family(name: Str) -> Str {
  if name.starts_with("--") { return name }
  words = name.split('-').list()
  prefix_size = if name.starts_with("-") and words.size > 2 {
    2
  } else if name.starts_with("mso-") {
    1
  } else {
    0
  }

  match words[prefix_size] {
    "line" => "font"
    "top" | "right" | "bottom" | "left" => "inset"
    "gap" | "row" | "column" | "columns" => "grid"
    "align" | "justify" => "place"
    "word" => "overflow"
    "white" => "text"
    "page" => "break"
    "height" | "min" | "max" | "inline" | "block" => "width"
    else => words[prefix_size]
  }
}

// Common properties, of which no two set the same thing.
const independent: Set<Text> = Set.of(
  """
    background-color background-image background-position background-repeat background-size
    border-bottom border-collapse border-left border-radius border-right border-spacing border-top
    font-family font-size font-style font-weight line-height
    margin-bottom margin-left margin-right margin-top
    padding-bottom padding-left padding-right padding-top
    text-align text-decoration text-indent text-shadow text-transform white-space
    bottom left right top height max-height max-width min-height min-width width
    """.words()
    .map(word => copy word)
)

fn stands_alone(name: Str) -> Bool { independent.has(name) }
