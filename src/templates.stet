// A template engine, such as Jinja, reads a message before any mail client does. It takes `{{`,
// `{%` or `{#` for the start of a tag, even in a comment of CSS.

pub spec fn has_tag(text: [u8]) -> Bool {
  any at in 1..text.size { text[at - 1] == '{' and text[at] is '{' | '%' | '#' }
}

// Returns one of those openings, if the text has any.
pub fn find_opening(text: Str) -> Text? {
  claim (result is not none) == has_tag(text.bytes)

  for opening in ["\{\{", "\{%", "\{#"] {
    for at in 1..text.size {
      if text[at - 1] == opening[0] and text[at] == opening[1] { return copy opening }
    }
  }

  none
}
