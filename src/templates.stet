// A template engine, such as Jinja, reads a message before any mail client does. It takes `{{`,
// `{%` or `{#` for the start of a tag, even in a comment of CSS.

pub spec fn has_tag(text: [u8]) -> Bool {
  any at in 1..text.size { text[at - 1] == '{' and text[at] is '{' | '%' | '#' }
}
