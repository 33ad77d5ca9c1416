// Outlook obeys conditional comments. It shows the elements inside <!--[if mso]>, which other
// clients take for a comment, and skips those that are marked [if !mso], which other clients show.
import ./conditions { Client }

// Returns each way that such a client reads the message, if that isn't just as it's written.
pub fn readings(html: Str) -> List<Text> {
  var found = Set<Text>()
  for client in conditions.all_clients() { found.add(reading(html, client)) }
  found.keys().filter(text => text != html)
}

// The line numbers stay the same.
fn reading(html: Str, client: Client) -> Text {
  pieces = html.split_text("<!").list()
  var text: Text = pieces[0], skipped_depth = 0
  for piece in pieces[1..] {
    opened = piece.trim_prefix("--")
    heading = opened.cut(']').0.lower_ascii()
    condition = heading.strip_prefix("[if")
    if condition is some(words) and (skipped_depth > 0 or not client.meets(words)) {
      skipped_depth += 1
    } else if heading.starts_with("[endif") and skipped_depth > 0 {
      skipped_depth -= 1
    }

    text.add(
      if skipped_depth > 0 {
        "\n".repeat(piece.count("\n"))
      } else {
        "<!{if condition is none { piece } else { opened }}"
      }
    )
  }

  text
}
