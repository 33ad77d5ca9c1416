// Outlook obeys conditional comments. It shows the elements inside <!--[if mso]>, which other
// clients take for a comment, and skips those that are marked [if !mso], which other clients show.

// Returns the message as Outlook reads it, with the same line numbers, or none if it has no
// conditions.
pub fn reading(html: Str) -> Text? {
  opened = html.replace("<!--[if", "<![if")
  if not opened.contains("<![if") { return none }

  pieces = opened.split_text("<![").list()
  var text: Text = pieces[0], skipped_depth = 0
  for piece in pieces[1..] {
    if piece.starts_with("if") and (skipped_depth > 0 or rules_out_outlook(piece.cut(']').0)) {
      skipped_depth += 1
    } else if piece.starts_with("endif") and skipped_depth > 0 {
      skipped_depth -= 1
    }

    text.add(if skipped_depth > 0 { "\n".repeat(piece.count("\n")) } else { "<![{piece}" })
  }

  text
}

fn rules_out_outlook(condition: Str) -> Bool {
  tight = condition.lower_ascii().replace(" ", "").replace("(", "")
  tight.contains("!mso") or tight.contains("!vml")
}
