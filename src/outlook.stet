// Outlook obeys conditional comments. It shows the elements inside <!--[if mso]>, which other
// clients take for a comment, and skips those that are marked [if !mso], which other clients show.
import ./conditions
import ./old_module { Verdict }

// Returns each way that such a client answers the message's conditions. Only the HTML reader can
// tell a real one from a mention of one, so there's a verdict on both.
pub fn verdicts(html: Str) -> List<List<Verdict>> {
  found = Set.of(html.split_text("<!").list()[1..].filter_map(condition_in))
  if found.is_empty() { return [] }

  var distinct = Set<List<Verdict>>()
  for client in conditions.all_clients() {
    distinct.add(found.map(condition => Verdict { condition, is_met: client.meets(condition) }))
  }

  distinct.keys()
}

// `piece` is what follows a "<!", as far as the next. This has to cut out just the text that
// OPENING in legacy/email_conditions.py does, since the reader looks up each verdict by that text.
fn condition_in(piece: Str) -> Text? {
  heading = piece.trim_prefix("--").cut(']').0
  if heading.first_bytes(3).equals_no_case_ascii("[if") { copy heading[3..] } else { none }
}
