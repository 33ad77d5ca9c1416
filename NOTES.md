# Notes

## Open questions
- **Should `@namespace` be refused like `@import`?** The owner asked only about `@import`, but a dead
  `@namespace` comes alive in the same way, and can then switch off every rule. So we refuse it too.
  The alternative is to keep it, and risk that.
- **What if the only rule that's kept before an `@import` is one that a client can't read?** In
  `.a{}.1a{top:0}@import url(x.css);`, a browser skips `.1a`, so dropping `.a{}` still brings the import
  to life. We keep such a sheet, as the owner asked for any other `@import`. The alternative is to
  refuse it, along with some that are harmless.

## Rules that must always hold
1. Every element in my messages ends up with exactly the same settings at every width that I list,
   in standards mode and in quirks mode, whether or not a rule outside the style language applies to it.
2. The rules that I mark untouchable keep their text and their order.
3. The new sheet never has more bytes than the old module's.
4. If any of those can't be confirmed, no sheet is written, and I'm told why.
5. My own sheet and messages are never overwritten.

## Other rules
- Nothing is dropped for being unused or overridden, since it may be a fallback or a hook for one
  mail client. Only repeats, empty rules, comments and spare spaces go.
- A comment in a value counts as a space. One in the middle of a selector's name, as in `.a/**/b`,
  makes the rule untouchable.
- A selector that picks nothing in any reading of the messages is assumed to pick anything, which
  costs some bytes.
- An untouchable rule keeps its mark, so the output can be shortened again. Other rules may move
  past it, but nothing moves past an untouchable at-rule, and no setting moves past a rule with a
  selector outside the language that could override it.
- A sheet is refused, with exit code 2 and the place, if an `@import` or a `@namespace` has rules or
  blocks with braces before it, and all of those are empty ones that would be dropped. That would
  bring it to life. Any other is kept, including one inside a block.
- Old hacks are refused, with their place: `*zoom: 1`, a `;` between rules, and `<!-- -->` around
  the sheet.
- A mark on a whole `@media` block in the language, or with no rule after it, is refused.
- A message is read by the HTML standard, for Outlook too: left-out tags are supplied, stray end tags
  are mostly ignored, and an unclosed `<b>` or `<font>` carries on.
- Whatever its doctype, every reading is compared in both modes. In quirks mode, classes and ids ignore
  the case of ASCII letters, and a `<table>` doesn't end an open `<p>`.
- A message with `<!--[if …]>` or `<![if …]>` conditions is also compared as each client that obeys
  them reads it: Outlook from `mso 9` to `mso 16`, and clients built on `IE 5` to `IE 9`. Features
  other than `mso`, `IE` and `vml`, and conditions that can't be read, are tried all true and all false.
- Only the first element that can't be checked is named. For a `<select>`, the line is its start tag's.
- The report counts the elements of the first reading in standards mode, apart from an `<html>`,
  `<head>` or `<body>` that the message leaves out. Those are compared all the same.
- A message's own `<style>` blocks and `style` attributes are ignored, and messages aren't rewritten.
- If only the report can't be printed, the exit code is 3, but the sheet has been saved.
- Input has to be UTF-8. Tags and properties ignore case, apart from `--custom` ones.
- "The old module's bytes" are those of its compact output, so removing spaces earns no credit.
