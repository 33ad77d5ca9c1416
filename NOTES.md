# Notes

## Open questions
- **What if `--max-line`'s line feeds would make the output longer than the old module's?** That's so
  for any sheet that we shorten no more than it does, such as one that's been shortened already. Rule 3
  wins: we add line feeds from the start until no byte is spare, and say that a line is too long for
  lack of room. A message's blocks share the bytes that its copy has to spare. The alternative is to
  leave line feeds out of rule 3, and then those lines would be short.
- **May a line feed go between the rules inside an untouchable at-rule,** such as a block for dark mode?
  That would change its text, so rule 2 wins. One only goes after its last `}`, and a line that's too
  long is named. The alternative is to leave line feeds out of rule 2.
- **Does a mention of `<![endif]>` end a part that Outlook skips?** The owner only said that a mention
  starts no condition. We take it to end none either, unless the part has no other ending, or the mention
  is the `<![endif]-->` where other clients end the part's comment. So if one `[if !mso]><!-->` part opens
  a `<textarea>` or a `<style>` and a later one closes it, all that's between counts as skipped. There was
  no Outlook to try that in. The alternative is to compare both ways, which doubles its readings.

## Rules that must always hold
1. Every element in my messages ends up with exactly the same settings at every width that I list,
   in every reading, in standards mode and in quirks mode, whether or not a rule outside the style
   language applies to it, whichever `<style>` blocks a client drops, and whatever my comments say or
   the parts that a client skips hold.
2. The rules that I mark untouchable keep their text and their order.
3. The new sheet never has more bytes than the old module's. A copy of a message is never longer than
   the message, or than the old module's version of it.
4. A copy differs from its message only inside the blocks that are done.
5. If any of those can't be confirmed, nothing is written, and I'm told why.
6. My own sheet and messages are never overwritten.
7. Taking out the line feeds that `--max-line` added gives just what's written without it.
8. With `--max-line`, no sheet or done block has a line over BYTES unless I'm told.
9. No done block has `{#`, `{%` or `{{`, before or after. If a sheet has one, before or after, I'm told.

## Other rules
- Nothing is dropped for being unused or overridden, since it may be a fallback or a hook for one
  mail client. Only repeats, empty rules, comments and spare spaces go.
- A comment in a value counts as a space. One in the middle of a selector's name, as in `.a/**/b`,
  makes the rule untouchable.
- A selector that picks nothing in any reading of the messages is assumed to pick anything, which
  costs some bytes.
- An untouchable rule keeps its mark, so the output can be shortened again. Other rules may move
  past it, but nothing moves past an untouchable at-rule, and no setting moves past a rule with a
  selector outside the language that could override it.
- A sheet is refused, with exit code 2 and the place, if an `@import` or a `@namespace` has rules or
  blocks with braces before it, and all of those are empty ones that would be dropped. That would
  bring it to life. Any other is kept, including one inside a block.
- Old hacks are refused, with their place: `*zoom: 1`, a `;` between rules, and `<!-- -->` around
  the sheet.
- A mark on a whole `@media` block in the language, or with no rule after it, is refused.
- A message is read by the HTML standard, for Outlook too: left-out tags are supplied, stray end tags
  are mostly ignored, and an unclosed `<b>` or `<font>` carries on.
- Whatever its doctype, every reading is compared in both modes. In quirks mode, classes and ids ignore
  the case of ASCII letters, and a `<table>` doesn't end an open `<p>`.
- A message with `<!--[if …]>` or `<![if …]>` conditions is also compared as each client that obeys
  them reads it: Outlook from `mso 9` to `mso 16`, and clients built on `IE 5` to `IE 9`. Features
  other than `mso`, `IE` and `vml`, and conditions that can't be read, are tried all true and all false.
- Text that only mentions a condition starts none: in a plain comment, in a tag, in SVG's CDATA, or in
  an element that holds only text, such as `<textarea>`, `<style>`, `<script>` or `<title>`.
- An opening without its `]>`, such as `<!--[if !mso]-->`, only counts if it names `mso`, `IE` or `vml`
  and has no words after its `]`. A condition with no ending runs to the end of the message.
- What a client skips counts for nothing in its reading. An error's line is still that of the file.
- Only the first element that can't be checked is named. For a `<select>`, the line is its start tag's.
- The report counts the elements of the first reading in standards mode, apart from an `<html>`,
  `<head>` or `<body>` that the message leaves out. Those are compared all the same.
- A `{{` or `{%` counts in the `class` or `id` that an element ends up with: after character references
  are undone, and not in a repeated attribute or in a tag that HTML ignores.
- A sheet's notice about a template tag is about its old text if that has one, and otherwise its new
  text. It only comes once the sheet is confirmed, before any about a long line.
- `style` attributes are ignored. So are a message's own `<style>` blocks, except with `--embedded`.
- With `--max-line`:
  - Only a line feed ends a line, including one that an untouchable rule or a value already has. A
    carriage return before it counts as a byte of the line, and so does a byte-order mark.
  - No line feed goes after an at-rule that ends with `;`.
  - A long line is named before anything is saved. A message's are named after its blocks that are left.
  - BYTES has to fit in 63 bits, as a width does.
- With `--embedded`:
  - A message that can't be checked is refused even if none of its blocks would be done.
  - A block that's left for several reasons is named once, for the first in README.md's list. Blocks
    are only named once every message is confirmed.
  - A `<style>` in SVG's `<foreignObject>` is HTML, so it's done. One that's part of SVG or MathML in
    only one mode is left.
  - A message isn't confirmed if its copy has other elements in some reading, or a `<style>` that has
    changed in another way. That can happen where Outlook's conditions leave a tag open around a block.
  - A message inside FOLDER can't be read if it's reached by a symbolic link that leads out of FOLDER.
  - Copies are saved in the order given, so with exit code 3 the earlier ones may have been saved.
- If only the report can't be printed, the exit code is 3, but the sheet or the copies have been saved.
- Input has to be UTF-8. Tags and properties ignore case, apart from `--custom` ones.
- "The old module's bytes" are those of its compact output, so removing spaces earns no credit.
