# Notes
README.md explains the terms, such as a reading and a done block.

## Rules that must always hold
1. Every element in my messages ends up with exactly the same settings at every width that I list,
   in every reading, whether or not a rule outside the style language applies to it, and whichever
   `<style>` blocks a client drops.
2. The rules that I mark untouchable keep their text and their order. So does an untouchable at-rule,
   and `--max-line` only adds a line feed after its last `}`, even if that leaves a long line.
3. The new sheet never has more bytes than the old module's. A copy of a message is never longer than
   the message, or than the old module's version of it. That counts the line feeds from `--max-line`,
   which are added from the start until no byte is spare.
4. A copy differs from its message only inside the blocks that are done.
5. If any of those can't be confirmed, nothing is written, and I'm told why.
6. My own sheet and messages are never overwritten.
7. Taking out the line feeds that `--max-line` added gives just what's written without it.
8. With `--max-line`, no sheet or done block has a line over BYTES unless I'm told.
9. No done block has `{#`, `{%` or `{{`, before or after. If a sheet has one, before or after, I'm told.

## Other rules
### Sheets
- Only repeats, empty rules, comments and spare spaces are dropped. A setting that's unused or overridden
  stays, since it may be a fallback or a hook for one mail client.
- Tags and properties ignore case, apart from `--custom` ones.
- A comment in a value counts as a space. One in the middle of a selector's name, as in `.a/**/b`,
  makes the rule untouchable.
- An untouchable rule keeps its mark, so the output can be shortened again. Other rules may move past it.
- These are mistakes, which are refused with their place:
  - the old hacks `*zoom: 1`, a `;` between rules, and `<!-- -->` around the sheet;
  - a mark on a whole `@media` block in the language, or with no rule after it;
  - an `@import` or a `@namespace` that has rules or blocks with braces before it, if all of those are
    empty ones that would be dropped. Any other is kept, including one inside a block.

### Messages
- Every client, Outlook included, reads a message by the HTML standard: left-out tags are supplied, stray
  end tags are mostly ignored, and an unclosed `<b>` or `<font>` carries on.
- Both modes are compared whatever the doctype. In quirks mode, classes and ids ignore the case of ASCII
  letters, and a `<table>` doesn't end an open `<p>`.
- `style` attributes are ignored. So are a message's own `<style>` blocks, except with `--embedded`.
- A `{{` or `{%` counts in the `class` or `id` that an element ends up with: after character references
  are undone, and not in a repeated attribute or in a tag that HTML ignores.
- Only the first element that can't be checked is named. For a `<select>`, the line is its start tag's.

### Conditions
- The clients that obey `<!--[if …]>` and `<![if …]>` are Outlook from `mso 9` to `mso 16`, and those built
  on `IE 5` to `IE 9`. Features other than `mso`, `IE` and `vml`, and conditions that can't be read, are
  tried all true and all false.
- An opening without its `]>`, such as `<!--[if !mso]-->`, only counts if it names `mso`, `IE` or `vml`
  and has no words after its `]`. A condition with no ending runs to the end of the message.
- A condition is only mentioned if it's in a plain comment, in a tag, in SVG's CDATA, or in an element
  that holds only text, such as `<textarea>`, `<style>`, `<script>` or `<title>`. A mention starts no
  condition. Nor does it end a skipped part, unless the part has no other ending, or the mention is the
  `<![endif]-->` where other clients end the part's comment. So if one `[if !mso]><!-->` part opens a
  `<textarea>` or a `<style>` and a later one closes it, all that's between is skipped.
- What a client skips counts for nothing in its reading. An error's line is still that of the file.

### `--max-line`
- Only a line feed ends a line, including one that an untouchable rule or a value already has. A
  carriage return before it counts as a byte of the line, and so does a byte-order mark.
- No line feed goes after an at-rule that ends with `;`.
- BYTES has to fit in 63 bits, as a width does.

### `--embedded`
- A message that can't be checked is refused even if none of its blocks would be done.
- A `<style>` in SVG's `<foreignObject>` is HTML, so it's done. One that's part of SVG or MathML in
  only one mode is left.
- A message isn't confirmed if its copy has other elements in some reading, or a `<style>` that has
  changed in another way. That can happen where Outlook's conditions leave a tag open around a block.
- A message inside FOLDER can't be read if it's reached by a symbolic link that leads out of FOLDER.

### Input and output
- Input has to be UTF-8.
- "The old module's bytes" are those of its compact output, so removing spaces earns no credit.
- The report counts the elements of the first reading in standards mode, apart from an `<html>`,
  `<head>` or `<body>` that the message leaves out. Those are compared all the same.
- Notices come once everything is confirmed, and before anything is saved. A sheet's template tag, or a
  message's blocks that are left, are named before its long lines.
- A notice gives one reason. For a template tag, that's the sheet's old text if it has one, and otherwise
  its new text. For a block that's left, it's the first that applies in README.md's list.
- Copies are saved in the order given, and the report comes last. So with exit code 3 the earlier copies
  may have been saved, and if only the report can't be printed, everything has been.
