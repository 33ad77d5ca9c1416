# Smaller Styles for Email
Regroups an email's style rules into fewer bytes, without changing any element's settings. The old
Python module merges only identical rules. This command finds the settings and selectors that groups
of rules share, and writes each once, in a place where no other rule is affected.

Build it with `stet release`, which needs Python 3.11 and a C compiler. Ship the whole of out/.

    $ out/main example/styles.css example/receipt.html --width 320 --width 800 --out out/smaller.css
    Original:    653 bytes
    Old module:  522 bytes
    New sheet:   402 bytes
    Untouchable: 1 rule kept
    Styles:      the same for 15 elements in 1 message, at 320px, 800px

**List every message that uses the sheet.** Two rules may trade places if no element in those
messages gets both, so run it again when a message changes.

**Some messages can't be checked,** and both forms of the command refuse them, with the element and
its line. That's any that has, in any reading, Outlook's included:
- a `<template>`, `<frameset>` or `<plaintext>` start tag;
- a `<select>` with no `</select>`, or with any tag before that but those of `option` and `optgroup`;
- an element whose `class` or `id` has `{{` or `{%`, since that hides which rules will apply.

Text that only looks like a tag or a condition, as in a plain comment, doesn't count. Other template tags
count as plain text, so the check doesn't see what they'd add to a message or take out of it.

**A sheet with `{{`, `{%` or `{#` may not suit a template engine.** A tag in a comment is dropped with
the comment, and `@media all { #top { … } }` gains a `{#`, which starts a comment in Jinja. If the old
or the new text has one of those, the sheet is written all the same, and standard error says so once:

    smaller-styles: s.css: its new text has {#, which a template engine would take for a tag

It exits with 1 for a message that can't be checked, or if the new sheet can't be confirmed, with 2 for
a mistake in the options or the input, and with 3 if the output can't be written.

A 160 KB sheet with 15,000 elements takes about 3 seconds, and a 430 KB one about 12. If most rules
have a dozen settings that overlap in many ways, 160 KB takes about 10 seconds, and 330 KB a minute.
If a sheet has any rule outside the style language, the check needs about 500 bytes for each pairing
of a selector with a setting. The result is short, but not always the shortest possible.

## Shortening a message's own styles
With `--embedded` there's no sheet. It writes a copy of each message into a folder, under the message's
file name, with shorter `<style>` blocks. The folder is made if it's missing, earlier copies are
replaced, and other files there are left alone.

    $ out/main --embedded example/welcome.html --width 320 --width 800 --out out/mail
    example/welcome.html: 472 -> 392 bytes (blocks: 1 done, 1 left)
    Original:    472 bytes
    Old module:  428 bytes
    New total:   392 bytes
    Untouchable: 0 rules kept
    Styles:      the same for 8 elements in 1 message, at 320px, 800px

A block is a `<style>` element as a client other than Outlook reads the message, so one inside
`<!--[if mso]>` isn't changed or counted. Its text becomes what the first form would write for it,
given that message alone. No rule moves between blocks, and every other byte stays. The sizes are
those of whole messages, and the untouchable rules are those in the blocks that are done.

A block is left as it is if its tag has `data-keep`. It's also left, and named on standard error with
its line and the reason, if:
- its `type` is neither empty nor `text/css`;
- it's part of SVG or MathML, or has no end tag;
- its text has `{{`, `{%`, `{#` or `<!`, even in a comment;
- the first form would refuse its text as a mistake;
- its text starts with a byte-order mark that would be dropped, or it would get longer;
- its new text would have `{{`, `{%` or `{#`, as `@media all{#top{top:0}}` does.

Nothing is written until every message is confirmed, and no copy is left half written. It exits with
2 if two messages have the same file name, or if a copy would go over a message or a symbolic link.

Each block is checked against the whole message, in each way that a client reads it. With 4,500 elements
and a few of Outlook's conditions, 50 blocks take about 3 seconds, or 9 if hardly any elements are alike.
The time grows in step with the number of readings. Conditions that tell every client apart give the
most, which is 49, and take about eight times as long.

## Keeping lines short enough to mail
A mail server may break a line of over 998 bytes anywhere, even inside a name. In either form,
`--max-line 998` adds line feeds to the sheet, or to each block that's done, and changes nothing else.
One only goes after the `}` that ends a rule or an `@media` block, and only where the line would
otherwise pass the limit before the next such place. In a block, only its own text counts, so allow
for what shares a line with its `<style>` tags. The report's new sizes include the line feeds.

If a line is still too long, the run goes on, and standard error names the sheet, or the message and
the block's line, once:

    smaller-styles: m.html:8: a line is longer than 998 bytes

That happens for two reasons:
- One rule is too long by itself. An untouchable at-rule, such as a block for dark mode, counts as one
  rule, since its text can't change.
- There's no room. The output is never longer than the old module's, nor a copy than its message, so
  line feeds stop once they've used up what was saved. A message's blocks share that, in order. The
  notice then ends with `and more line feeds would make the output too large`. So shorten your original,
  since an earlier run's output may have nothing left to save.

A text with line feeds is checked a second time, which makes a run up to half as long again.

## The style language
It's a subset of CSS in which later rules win, however specific their selectors are.
- Selectors have tags, `*`, `.classes` and `#ids`, joined by a space or `>`.
- `@media` takes `screen`, `only screen` or `all`, and `min-width` and `max-width` in `px`.
- `/* keep */` before a rule, or inside it, marks it untouchable.
- Any other selector or at-rule, such as `a:hover` or `@font-face`, is untouchable with no mark.
- Empty rules are dropped. Where only those make clients ignore an `@import` or a `@namespace`, as in
  `.a{}@import url(x.css);`, the sheet is refused.

## What's proved, and what's tested
The proofs are about the elements that the program finds in your messages, as they're written. Finding
them is only tested, and no check on a run would notice one that's missed. Nothing is proved about what
a template engine, such as Jinja, makes of a message or a sheet.

**Checked on every run.** The search for a shorter sheet isn't proved, so its answer is checked. It's
proved that the new sheet is only written if all of this holds:
- It has no more bytes than the old module's output for your sheet.
- Its untouchable rules have the same text and order as yours, both as we find them and as the old
  module does.
- Every element ends up with the same value for every property, where later rules win. That's at every
  width that you list, in standards mode and in quirks mode, and in each of Outlook's readings.
- That's still so if any rules outside the style language, such as `a:hover` or a block for dark mode,
  apply to the element.
- The old module also gives the same styles for both sheets, in each of those messages and widths.

With `--embedded`, it's proved that the folder isn't made, and no copy is written, until this holds for
every message:
- Its copy is the message with a new text in each block that's done, and no other change.
- Each new text meets the list above, as if its block were the message's only sheet. The exception is
  that line feeds from `--max-line` may make one block longer than the old module's output for it.
- The copy is no longer than the message, or than the message with the old module's output in those
  blocks.
- No block that's done has `{{`, `{%` or `{#`, in its old text or its new one.

**Also proved:**
- If a sheet's old or new text has `{{`, `{%` or `{#`, a notice goes to standard error before it's saved.
- `--max-line` only adds line feeds to the shortened text, each after a `}` and none at the end. That
  it adds enough of them, and only between rules, is only tested.
- If the sheet or a done block still has a line over the limit, a notice goes to standard error before
  it's saved. That each such block gets its own notice, with the right line, is only tested. The rest of
  a message isn't measured, and nor is a block that's left.
- Our own check refuses a new sheet for these reasons, and no others:
  - It's too long, can't be read back, or has a new selector.
  - It changes an untouchable rule, or an element's settings.
  - It moves a setting past an untouchable at-rule, or past a rule with a selector outside the language
    that could override it. Which properties override each other, as `margin` and `margin-top` do, is
    only tested.
- The only file written is `--out`, or with `--embedded` each message's copy in its place there, and
  only after the system has said that it's none of the inputs. A link that's changed during the run
  isn't covered. Naming a copy's place, and refusing two messages with one name, are only tested.
- The report is only printed, and the exit code is only 0, once the sheet or every copy is saved
  (`--help` aside). With exit code 1 or 2 nothing is written, and with 1, 2 or 3 an error is printed.

**Only tested.** The proofs take the sheet's reader, Outlook's reading and all of the Python at their
word. A "drawn" input is one that a test makes up at random.
- Reading a sheet, and finding its marks, the rules that are outside the language and an `@import`
  that would come to life. That's tested on examples, and on drawn sheets whose rules are known.
- Finding a message's elements and the selectors that pick them, in either mode, and refusing a
  message that can't be checked. That's tested on drawn messages whose trees are known, with tags left
  out, forgotten or stray, and on broken markup against Stet's own tokenizer. Overlapping tags, and
  content that's out of place in a table, have only fixed examples. It hasn't been compared with a
  real browser or mail client.
- That one element may stand for all those with the same tag, classes and id, whose ancestors are alike
  too. Both checks rely on that, and it's tested on the same drawn messages.
- Finding a message's blocks, which is tested on drawn messages. Choosing those to leave, such as one
  with `data-keep`, is tested on examples.
- Choosing where line feeds go, so that lines are short wherever they can be and none is added without
  need. That's tested on examples, and on drawn sheets against a plain model.
- That the search finds the same text with and without `--max-line`, which it's never given.
- That a copy has the same elements as its message in every reading. Every run compares them, but that
  comparison is only tested on examples.
- That a client may drop any blocks. It follows from each block keeping its settings by itself, and is
  tested on drawn messages, with every choice of their blocks.
- That no copy is left half written, on a simulated disk that fails, fills up or loses power.
- Finding each way that Outlook reads a message. That's tested on drawn conditions, with text that only
  mentions one and with broken markup in the skipped parts, and not in Outlook.
- The whole command, on drawn sheets and messages, against styles worked out from the drawn trees.
- That a selector in the language which picks nothing in the messages, such as a hook for one mail
  client, is treated as if it might pick anything. No check on a run would notice.
- That the search always finds a sheet that passes, and how much it saves.
- That the search is also safe at unlisted widths, and in a client that knows specificity,
  `!important`, shorthands and fallback values. That's tested against a model, and not real clients.
- Parsing the command line, and the words and figures in the report and the messages.

## Where things are
- src/promises.stet states the promises, and the claims at the top of src/main.stet tie them to the
  command line.
- src/shrink.stet runs the steps. src/requirements.stet, src/cascade.stet and src/passing.stet are
  the check, and src/outside.stet proves that it covers the rules outside the language.
- src/embedded.stet takes those steps for each of a message's blocks, and src/folder.stet finds a safe
  place for each copy. src/report.stet words the report.
- src/lines.stet places the line feeds for `--max-line`, and src/templates.stet finds template tags.
- src/search.stet picks among the changes that src/groups.stet and src/runs.stet plan.
  src/draft.stet says where a rule can stand.
- src/outlook.stet and src/conditions.stet find the ways that Outlook answers a message's conditions.
- legacy/email_styles.py is the old module, and legacy/email_html.py is its HTML reader, which obeys
  those answers. src/old_module.py calls it, in a sandbox.
- src/drawn_messages.tests and src/drawn_sheets.tests draw the tests' inputs.
- test/growth.py checks that no wrapper or extra condition makes a run much slower. slow/full_size.py
  does that at full size, and is run by hand.
