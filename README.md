# Smaller Styles for Email
This command makes an email's style rules shorter, without changing how any element is styled. It's for
email developers who have to keep their messages small, and whose rules repeat the same colors and
spacing. It finds the settings and selectors that groups of rules share, and writes each once, in a
place where no other rule is affected. The result is short, but not always the shortest possible.

Two terms come up throughout.
- **The old module** is the Python code that this command replaces, which merges only identical rules.
  The command still calls it, for a size to beat and for a second opinion on the styles.
- **A reading** is one way that a mail client may turn a message into elements. A client may use
  standards mode or quirks mode. It may take a condition such as `<!--[if mso]>` for a plain comment, or
  obey it, as Outlook does. The command compares the styles in every reading.

## Shortening a sheet
Build the command with `stet release`, which needs Python 3.11 and a C compiler. That makes the folder
out/, all of which has to be shipped. Run the examples on this page from the top of the project.

Give the command a sheet, the messages that use it, the screen widths to compare at, and a file to write.

    $ out/main example/styles.css example/receipt.html --width 320 --width 800 --out smaller.css
    Original:    653 bytes
    Old module:  522 bytes
    New sheet:   402 bytes
    Untouchable: 1 rule kept
    Styles:      the same for 15 elements in 1 message, at 320px, 800px

The new sheet is never longer than the old module's, and it's only written once the styles are confirmed
to be the same. To keep a rule exactly as you wrote it, mark it *untouchable* by putting `/* keep */`
before it or inside it.

**List every message that uses the sheet.** Two rules may trade places if no element in those
messages gets both, so run the command again when a message changes.

## Shortening a message's own styles
In the command's second form, `--embedded`, there's no sheet. It writes a copy of each message into a
folder, under the message's file name, with shorter `<style>` blocks. The folder is made if it's missing,
earlier copies are replaced, and other files there are left alone.

    $ out/main --embedded example/welcome.html --width 320 --width 800 --out copies
    example/welcome.html: 472 -> 392 bytes (blocks: 1 done, 1 left)
    Original:    472 bytes
    Old module:  428 bytes
    New total:   392 bytes
    Untouchable: 0 rules kept
    Styles:      the same for 8 elements in 1 message, at 320px, 800px

A *block* is a `<style>` element as a client other than Outlook reads the message, so one inside
`<!--[if mso]>` isn't changed or counted. A block that's *done* gets the text that the first form would
write for it, given that message alone. No rule moves between blocks, and every other byte stays. The
report's sizes are those of whole messages, and its untouchable rules are those in the blocks that are done.

A block is *left* as it is if its tag has `data-keep`. It's also left, and named on standard error with
its line and the reason, if:
- its `type` is neither empty nor `text/css`;
- it's part of SVG or MathML, or has no end tag;
- its text has `{{`, `{%`, `{#` or `<!`, even in a comment;
- the first form would refuse its text as a mistake;
- its text starts with a byte-order mark that would be dropped, or it would get longer;
- its new text would have `{{`, `{%` or `{#`, as `@media all{#top{top:0}}` does.

Nothing is written until every message is confirmed, and no copy is left half written.

## Keeping lines short enough to mail
A mail server may break a line of over 998 bytes anywhere, even inside a name. In either form,
`--max-line` adds line feeds to the sheet, or to each block that's done, and changes nothing else.

    $ out/main example/styles.css example/receipt.html --width 320 --max-line 80 --out smaller.css
    Original:    653 bytes
    Old module:  522 bytes
    New sheet:   408 bytes
    Untouchable: 1 rule kept
    Styles:      the same for 15 elements in 1 message, at 320px

A line feed only goes after the `}` that ends a rule or an `@media` block, and only where the line would
otherwise pass the limit before the next such place. The report's new sizes include the line feeds.

If a line is still too long, the run goes on, and standard error names the sheet, or the message and
the block's line, once. That happens for two reasons.
- One rule is too long by itself. An untouchable at-rule, such as a block for dark mode, counts as one rule.
- There's no room, because the line feeds have used up the bytes that were saved. A message's blocks share
  those bytes, in order. The notice then ends with `and more line feeds would make the output too large`.
  An earlier run's output may have nothing left to save, so give the command your original.

## The style language
The command understands a subset of CSS, in which later rules win, however specific their selectors are.
- Selectors have tags, `*`, `.classes` and `#ids`, joined by a space or `>`.
- `@media` takes `screen`, `only screen` or `all`, and `min-width` and `max-width` in `px`.
- A rule with any other selector, such as `a:hover`, is *outside the language*, and so is any other
  at-rule, such as `@font-face`. Those are untouchable with no mark.
- A selector that picks nothing in any reading of the messages may be a hook for one mail client. So it's
  treated as if it might pick anything, which costs some bytes.
- Empty rules are dropped.

## Refusals and warnings
| Exit code | What it means |
|-|-|
| 0 | Everything was written, though there may be notices on standard error. |
| 1 | A message can't be checked, or the new text can't be confirmed. Nothing was written. |
| 2 | There's a mistake in the options or the input. Nothing was written. |
| 3 | The output can't be written. |

It's a mistake to name an input as the output, to give `--embedded` two messages with the same file name,
or to have a copy go over a message or a symbolic link. A sheet is also refused if only its empty rules
make clients ignore an `@import` or a `@namespace`, as in `.a{}@import url(x.css);`.

**Some messages can't be checked.** Both forms refuse a message, and name the element and its line, if
any of its readings has:
- a `<template>`, `<frameset>` or `<plaintext>` start tag;
- a `<select>` with no `</select>`, or with any tag before that but those of `option` and `optgroup`;
- an element whose `class` or `id` has `{{` or `{%`, since that hides which rules will apply.

Text that only looks like a tag or a condition, as in a plain comment, doesn't count. Other template tags
count as plain text, so the check doesn't see what they'd add to a message or take out of it.

**A sheet with `{{`, `{%` or `{#` may not suit a template engine.** A tag in a comment is dropped with
the comment, and `@media all { #top { … } }` gains a `{#`, which starts a comment in Jinja. If the old
or the new text has one of those, the sheet is written all the same, and standard error says so once.

## Limits
The command exits with 0 in each of these cases, and only warns of the rule that's too long.
- **Some templates go unnoticed.** The check doesn't see a class that a template adds from outside the
  quotes, as in `<p {% if x %}class="a"{% endif %}>`, or by `<%= %>`, so that element's styles may change.
  A rule inside `<% if %>` may be moved out of it.
- **A message has to be whole, plain HTML.** One that's only a table's row loses its cells, so they aren't
  checked. In a quoted-printable `.eml`, `--embedded` damages a rule that the encoding has broken in two.
- **`--max-line` can leave a line too long to mail.** It doesn't count the `<style>` tags, or anything
  else that shares a line with a block's text, so allow for those. Regrouping can also join many short
  rules into one that's too long, and can't be broken.
- **Only `/* keep */` is a mark.** `/* keep: why */`, `/*! keep */` and the like are dropped as plain
  comments. A mark after a rule marks the next one, even if that's on another line.
- **Some hacks can stop working.** `_height` may trade places with `height`, and
  `-webkit-column-break-inside` with `break-inside`. `html>/**/body` loses its comment.
- **An ignored `@import` or `@charset` can still come to life.** Dropping an empty rule can do that to an
  `@import` that follows an at-rule which a client doesn't know, such as `@-ms-viewport`. Dropping a
  comment can move a `@charset` to the start of the sheet, where it counts.

## What's proved, and what's only tested
A proof covers every input, while a test covers the inputs that it tries. The proofs here are about the
elements that the program finds in your messages, as they're written. Finding them is only tested, and no
check on a run would notice one that's missed. Nothing is proved about what a template engine, such as
Jinja, makes of a message or a sheet.

### Checked on every run
The search for a shorter sheet isn't proved, so its answer is checked. It's proved that the new sheet is
only written if all of this holds:
- It has no more bytes than the old module's output for your sheet.
- Its untouchable rules have the same text and order as yours, both as this program finds them and as the
  old module does.
- Every element ends up with the same value for every property, where later rules win. That's so at every
  width that you list, and in every reading that the program finds.
- That's still so if any rules outside the style language, such as `a:hover` or a block for dark mode,
  apply to the element.
- The old module also gives the same styles for both sheets, in each of those readings and widths.

With `--embedded`, it's proved that the folder isn't made, and no copy is written, until this holds for
every message:
- Its copy is the message with a new text in each block that's done, and no other change.
- Each new text meets the list above, as if its block were the message's only sheet. The exception is
  that line feeds from `--max-line` may make one block longer than the old module's output for it.
- The copy is no longer than the message, or than the message with the old module's output in those
  blocks.
- No block that's done has `{{`, `{%` or `{#`, in its old text or its new one.

### Also proved
- If a sheet's old or new text has `{{`, `{%` or `{#`, a notice goes to standard error before it's saved.
- `--max-line` only adds line feeds to the shortened text, each after a `}` and none at the end. That
  it adds enough of them, and only between rules, is only tested.
- If the sheet or a done block still has a line over the limit, a notice goes to standard error before
  it's saved. That each such block gets its own notice, with the right line, is only tested. The rest of
  a message isn't measured, and nor is a block that's left.
- The program's own check refuses a new sheet for these reasons, and no others:
  - It's too long, can't be read back, or has a new selector.
  - It changes an untouchable rule, or an element's settings.
  - It moves a setting past an untouchable at-rule, or past a rule with a selector outside the language
    that could override it. Which properties override each other, as `margin` and `margin-top` do, is
    only tested.
- The only file written is `--out`, or with `--embedded` each message's copy in its place there, and
  only after the system has said that it's none of the inputs. A link that's changed during the run
  isn't covered. Naming a copy's place, and refusing two messages with one name, are only tested.
- The report is only printed, and the exit code is only 0, once the sheet or every copy is saved
  (`--help` aside). With exit code 1 or 2 nothing is written, and with 1, 2 or 3 an error is printed.

### Only tested
The proofs take the sheet's reader, the list of Outlook's readings and all of the Python at their word.
Nothing has been compared with a real browser or mail client. A *drawn* input is one that a test makes up
at random.
- Reading a sheet is tested on examples, and on drawn sheets whose rules are known. That includes finding
  its marks, the rules that are outside the language and an `@import` that would come to life.
- Finding a message's elements and the selectors that pick them, in either mode, is tested on drawn
  messages whose trees are known, with tags left out, forgotten or stray. So is refusing a message that
  can't be checked. Broken markup is compared with Stet's own tokenizer. Overlapping tags, and content
  that's out of place in a table, have only fixed examples.
- Both checks let one element stand for all those with the same tag, classes and id, whose ancestors are
  alike too. That's tested on the same drawn messages.
- Finding each way that Outlook reads a message is tested on drawn conditions, with text that only
  mentions one and with broken markup in the skipped parts.
- Finding a message's blocks is tested on drawn messages. Choosing those to leave, such as one with
  `data-keep`, is tested on examples.
- Every run checks that a copy has the same elements as its message in every reading, but that comparison
  is only tested on examples.
- A client may drop any blocks, since each keeps its settings by itself. That's tested on drawn messages,
  with every choice of their blocks.
- Lines are short wherever they can be, and no line feed is added without need. That's tested on examples,
  and on drawn sheets against a plain model. Tests also show that the search finds the same text with and
  without `--max-line`.
- No copy is left half written. That's tested on a simulated disk that fails, fills up or loses power.
- Only tests show that a selector which picks nothing is treated as if it might pick anything. No check on
  a run would notice if it weren't.
- Only tests show that the search always finds a sheet that passes, and how much it saves.
- The search is also safe at unlisted widths, and in a client that knows specificity, `!important`,
  shorthands and fallback values. That's tested against a model of such a client.
- The whole command is tested on drawn sheets and messages, against styles worked out from the drawn trees.
- Parsing the command line is only tested, as are the words and figures in the report and the errors.

## How long it takes
A 160 KB sheet with 15,000 elements takes about 3 seconds, and a 430 KB one about 12. If most rules
have a dozen settings that overlap in many ways, 160 KB takes about 10 seconds, and 330 KB a minute.
If a sheet has any rule outside the style language, the check needs about 500 bytes of memory for each
pairing of a selector with a setting.

With `--embedded`, each block is checked against the whole message, in every reading. With 4,500 elements
and a few of Outlook's conditions, 50 blocks take about 3 seconds, or 9 if hardly any elements are alike.
The time grows in step with the number of readings. Conditions that tell every client apart give the
most, which is 49 in each mode, and take about eight times as long.

A text that gets line feeds is checked a second time, which makes a run up to half as long again.

## Where things are
NOTES.md has the rules that must always hold, and the finer ones that this page leaves out. To check a
change, run `stet prove --thorough` and then `stet test --thorough --scripts`.
- src/main.stet reads the command line that src/options.stet declares, and runs src/sheet_form.stet or
  src/embedded_form.stet. Each form begins with its claims, which tie the promises in src/promises.stet
  to what it writes.
- src/inputs.stet reads the files, and src/folder.stet finds a safe place for each copy. src/report.stet,
  src/notices.stet and src/failures.stet word what's printed.
- src/shrink.stet takes the steps that shorten one sheet, and src/embedded.stet takes them for each of a
  message's blocks. src/lines.stet places the line feeds, and src/templates.stet finds template tags.
- src/search.stet picks among the changes that src/groups.stet and src/runs.stet plan.
  src/draft.stet says where a rule can stand.
- src/requirements.stet, src/cascade.stet and src/passing.stet are the check, and src/outside.stet proves
  that it covers the rules outside the language.
- src/outlook.stet and src/conditions.stet find the ways that Outlook answers a message's conditions.
- legacy/email_styles.py is the old module. It reads a message with legacy/email_html.py, and obeys those
  answers with legacy/email_conditions.py. src/old_module.py calls it, in a sandbox.
- The whole command's tests are beside each form, and by topic in src/both_forms/. They share the helpers
  in src/main.fakes, and src/drawn_messages.tests and src/drawn_sheets.tests draw their inputs.
- The scripts in test/ try the built command, and those in Python run it through test/program.py.
  slow/full_size.py times it at full size, and is run by hand.
