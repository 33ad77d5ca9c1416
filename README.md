# Smaller Styles for Email
Regroups an email's style rules into fewer bytes, without changing any element's settings. The old
Python module merges only identical rules. This command finds the settings and selectors that groups
of rules share, and writes each once, in a place where no other rule is affected.

Build it with `stet release`, which needs Python 3.11 and a C compiler. Ship the whole of out/.

    $ out/main example/styles.css example/receipt.html --width 320 --width 800 --out out/smaller.css
    Original:    653 bytes
    Old module:  522 bytes
    New sheet:   402 bytes
    Untouchable: 1 rule kept
    Styles:      the same for 15 elements in 1 message, at 320px, 800px

**List every message that uses the sheet.** Two rules may trade places if no element in those
messages gets both, so run it again when a message changes.

It exits with 1 if the new sheet can't be confirmed, with 2 for a mistake in the options or the
input, and with 3 if the output can't be written. A 160 KB sheet with 15,000 elements takes about 3
seconds, and a 430 KB one about 16. The result is short, but not always the shortest possible.

## The style language
It's a subset of CSS in which later rules win, however specific their selectors are.
- Selectors have tags, `*`, `.classes` and `#ids`, joined by a space or `>`.
- `@media` takes `screen`, `only screen` or `all`, and `min-width` and `max-width` in `px`.
- `/* keep */` before a rule, or inside it, marks it untouchable.
- Any other selector or at-rule, such as `a:hover` or `@font-face`, is untouchable with no mark.

## What's proved, and what's tested
**Checked on every run.** It's proved that the only file written is a text that has passed a check,
and that the check passes exactly when:
- the text has no more bytes than the size that it's given for the old module's sheet,
- its untouchable rules have the same text and order as the original's, and
- each element that it's given has the same last value for every property, at every listed width.

The old module also resolves both sheets, and they have to agree there too.

**Only tested:**
- What feeds that check: reading a sheet, finding a message's elements and the selectors that pick
  them, and all of the Python.
- That the search always finds a sheet that passes, and how much it saves.
- That the search is also safe at unlisted widths, and in a client that knows specificity,
  `!important`, shorthands and fallback values. That's tested against a model, and not real clients.
- That an input file is never overwritten.

## Where things are
- src/shrink.stet runs the steps, and src/requirements.stet and src/cascade.stet are the check.
- src/search.stet picks among the changes that src/groups.stet and src/runs.stet plan.
  src/draft.stet says where a rule can stand.
- legacy/email_styles.py is the old module. src/old_module.py calls it, in a sandbox.
