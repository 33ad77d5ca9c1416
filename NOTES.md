# Notes

## Open questions
- **Where is the old module?** SPEC.md speaks of one, but none was supplied. legacy/email_styles.py
  stands in for it, written from SPEC.md's description. "Never more bytes" is measured against that.
- **What exactly is the style language, and how is a rule marked untouchable?** SPEC.md says only
  that later rules win. We chose a subset of CSS, and the comment `/* keep */`.

## Rules that must always hold
1. Every element in my messages ends up with exactly the same settings at every width that I list.
2. The rules that I mark untouchable keep their text and their order.
3. The new sheet never has more bytes than the old module's.
4. If any of those can't be confirmed, no sheet is written, and I'm told why.
5. My own sheet and messages are never overwritten.

## Other rules
- Nothing is dropped for being unused or overridden, since it may be a fallback or a hook for one
  mail client. Only repeats, empty rules, comments and spare spaces go.
- A selector that picks nothing in the messages is assumed to pick anything, which costs some bytes.
- An untouchable rule keeps its mark, so the output can be shortened again. Other rules may move
  past it, but nothing moves past an untouchable at-rule.
- A mark on a whole `@media` block in the language, or with no rule after it, is refused.
- A message with `<!--[if …]>` comments is compared twice, the second time with those opened, as
  Outlook reads it. The report counts only the elements of the first reading.
- A message's own `<style>` blocks and `style` attributes are ignored, and messages aren't rewritten.
- Input has to be UTF-8. Classes and ids are case-sensitive, and tags and properties aren't, apart
  from `--custom` ones.
- "The old module's bytes" are those of its compact output, so removing spaces earns no credit.
