# Notes

## Open questions
- **Where is the old module?** SPEC.md speaks of one, but none was supplied. legacy/email_styles.py
  stands in for it, written from SPEC.md's description. "Never more bytes" is measured against that.
- **What exactly is the style language, and how is a rule marked untouchable?** SPEC.md says only
  that later rules win. We chose a subset of CSS, and the comment `/* keep */`.

## Rules that must always hold
1. Every element in my messages ends up with exactly the same settings at every width that I list.
2. The rules that I mark untouchable keep their text and their order.
3. The new sheet never has more bytes than the old module's.
4. If any of those can't be confirmed, no sheet is written, and I'm told why.
5. My own sheet and messages are never overwritten.
