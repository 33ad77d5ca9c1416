# Reviews

## 2027-01-09, at 80c3414
**Tried,** all through the built program:
- 1,500 drawn sheets and messages in both forms, with `--max-line`, against a separate model of the
  ticket's rule. The line feeds and the notices all agreed, and each new sheet could be shortened again.
- Odd values of `--max-line`, escapes, `!important`, `@import`, empty and cut-off files, links, pipes, a
  full disk, and six runs into one folder at once. No input was overwritten, and nothing panicked.
- Text that resembles a condition or a template tag, with some copies rendered by Jinja.
- A dozen large shapes, such as a 5 MB image in a message, 2,000 nested tables and 200 blocks.

There was no browser or Outlook to compare with, so the right readings below were worked out by hand.

### Bugs, worst first
**1. A comment that mentions a condition hides Outlook's elements from the check, and one changes color.**
Run `s.css m.html -w 600 -o out.css`, where s.css is `.a{color:red}.b{color:blue}.c{color:red}` and
m.html is:

    <!-- To hide from Outlook, use <![if !mso]> --><p class="a">1</p><p class="b c">2</p><!--[if mso]><p class="a b">3</p><![endif]-->

- Right: the sheet stays as it is, as it does without the first comment. That's a plain comment, so
  Outlook shows paragraph 3, and it has to stay blue (NOTES.md, rule 1).
- Seen: `.b{color:blue}.a,.c{color:red}`, which makes it red, with exit code 0 and "Styles: the same".
- `--embedded` does the same. So does the first form with `<!--[if !mso]>` in a comment, in an `alt`, in a
  `<textarea>` or in a CSS comment.

**2. A line break in a part that Outlook skips changes the elements that are found for Outlook.** It
takes an unclosed `<b>` or the like, and no space around the skipped part. Run as above, with the sheet
`.a{color:red}div b{color:blue}.c{color:red}` and:

    <div><b class="c">1</b></div><p><b class="a">2</p><!--[if !mso]><!-->
    <img src="x">
    <!--<![endif]--><div>3</div>

- Right: the sheet stays as it is. For Outlook, the unclosed `<b class="a">` carries on inside the last
  `<div>`, so the 3 is blue. The program agrees if the skipped part is on one line, or is deleted.
- Seen: `div b{color:blue}.a,.c{color:red}`, which makes it red, with exit code 0 and "Styles: the same".
- With `--embedded`, a good message can be refused too. This one exits with 1, "some mail client would read
  its copy differently", though Outlook skips its block and other clients find the same elements:

      <p><b>x</p><!--[if !mso]><!--><style>
      .a { top: 0 }
      </style><!--<![endif]--><div class=a>y</div>

**3. With `--embedded`, a seventh condition turns seconds into minutes.** Make a 55 KB message, and run
`--embedded m.html -w 320 -w 600 -o out`:

    conditions = ["mso", "mso 12", "mso 14", "mso 15", "mso 16", "lt IE 9", "IEMobile"]
    print("<style>.a { top: 0 }</style>\n" * 50
          + "".join(f"<!--[if {c}]><br><![endif]-->\n" for c in conditions)
          + "<div class=a><p>x</p><p>y</p></div>\n" * 1500)

- Right: well under a minute. Without `IEMobile` it takes 21 s, and README.md gives 9 s for this many
  blocks and elements with "a few" conditions.
- Seen: 315 s. With 10 blocks, it's 73 s against 7 s. A 20 KB message with 10 blocks took 60 s with 12
  conditions, and 1 s with 3.

### For the owner to decide
Each of these follows the ticket, README.md or NOTES.md, and could still hurt. All exit with 0, and only
the last gives a warning.
1. **Jinja can still swallow the greeting,** if the block already has a harmless `{#`. Here the comment is
   dropped, the block gains `{#top`, and the copy renders as `<style>@media (max-width:600px)</p>`:

       <style>/* {# brand #} */ @media (max-width:600px) { #top { top: 0 } }</style><p id=top>Hi {{ name }} {# note #}</p>

   The first form writes a new `{#` too. Should any `{#` that's new leave a block, or refuse a sheet?
2. **A rule that a template switches off can come to life.** Should these be left or refused?
   - In a block, `/* {# */ .a { color: red } /* #} */` becomes `.a{color:red}`.
   - In a sheet, `.a { top: 0 } /* {% if sale %} */ .b { top: 0 } /* {% endif %} */` becomes `.a,.b{top:0}`.
   - In a block, `<% if dark %> .a { color: red } .b { top: 0 } <% end %> .x { left: 0 } .c { top: 0 }` has
     `.b` moved out of the `if`.
3. **A class that a template adds is only refused if `{{` or `{%` is inside the quotes.** Take bug 1's sheet
   and `<p class="a">1</p><p class="b c">2</p><p {% if x %}class="a b"{% endif %}>3</p>`. Once it's
   rendered, paragraph 3 goes from blue to red. `class="a <%= kind %>"` isn't refused either. Should they be?
4. **`--max-line` may add no line feed at all** (NOTES.md's first question). 200 rules such as
   `.c7{top:7px}`, each on its own line and with its own value, become one line of 2,980 bytes under
   `--max-line 998`. The original could be mailed and the output can't, though three line feeds would do.
