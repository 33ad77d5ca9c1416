# Reviews
Bugs 1 to 4 have been fixed since these were written. The owner has settled item 1, and the first two
examples of item 2. The other items are still open.

## 2027-01-09, at 80c3414
**Tried,** all through the built program:
- 1,500 drawn sheets and messages in both forms, with `--max-line`, against a separate model of the
  ticket's rule. The line feeds and the notices all agreed, and each new sheet could be shortened again.
- Odd values of `--max-line`, escapes, `!important`, `@import`, empty and cut-off files, links, pipes, a
  full disk, and six runs into one folder at once. No input was overwritten, and nothing panicked.
- Text that resembles a condition or a template tag, with some copies rendered by Jinja.
- A dozen large shapes, such as a 5 MB image in a message, 2,000 nested tables and 200 blocks.

There was no browser or Outlook to compare with, so the right readings below were worked out by hand.

### Bugs, worst first
**1. A comment that mentions a condition hides Outlook's elements from the check, and one changes color.**
Run `s.css m.html -w 600 -o out.css`, where s.css is `.a{color:red}.b{color:blue}.c{color:red}` and
m.html is:

    <!-- To hide from Outlook, use <![if !mso]> --><p class="a">1</p><p class="b c">2</p><!--[if mso]><p class="a b">3</p><![endif]-->

- Right: the sheet stays as it is, as it does without the first comment. That's a plain comment, so
  Outlook shows paragraph 3, and it has to stay blue (NOTES.md, rule 1).
- Seen: `.b{color:blue}.a,.c{color:red}`, which makes it red, with exit code 0 and "Styles: the same".
- `--embedded` does the same. So does the first form with `<!--[if !mso]>` in a comment, in an `alt`, in a
  `<textarea>` or in a CSS comment.

**2. A line break in a part that Outlook skips changes the elements that are found for Outlook.** It
takes an unclosed `<b>` or the like, and no space around the skipped part. Run as above, with the sheet
`.a{color:red}div b{color:blue}.c{color:red}` and:

    <div><b class="c">1</b></div><p><b class="a">2</p><!--[if !mso]><!-->
    <img src="x">
    <!--<![endif]--><div>3</div>

- Right: the sheet stays as it is. For Outlook, the unclosed `<b class="a">` carries on inside the last
  `<div>`, so the 3 is blue. The program agrees if the skipped part is on one line, or is deleted.
- Seen: `div b{color:blue}.a,.c{color:red}`, which makes it red, with exit code 0 and "Styles: the same".
- With `--embedded`, a good message can be refused too. This one exits with 1, "some mail client would read
  its copy differently", though Outlook skips its block and other clients find the same elements:

      <p><b>x</p><!--[if !mso]><!--><style>
      .a { top: 0 }
      </style><!--<![endif]--><div class=a>y</div>

**3. With `--embedded`, a seventh condition turns seconds into minutes.** Make a 55 KB message, and run
`--embedded m.html -w 320 -w 600 -o out`:

    conditions = ["mso", "mso 12", "mso 14", "mso 15", "mso 16", "lt IE 9", "IEMobile"]
    print("<style>.a { top: 0 }</style>\n" * 50
          + "".join(f"<!--[if {c}]><br><![endif]-->\n" for c in conditions)
          + "<div class=a><p>x</p><p>y</p></div>\n" * 1500)

- Right: well under a minute. Without `IEMobile` it takes 21 s, and README.md gives 9 s for this many
  blocks and elements with "a few" conditions.
- Seen: 315 s. With 10 blocks, it's 73 s against 7 s. A 20 KB message with 10 blocks took 60 s with 12
  conditions, and 1 s with 3.

### For the owner to decide
Each of these follows the ticket, README.md or NOTES.md, and could still hurt. All exit with 0, and only
the last gives a warning.
1. **Jinja can still swallow the greeting,** if the block already has a harmless `{#`. Here the comment is
   dropped, the block gains `{#top`, and the copy renders as `<style>@media (max-width:600px)</p>`:

       <style>/* {# brand #} */ @media (max-width:600px) { #top { top: 0 } }</style><p id=top>Hi {{ name }} {# note #}</p>

   The first form writes a new `{#` too. Should any `{#` that's new leave a block, or refuse a sheet?
2. **A rule that a template switches off can come to life.** Should these be left or refused?
   - In a block, `/* {# */ .a { color: red } /* #} */` becomes `.a{color:red}`.
   - In a sheet, `.a { top: 0 } /* {% if sale %} */ .b { top: 0 } /* {% endif %} */` becomes `.a,.b{top:0}`.
   - In a block, `<% if dark %> .a { color: red } .b { top: 0 } <% end %> .x { left: 0 } .c { top: 0 }` has
     `.b` moved out of the `if`.
3. **A class that a template adds is only refused if `{{` or `{%` is inside the quotes.** Take bug 1's sheet
   and `<p class="a">1</p><p class="b c">2</p><p {% if x %}class="a b"{% endif %}>3</p>`. Once it's
   rendered, paragraph 3 goes from blue to red. `class="a <%= kind %>"` isn't refused either. Should they be?
4. **`--max-line` may add no line feed at all** (NOTES.md's first question). 200 rules such as
   `.c7{top:7px}`, each on its own line and with its own value, become one line of 2,980 bytes under
   `--max-line 998`. The original could be mailed and the output can't, though three line feeds would do.

## 2027-01-09, a second look, at 01b519a
The code hasn't changed since the review above, so its bugs stand. This one looked elsewhere.

**Tried,** through the built program unless it says otherwise:
- 10,000 drawn blocks, against a separate model that knows specificity, `!important`, shorthands, fallback
  values, hooks, `:hover`, dark mode and unlisted widths. No element's settings changed.
- 30,000 drawn blocks with stray escapes, comments and control characters. Nothing panicked. The only ones that
  weren't confirmed had a mark spelled with a Kelvin sign or U+001C.
- The HTML reader alone, on 400,000 drawn runs of tags, for a crash or a broken tree, and on 40 trees by hand.
- About 50 choices of paths, such as `-o new/..`, a dangling link and a 255-byte name. No input was overwritten.
- One message inside another, a part of a message, a saved `.eml`, old hacks, and 18 large shapes.

There was still no browser or Outlook here, so what a client would show was worked out by hand.

### Bug
**4. Putting a sheet's rules under a wrapper's class turns seconds into minutes.** That's what nesting in Sass
writes. This makes a 28 KB sheet and 20 messages of 22 KB. Run `s.css m*.html -w 320 -w 600 -o out.css`:

    scope = ".mail "
    open("s.css", "w").write("".join(f"{scope}.c{i} {{ color: #{i % 7}00 }}\n" for i in range(1000)))
    for m in range(20):
        open(f"m{m}.html", "w").write(
            "<!--[if mso]><br><![endif]--><table class=mail>"
            + "".join(f"<tr><td><p class=c{i}><a>x</a></p></td></tr>\n" for i in range(m, m + 500))
            + "</table>")

- Right: about the 14 s that it takes with `scope = ""`, where each rule picks just the same elements. README.md
  gives 3 s for a 160 KB sheet with 15,000 elements, and doesn't warn of this.
- Seen: 275 s, and 498 s with `scope = ".mail td "`. The three ran side by side, on four cores.
- With `--embedded`, and that sheet as the block of one of those messages, it's 10 s against 1.3 s.

### For the owner to decide
Each of these follows README.md or NOTES.md, and could still hurt. All exit with 0, and only the last warns.

5. **A message that's only a table's row isn't checked, and can change color.** HTML ignores a `<tr>` or `<td>`
   outside a table, so a part that a template includes loses its cells. Take bug 1's sheet, and both of these:

       <table><tr><td class="a">1</td><td class="b c">2</td></tr></table>
       <tr><td class="a b">3</td></tr>

   It writes `.b{color:blue}.a,.c{color:red}`, and says "the same for 5 elements in 2 messages". Once the row is
   in a table, cell 3 goes from blue to red. Should such a message be refused?
6. **`--max-line 998` can make a line over 998, and say nothing,** since the `<style>` tag doesn't count and the
   line feed after it is dropped. Put `<style type="text/css">` on its own line, then `.cN { top: Mpx }` on a line
   for each N from 0 to 199, where M is N modulo 100, and give the message a `<p>` of each class. Its lines are
   all under 30 bytes, and the copy's first has 1,003. Should the tags count?
7. **`--embedded` damages a saved `.eml` in quoted-printable.** A line break that the encoding added becomes a
   space, so `color:=`, a line feed and ` #336699` become `color:= #336699`, and the color is lost. Should a file
   that starts with mail headers be refused?
8. **Some settings that override each other trade places, and a hack stops working.** Each message has
   `<p class=a>` and `<p class=b>`:
   - `.a{height:auto;_height:1px;top:0}.b{_height:1px;top:0}` becomes `.a,.b{_height:1px;top:0}.a{height:auto}`,
     so for IE 6, `.a` goes from `1px` to `auto`. `*zoom: 1` is refused, but `_height` isn't.
   - `.b{break-inside:auto}.a{-webkit-column-break-inside:avoid}.a{break-inside:auto}` has its last two settings
     swapped. WebKit takes those for one property, so `.a` goes from `auto` to `avoid`.
   - `html>/**/body .a`, which hides a rule from IE 7, becomes `html>body .a`, which doesn't.
9. **A mark that's nearly right protects nothing.** `/* keep: for Outlook */`, `/*! keep */` and `/** keep **/`
   are dropped, and their rules regrouped. A `/* keep */` after a rule, on the same line, marks the next line's
   rule, and the report still says "1 rule kept". Should those be named?
10. **An at-rule that clients ignore can come to life.** `@-ms-viewport{width:device-width} .a{} @import url(x.css);`
    loses its empty rule, which was all that stopped the import in a client that doesn't know `@-ms-viewport`. And
    `/* x */ @charset "iso-8859-1";` moves to the sheet's first byte, where it starts to count.
11. **Regrouping can make a rule that's too long to mail.** In a block, 200 rules such as
    `.c7 { color: red; top: 0 }` become one of over 1,100 bytes, which `--max-line 998` can name but not break.
