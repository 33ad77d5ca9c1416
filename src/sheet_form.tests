// The whole command, with a sheet. both_forms/ has its tests of the topics that the forms share.
import glue
import random
import ./drawn_messages { draw_message }
import ./drawn_sheets { draw_sheet, styles_in, telling_widths }
import ./main { Broken, expect_refusal, expect_saved, given, given_sheet, run_on, run_with, saved }
import ./old_module { Mode, OldModule, Reading, Style }
import ./reader

with main

// What is written.

test "the shorter sheet is written and compared" {
  expect run_with("in.css a.html b.html -w 320 -w 600 -o out.css") == 0
  expect saved("out.css") == `.a,.b{color:red}.b{left:0}/* keep */ p { top: 0 }`
  expect Stdout.out == """
    Original:    68 bytes
    Old module:  56 bytes
    New sheet:   49 bytes
    Untouchable: 1 rule kept
    Styles:      the same for 3 elements in 2 messages, at 320px, 600px

    """
}

test "shared settings are written once, and each rule keeps the rest of its own" {
  given(
    "s.css",
    """
      h1 \{ font-family: Georgia, serif; color: #111111; margin: 0 }
      .lead \{ font-family: Georgia, serif; color: #111111; padding: 8px }
      /* keep */ .x \{ top: 0 }

      """,
  )
  given("a.html", `<h1>Hi</h1><p class="lead">1</p>`)
  given("b.html", `<p class="lead x">2</p>`)
  expect run_with("s.css a.html b.html -w 320 -w 600 -o out.css") == 0
  expect saved("out.css")
    == `h1,.lead{font-family:Georgia, serif;color:#111111}h1{margin:0}.lead{padding:8px}/* keep */ .x { top: 0 }`
  expect Stdout.out == """
    Original:    155 bytes
    Old module:  136 bytes
    New sheet:   104 bytes
    Untouchable: 1 rule kept
    Styles:      the same for 3 elements in 2 messages, at 320px, 600px

    """
}

test "a shorthand isn't moved past one of its parts" {
  sheet = `.a{margin:0}.b{margin-top:8px}.c{margin:0}`
  expect run_on(sheet, `<p class="a b">1</p><p class="b c">2</p>`) == 0
  expect_saved(sheet, sheet, "0 rules", elements: 2)
}

test "a drawn sheet is shortened, and keeps all three promises for its drawn messages" (seed: u64) {
  var rng = random.new(seed)
  messages = List.filled_by(1 + rng.below(3), _ => draw_message(edit rng))
  original = draw_sheet(edit rng, messages)
  widths = rng.sample(telling_widths, 1 + rng.below(3))

  given("in.css", original.text)
  var arguments: Text = "in.css -o out.css"
  for number, message in messages {
    given("{number}.html", message.html)
    arguments.add(" {number}.html")
  }

  for width in widths { arguments.add(" -w {width}") }
  expect run_with(arguments) == 0

  text = saved("out.css")
  rules = reader.read(text)
  for message in messages {
    for width in widths {
      expect styles_in(message, rules, original.selectors, width)
        == styles_in(message, original.rules, original.selectors, width)
    }
  }

  marked = original.rules.filter_map(rule => rule.untouchable_text)
  expect rules.filter_map(rule => rule.untouchable_text) == marked

  old_size = OldModule.merge(original.text).size
  expect text.size <= old_size
  expect Stdout.out.lines()[1..4] == [
    "Old module:  {old_size.with_noun("byte", "bytes")}",
    "New sheet:   {text.size.with_noun("byte", "bytes")}",
    "Untouchable: {marked.size.with_noun("rule", "rules")} kept",
  ]
}

// `tr>td>p` only picks the second cell's paragraphs if the forgotten <font> ends with the first
// cell.
test "a forgotten end tag doesn't hide a rule that's in the way" {
  text = `.a{color:red}tr>td>p{color:blue}.c{color:red}`
  given("in.css", text)
  given("a.html", `<table><tr><td><p></p><font><td><p class=a></p><p class=c></p></table>`)
  expect run_with("in.css a.html -w 600 -o out.css") == 0
  expect saved("out.css") == text
}

// Text that's pasted from a web page or a word processor often has no-break spaces.
test "a mark counts whatever kind of space is around its word" {
  text = "/*\u{a0}keep\u{a0}*/ .a \{ color: red }.b\{color:red}"
  given("in.css", text)
  expect run_with("in.css a.html b.html -w 600 -o out.css") == 0
  expect saved("out.css") == text
}

// The second is what comes of joining a header to a file that starts with a byte-order mark.
test "a sheet from a Windows editor is shortened like any other" {
  (text, shorter) = each(
    ("p \{ content: 'a\\\r\nb' }", "p\{content:'a\\\r\nb'}"),
    ("/* Brand */\u{feff}p\{top:0}", "\u{feff}\u{feff}p\{top:0}"),
  )
  given("in.css", text)
  expect run_with("in.css a.html -w 600 -o out.css") == 0
  expect saved("out.css") == shorter
}

// Quirks mode.

test "a class that only matches in quirks mode keeps two rules apart, whatever the doctype" {
  sheet = `.a{color:red}.b{color:blue}.c{color:red}`
  doctype = each("", "<!DOCTYPE html>")
  expect run_on(sheet, doctype + `<p class="b">1</p><p class="a B">2</p><p class="B c">3</p>`) == 0
  expect_saved(sheet, sheet, "0 rules", elements: 3)
}

test "a table that's only inside a paragraph in quirks mode keeps two rules apart" {
  sheet = `.a{color:red}p .b{color:blue}.c{color:red}`
  message = `<!DOCTYPE html><p><b class="b">1</b>`
    + `<table><tr><td class="a b">2</td><td class="b c">3</td></tr></table>`
  expect run_on(sheet, message) == 0
  expect_saved(sheet, sheet, "0 rules", elements: 7)
}

test "rules combine where that's safe in both modes" {
  sheet = `.a{color:red}.b{color:blue}.c{color:red}`
  message = `<!-- no <template> here --><p class="A">1</p><p class="a">2</p><select class="b">`
    + `<optgroup label="x"><option>3<option>4</optgroup></select><p class="c">5</p>`
  expect run_on(sheet, message) == 0
  expect_saved(sheet, `.a,.c{color:red}.b{color:blue}`, "0 rules", elements: 7)
}

// In standards mode the </p> has nothing to close, so it makes a second paragraph.
test "the report counts the elements of standards mode" {
  expect run_on(`table{top:0}`, `<p><table></table></p>`) == 0
  expect_saved(`table{top:0}`, `table{top:0}`, "0 rules", elements: 3)
}

// Rules outside the style language.

test "no rule is moved past an untouchable at-rule" {
  sheet = `.a{color:red}@media (max-width:30em){.b{color:blue}}.c{color:red}`
  expect run_on(sheet, `<p class="a b">1</p><p class="b c">2</p>`, width: 320) == 0
  expect_saved(sheet, sheet, "1 rule", elements: 2, width: 320)
}

test "no rule is moved past one with a selector outside the language that could override it" {
  sheet = `.a{color:red}[data-ogsc]{color:blue}.c{color:red}`
  expect run_on(sheet, `<p class="a" data-ogsc>1</p><p class="c" data-ogsc>2</p>`, width: 320) == 0
  expect_saved(sheet, sheet, "1 rule", elements: 2, width: 320)
}

// The old module's sheet stands in for that of a search with a mistake in it.
test "nothing is written if a rule has been moved past one that's outside the language" {
  between = each(`@media (max-width:30em){.b{color:blue}}`, `[data-ogsc]{color:blue}`)
  OldModule.merge.answer_next(`.a,.c{color:red}` + between)
  sheet = `.a{color:red}` + between + `.c{color:red}`
  expect_refusal(
    given_sheet(sheet, `<p class="a b" data-ogsc><p class="b c" data-ogsc>`, width: 320),
    1,
    "no sheet was written, because it moves a setting past a rule that's outside the style language",
  )
}

// A client that doesn't know `:hover` drops the whole rule, and then shows blue for red.
test "a rule that's outside the language doesn't hide a change from the check" {
  OldModule.merge.answer_next(`.a,.c{color:red}.b{color:blue}p,a:hover{color:green}`)
  sheet = `.a{color:red}.b{color:blue}.c{color:red}p,a:hover{color:green}`
  expect_refusal(
    given_sheet(sheet, `<p class="a b"><p class="b c">`),
    1,
    "no sheet was written, because it changes an element's settings",
  )
}

// Mistakes in the input, and output that is lost.

test "input that can't be read is named" {
  (files, message) = each(
    ("bad.css a.html", "bad.css:2:3: expected a setting, such as color: red"),
    ("in.css gone.html", "gone.html: no such file or folder"),
    ("in.css latin1.html", "latin1.html: it isn't UTF-8 text"),
  )
  expect_refusal("{files} -w 600 -o out.css", 2, message)
}

test "an input is never overwritten" {
  name = each("in.css", "a.html", "b.html")
  expect_refusal("in.css a.html b.html -w 600 -o ./{name}", 2, "--out would overwrite {name}")
}

test "of two mistakes in the inputs, the earlier is named" {
  (messages, message) = each(
    ("a.html gone.html", "--out would overwrite a.html"),
    ("gone.html a.html", "gone.html: no such file or folder"),
  )
  expect_refusal("in.css {messages} -w 600 -o a.html", 2, message)
}

test "a sheet is refused if dropping its empty rules would bring an @import to life" {
  expect_refusal(
    given_sheet(`.a{}@import url(x.css);.b{color:red}`, `<p class="b">1</p>`),
    2,
    "s.css:1:5: mail clients ignore this @import, but wouldn't once the empty rules before it are dropped",
  )
}

// Alive, this one would stop `.b` from picking any element of HTML.
test "a sheet is refused if dropping its empty rules would bring a @namespace to life" {
  expect_refusal(
    given_sheet(`.a{}@namespace "x";.b{color:red}`, `<p class="b">1</p>`),
    2,
    "s.css:1:5: mail clients ignore this @namespace, but wouldn't once the empty rules before it are dropped",
  )
}

test "a sheet that can't be saved is reported" {
  expect_refusal("in.css a.html -w 600 -o gone/out.css", 3, "gone/out.css: no such file or folder")
}

// A new sheet that can't be confirmed.

test "nothing is written if the old module's shorter sheet is wrong" {
  (merged, reason) = each(
    (`p{top:0}`, "it changes the <p> at a.html:2, at width 600"),
    (`.a{color:red}p{top:0}`, "it changes an untouchable rule"),
    (`.a{`, "it can't be read back"),
  )
  OldModule.merge.answer_next(merged)
  expect_refusal("in.css a.html -w 600 -o out.css", 1, "no sheet was written, because {reason}")
}

// The old module, except that in one place it finds no settings at all under the new sheet.
type Dissenter { in_html: Text, in_mode: Mode, at_width: Int }

Dissenter is OldModule {
  forward merge, untouchables, kinds, elements

  fn resolve(self, sheet: Str, reading: Reading, width: Int) -> List<Style>
      fails glue.LibraryError {
    is_new = sheet.starts_with(".a,.b")
    differs =
      is_new and reading.html.contains(@in_html) and reading.mode == @in_mode and width == @at_width
    OldModule.resolve(if differs { "" } else { sheet }, reading, width)
  }
}

test "the old module has to agree about every message, in both modes, at every width" {
  (in_html, element) = each(
    ("<p class=a>", "<p> at a.html:2"),
    ("<p class=b>", "<p> at b.html:1"),
    ("<!--[if mso]>", "<u> at outlook.html:1"),
  )
  at_width = each(320, 600, 800)
  with OldModule = Dissenter { in_html, in_mode: each(Mode.all), at_width } {
    expect_refusal(
      "in.css a.html b.html outlook.html -w 320 -w 600 -w 800 -o out.css",
      1,
      "no sheet was written, because it changes the {element}, at width {at_width}",
    )
  }
}

test "the old module has to agree about the untouchable rules" {
  OldModule.untouchables.answer_next([])
  expect_refusal(
    "in.css a.html -w 600 -o out.css",
    1,
    "no sheet was written, because it changes an untouchable rule",
  )
}

test "nothing is written if the old module fails" {
  with OldModule = Broken {} {
    expect_refusal(
      "in.css a.html -w 600 -o out.css",
      1,
      "no sheet was written, because the old module failed: out of order",
    )
  }
}

// An old module that gives this sheet, and whose own comparison never sees a difference.
type Careless { merged: Text }

Careless is OldModule {
  forward untouchables, kinds, elements

  fn merge(self, _sheet: Str) -> Text fails glue.LibraryError { @merged }

  fn resolve(self, _sheet: Str, _reading: Reading, _width: Int) -> List<Style>
      fails glue.LibraryError {
    []
  }
}

test "our own check covers every message at every width, without the old module's comparison" {
  selector = each("div", "p.b", "u", ".B")
  width = each(320, 600, 800)
  given("in.css", "@media (min-width:{width}px) and (max-width:{width}px)\{{selector}\{top:0}}")
  with OldModule = Careless { merged: "" } {
    expect_refusal(
      "in.css a.html b.html outlook.html -w 320 -w 600 -w 800 -o out.css",
      1,
      "no sheet was written, because it changes an element's settings",
    )
  }
}
