// These tests run the real main, and the real old module, on a simulated disk.
import glue
import random
import system { FakeDisk, FakeEnv, FakeLog, FakeStdout }
import ./drawn_messages { Drawn, Selector, draw_message, one_of }
import ./drawn_sheets { draw_sheet, telling_widths }
import ./old_module { Mode, OldModule, Reading, Style }
import ./reader
import ./sheet { Rule }

with main

test "the shorter sheet is written and compared" {
  expect run_with("in.css a.html b.html -w 320 -w 600 -o out.css") == 0
  expect saved("out.css") == `.a,.b{color:red}.b{left:0}/* keep */ p { top: 0 }`
  expect Stdout.out == """
    Original:    68 bytes
    Old module:  56 bytes
    New sheet:   49 bytes
    Untouchable: 1 rule kept
    Styles:      the same for 3 elements in 2 messages, at 320px, 600px

    """
}

test "the command needs a message, a width above 0 and somewhere to write" {
  arguments = each(
    "in.css -w 600 -o out.css",
    "in.css a.html -o out.css",
    "in.css a.html -w 0 -o out.css",
    "in.css a.html -w 600",
  )
  expect run_with(arguments) == 2 and Fs.files == inputs().files
}

test "a sheet with no message is refused" {
  files = each("", "in.css")
  expect_refusal(
    "{files} -w 600 -o out.css",
    2,
    "too few arguments for SHEET MESSAGE...: expected at least 2 (see --help)",
  )
}

test "input that can't be read is named" {
  (files, message) = each(
    ("bad.css a.html", "bad.css:2:3: expected a setting, such as color: red"),
    ("in.css gone.html", "gone.html: no such file or folder"),
    ("in.css latin1.html", "latin1.html: it isn't UTF-8 text"),
  )
  expect_refusal("{files} -w 600 -o out.css", 2, message)
}

test "an input is never overwritten" {
  name = each("in.css", "a.html", "b.html")
  expect_refusal("in.css a.html b.html -w 600 -o ./{name}", 2, "--out would overwrite {name}")
}

test "a sheet that can't be saved is reported" {
  expect_refusal("in.css a.html -w 600 -o gone/out.css", 3, "gone/out.css: no such file or folder")
}

test "nothing is written if the old module's shorter sheet is wrong" {
  (merged, reason) = each(
    (`p{top:0}`, "it changes the <p> at a.html:2, at width 600"),
    (`.a{color:red}p{top:0}`, "it changes an untouchable rule"),
    (`.a{`, "it can't be read back"),
  )
  OldModule.merge.answer_next(merged)
  expect_refusal("in.css a.html -w 600 -o out.css", 1, "no sheet was written, because {reason}")
}

// The old module, except that in one place it finds no settings at all under the new sheet.
type Dissenter { in_html: Text, in_mode: Mode, at_width: Int }

Dissenter is OldModule {
  forward merge, untouchables, kinds, elements

  fn resolve(self, sheet: Str, reading: Reading, width: Int) -> List<Style>
      fails glue.LibraryError {
    is_new = sheet.starts_with(".a,.b")
    differs =
      is_new and reading.html.contains(@in_html) and reading.mode == @in_mode and width == @at_width
    OldModule.resolve(if differs { "" } else { sheet }, reading, width)
  }
}

test "the old module has to agree about every message, in both modes, at every width" {
  (in_html, element) = each(
    ("<p class=a>", "<p> at a.html:2"),
    ("<p class=b>", "<p> at b.html:1"),
    ("<!--[if mso]>", "<u> at outlook.html:1"),
  )
  at_width = each(320, 600, 800)
  with OldModule = Dissenter { in_html, in_mode: each(Mode.all), at_width } {
    expect_refusal(
      "in.css a.html b.html outlook.html -w 320 -w 600 -w 800 -o out.css",
      1,
      "no sheet was written, because it changes the {element}, at width {at_width}",
    )
  }
}

test "the old module has to agree about the untouchable rules" {
  OldModule.untouchables.answer_next([])
  expect_refusal(
    "in.css a.html -w 600 -o out.css",
    1,
    "no sheet was written, because it changes an untouchable rule",
  )
}

type Broken {}

Broken is OldModule {
  forward merge, untouchables, kinds, elements

  fn resolve(self, _sheet: Str, _reading: Reading, _width: Int) -> List<Style>
      fails glue.LibraryError {
    fail glue.LibraryError { message: "out of order" }
  }
}

test "nothing is written if the old module fails" {
  with OldModule = Broken {} {
    expect_refusal(
      "in.css a.html -w 600 -o out.css",
      1,
      "no sheet was written, because the old module failed: out of order",
    )
  }
}

// An old module that gives this sheet, and whose own comparison never sees a difference.
type Careless { merged: Text }

Careless is OldModule {
  forward untouchables, kinds, elements

  fn merge(self, _sheet: Str) -> Text fails glue.LibraryError { @merged }

  fn resolve(self, _sheet: Str, _reading: Reading, _width: Int) -> List<Style>
      fails glue.LibraryError {
    []
  }
}

test "our own check covers every message at every width, without the old module's comparison" {
  selector = each("div", "p.b", "u", ".B")
  width = each(320, 600, 800)
  given("in.css", "@media (min-width:{width}px) and (max-width:{width}px)\{{selector}\{top:0}}")
  with OldModule = Careless { merged: "" } {
    expect_refusal(
      "in.css a.html b.html outlook.html -w 320 -w 600 -w 800 -o out.css",
      1,
      "no sheet was written, because it changes an element's settings",
    )
  }
}

// Works out each element's settings from the drawn tree, without the old module or our cascade.
fn styles_in(
  message: Drawn,
  rules: [Rule],
  selectors: Map<Text, Selector>,
  width: Int,
) -> List<Style> {
  List.filled_by(message.elements.size, at => {
    var style: Style = Map()
    for rule in rules {
      is_picked = rule.selectors.any(text => selectors[text].picks(message, at))
      if is_picked and rule.media.min_width <= width <= rule.media.max_width {
        for setting in rule.settings { style[setting.name] = setting.value }
      }
    }

    style
  })
}

test "the old module gives each drawn element its settings" (seed: u64) {
  var rng = random.new(seed)
  message = draw_message(edit rng)
  sheet = draw_sheet(edit rng, [message])
  reading = Reading { html: message.html, mode: message.mode }
  expected = styles_in(message, sheet.rules, sheet.selectors, 600)
  styles = OldModule.resolve(sheet.text, reading, 600)
  for at, kind in OldModule.kinds(reading, []) {
    expect kind.members.all(position => expected[position] == styles[at])
  }
}

test "a drawn sheet is shortened, and keeps all three promises for its drawn messages" (seed: u64) {
  var rng = random.new(seed)
  messages = List.filled_by(1 + rng.below(3), _ => draw_message(edit rng))
  original = draw_sheet(edit rng, messages)
  widths = rng.sample(telling_widths, 1 + rng.below(3))

  given("in.css", original.text)
  var arguments: Text = "in.css -o out.css"
  for number, message in messages {
    given("{number}.html", message.html)
    arguments.add(" {number}.html")
  }

  for width in widths { arguments.add(" -w {width}") }
  expect run_with(arguments) == 0

  text = saved("out.css")
  rules = reader.read(text)
  for message in messages {
    for width in widths {
      expect styles_in(message, rules, original.selectors, width)
        == styles_in(message, original.rules, original.selectors, width)
    }
  }

  marked = original.rules.filter_map(rule => rule.untouchable_text)
  expect rules.filter_map(rule => rule.untouchable_text) == marked

  old_size = OldModule.merge(original.text).size
  expect text.size <= old_size
  expect Stdout.out.lines()[1..4] == [
    "Old module:  {old_size.with_noun("byte", "bytes")}",
    "New sheet:   {text.size.with_noun("byte", "bytes")}",
    "Untouchable: {marked.size.with_noun("rule", "rules")} kept",
  ]
}

// `tr>td>p` only picks the second cell's paragraphs if the forgotten <font> ends with the first
// cell.
test "a forgotten end tag doesn't hide a rule that's in the way" {
  text = `.a{color:red}tr>td>p{color:blue}.c{color:red}`
  given("in.css", text)
  given("a.html", `<table><tr><td><p></p><font><td><p class=a></p><p class=c></p></table>`)
  expect run_with("in.css a.html -w 600 -o out.css") == 0
  expect saved("out.css") == text
}

// Text that's pasted from a web page or a word processor often has no-break spaces.
test "a mark counts whatever kind of space is around its word" {
  text = "/*\u{a0}keep\u{a0}*/ .a \{ color: red }.b\{color:red}"
  given("in.css", text)
  expect run_with("in.css a.html b.html -w 600 -o out.css") == 0
  expect saved("out.css") == text
}

// The second is what comes of joining a header to a file that starts with a byte-order mark.
test "a sheet from a Windows editor is shortened like any other" {
  (text, shorter) = each(
    ("p \{ content: 'a\\\r\nb' }", "p\{content:'a\\\r\nb'}"),
    ("/* Brand */\u{feff}p\{top:0}", "\u{feff}\u{feff}p\{top:0}"),
  )
  given("in.css", text)
  expect run_with("in.css a.html -w 600 -o out.css") == 0
  expect saved("out.css") == shorter
}

test "a class that only matches in quirks mode keeps two rules apart, whatever the doctype" {
  sheet = `.a{color:red}.b{color:blue}.c{color:red}`
  doctype = each("", "<!DOCTYPE html>")
  expect run_on(sheet, doctype + `<p class="b">1</p><p class="a B">2</p><p class="B c">3</p>`) == 0
  expect_saved(sheet, sheet, "0 rules", elements: 3)
}

test "a table that's only inside a paragraph in quirks mode keeps two rules apart" {
  sheet = `.a{color:red}p .b{color:blue}.c{color:red}`
  message = `<!DOCTYPE html><p><b class="b">1</b>`
    + `<table><tr><td class="a b">2</td><td class="b c">3</td></tr></table>`
  expect run_on(sheet, message) == 0
  expect_saved(sheet, sheet, "0 rules", elements: 7)
}

test "rules combine where that's safe in both modes" {
  sheet = `.a{color:red}.b{color:blue}.c{color:red}`
  message = `<!-- no <template> here --><p class="A">1</p><p class="a">2</p><select class="b">`
    + `<optgroup label="x"><option>3<option>4</optgroup></select><p class="c">5</p>`
  expect run_on(sheet, message) == 0
  expect_saved(sheet, `.a,.c{color:red}.b{color:blue}`, "0 rules", elements: 7)
}

// In standards mode the </p> has nothing to close, so it makes a second paragraph.
test "the report counts the elements of standards mode" {
  expect run_on(`table{top:0}`, `<p><table></table></p>`) == 0
  expect_saved(`table{top:0}`, `table{top:0}`, "0 rules", elements: 3)
}

fn expect_unsupported(arguments: Str, tag: Str, line: Int) {
  hint = if tag == "select" {
    ": it needs a </select>, with only <option> and <optgroup> tags before that"
  } else {
    ""
  }

  expect_refusal(
    arguments,
    1,
    "no sheet was written, because the <{tag}> at m.html:{line} can't be checked{hint}",
  )
}

test "a message is refused where an unclosed tag could give later elements the wrong parent" {
  (rest, tag) = each(
    (`<template><table></template><p class="a b">2</p><p class="b c">3</p></div>`, "template"),
    (`<select><option>2<input class="a b"><p class="b c">3</p></div>`, "select"),
  )
  message = "<!DOCTYPE html><div><i class=\"b\">1</i>\n{rest}"
  arguments = given_sheet(`.a{color:red}div>.b{color:blue}.c{color:red}`, message)
  expect_unsupported(arguments, tag, line: 2)
}

// Returns an element's tag, and markup that begins with it and that can't be checked.
fn draw_unsupported(edit rng: random.Rng) -> (Text, Text) {
  tag = one_of(edit rng, ["template", "frameset", "plaintext", "select", "select", "select"])
  name = one_of(edit rng, [tag, tag.upper_ascii()])
  start = "<{name}{one_of(edit rng, ["", "/", "\nclass=a"])}>"
  if tag != "select" { return (tag, start + one_of(edit rng, ["", "</{tag}>"])) }

  choices = one_of(edit rng, ["", "\n<option>1", "<optgroup><option></option>\n</optgroup>"])
  other = one_of(edit rng, ["b", "hr", "input", "td", "body", "script", "template", "options"])
  rest = one_of(edit rng, [
    "",
    "<!-- </select> -->",
    "<{other}></select>",
    "</{other}></select>",
    "<select></select>",
  ])
  (tag, start + choices + rest)
}

test "an element that can't be checked is refused anywhere in a drawn message, in any reading" (
  seed: u64,
) {
  var rng = random.new(seed)
  drawn = draw_message(edit rng)
  at = drawn.tag_places[rng.below(drawn.tag_places.size)]
  (tag, markup) = draw_unsupported(edit rng)

  // Only a client that obeys the condition finds tags in a comment, which ends at the first "-->".
  condition = one_of(edit rng, ["mso", "lt IE 9", "mso 12"])
  is_hidden = rng.below(2) == 0 and not markup.contains("-->")
  added = if is_hidden { "<!--[if {condition}]>{markup}<![endif]-->" } else { markup }

  arguments = given_sheet(`p{top:0}`, drawn.html[..at] + added + drawn.html[at..])
  expect_unsupported(arguments, tag, line: 1 + drawn.html[..at].count("\n"))
}

test "a <select> is refused if only some clients see its end, or see another tag in it" {
  rest = each(
    "<!--[if !mso]><!--></select><!--<![endif]-->",
    "<!--[if mso]></select><![endif]-->",
    "<!--[if mso]><br><![endif]--></select>",
    "</select",
  )
  arguments = given_sheet(`p{top:0}`, "<!--[if mso]>\n<![endif]-->\n<select>\n<option>{rest}")
  expect_unsupported(arguments, "select", line: 3)
}

test "text in SVG or in a script that only looks like a tag isn't refused" {
  message = each(
    `<svg><style><![CDATA[ g > a {} /* <template> */ ]]></style></svg>`,
    `<p><script><!-- write("<script></script><select>") --></script>`,
  )
  expect run_on(`table{top:0}`, message) == 0
  expect_saved(`table{top:0}`, `table{top:0}`, "0 rules", elements: 2)
}

test "a sheet is refused if dropping its empty rules would bring an @import to life" {
  expect_refusal(
    given_sheet(`.a{}@import url(x.css);.b{color:red}`, `<p class="b">1</p>`),
    2,
    "s.css:1:5: mail clients ignore this @import, but wouldn't once the empty rules before it are dropped",
  )
}

// Alive, this one would stop `.b` from picking any element of HTML.
test "a sheet is refused if dropping its empty rules would bring a @namespace to life" {
  expect_refusal(
    given_sheet(`.a{}@namespace "x";.b{color:red}`, `<p class="b">1</p>`),
    2,
    "s.css:1:5: mail clients ignore this @namespace, but wouldn't once the empty rules before it are dropped",
  )
}

test "no rule is moved past an untouchable at-rule" {
  sheet = `.a{color:red}@media (max-width:30em){.b{color:blue}}.c{color:red}`
  expect run_on(sheet, `<p class="a b">1</p><p class="b c">2</p>`, width: 320) == 0
  expect_saved(sheet, sheet, "1 rule", elements: 2, width: 320)
}

test "no rule is moved past one with a selector outside the language that could override it" {
  sheet = `.a{color:red}[data-ogsc]{color:blue}.c{color:red}`
  expect run_on(sheet, `<p class="a" data-ogsc>1</p><p class="c" data-ogsc>2</p>`, width: 320) == 0
  expect_saved(sheet, sheet, "1 rule", elements: 2, width: 320)
}

// The old module's sheet stands in for that of a search with a mistake in it.
test "nothing is written if a rule has been moved past one that's outside the language" {
  between = each(`@media (max-width:30em){.b{color:blue}}`, `[data-ogsc]{color:blue}`)
  OldModule.merge.answer_next(`.a,.c{color:red}` + between)
  sheet = `.a{color:red}` + between + `.c{color:red}`
  expect_refusal(
    given_sheet(sheet, `<p class="a b" data-ogsc><p class="b c" data-ogsc>`, width: 320),
    1,
    "no sheet was written, because it moves a setting past a rule that's outside the style language",
  )
}

// A client that doesn't know `:hover` drops the whole rule, and then shows blue for red.
test "a rule that's outside the language doesn't hide a change from the check" {
  OldModule.merge.answer_next(`.a,.c{color:red}.b{color:blue}p,a:hover{color:green}`)
  sheet = `.a{color:red}.b{color:blue}.c{color:red}p,a:hover{color:green}`
  expect_refusal(
    given_sheet(sheet, `<p class="a b"><p class="b c">`),
    1,
    "no sheet was written, because it changes an element's settings",
  )
}

// The second form, which shortens the messages' own blocks.

const loose_block = "\r\n.a \{ color: red }\r\n.b \{ color: blue }\r\n.c \{ color: red }\r\n"

fn cafe_message(block: Str) -> Text {
  "\u{feff}<!DOCTYPE html>\r\n<html><head><title>Café</title><style type=\"text/css\">{block}"
    + "</style></head>\r\n"
    + `<body><p class="a">1</p>  <p class="b" style="color: green">{{name}}</p><p class="c">3</p>`
    + "</body></html>\r\n"
}

test "a copy is written with a shorter block, which then can't be shortened again" {
  given("m.html", cafe_message(loose_block))
  expect run_with("--embedded m.html -w 320 -w 600 -o out") == 0
  expect run_with("--embedded out/m.html -w 600 -o again/deep") == 0

  expect saved("m.html") == cafe_message(loose_block)
  expect saved("out/m.html") == cafe_message(`.a,.c{color:red}.b{color:blue}`)
  expect saved("again/deep/m.html") == saved("out/m.html")
  expect logged().is_empty()
  expect Stdout.out == """
    m.html: 258 -> 228 bytes (blocks: 1 done, 0 left)
    Original:    258 bytes
    Old module:  238 bytes
    New total:   228 bytes
    Untouchable: 0 rules kept
    Styles:      the same for 8 elements in 1 message, at 320px, 600px
    out/m.html: 228 -> 228 bytes (blocks: 1 done, 0 left)
    Original:    228 bytes
    Old module:  228 bytes
    New total:   228 bytes
    Untouchable: 0 rules kept
    Styles:      the same for 8 elements in 1 message, at 600px

    """
}

test "every block is done, and nothing that only looks like one" {
  given(
    "m.html",
    """
      <STYLE>.a \{ color: red }</STYLE>
      <style media="screen">.c \{ color: red } /* keep */ .b \{ top: 0 }</style>
      <!--[if mso]><style>.a \{ color: blue }</style><![endif]-->
      <!--[if !mso]><!--><style>.a \{ top: 0 } .c \{ top: 0 }</style><!--<![endif]-->
      <p class="a" title="<style>.a \{ top: 0 }</style>">1</p><p class="b c">2</p><style> /* none */ </style>

      """,
  )
  expect run_with("--embedded m.html -w 600 -o out") == 0
  expect saved("out/m.html") == """
    <STYLE>.a\{color:red}</STYLE>
    <style media="screen">.c\{color:red}/* keep */ .b \{ top: 0 }</style>
    <!--[if mso]><style>.a \{ color: blue }</style><![endif]-->
    <!--[if !mso]><!--><style>.a,.c\{top:0}</style><!--<![endif]-->
    <p class="a" title="<style>.a \{ top: 0 }</style>">1</p><p class="b c">2</p><style></style>

    """
  expect Stdout.out == """
    m.html: 346 -> 310 bytes (blocks: 4 done, 0 left)
    Original:    346 bytes
    Old module:  310 bytes
    New total:   310 bytes
    Untouchable: 1 rule kept
    Styles:      the same for 6 elements in 1 message, at 600px

    """
}

test "the blocks that are left are named, unless they're marked, and the run goes on" {
  html = """
    <style data-keep>a:hover \{ color: red }</style>
    <style>
    .a \{ top: 0 }
    .a \{ *zoom: 1 }
    </style>
    <style>/* \{% if sale %} */ .a \{ color: red } /* \{% endif %} */</style>
    <style type="text/less">.a \{ top: 0 }</style>
    <style type="TEXT/CSS">.a \{ left: 0 }</style>
    <p class="a">1</p><svg><style>.a \{ fill: red }</style></svg>

    """
  given("m.html", html)
  expect run_with("--embedded m.html -w 600 -o out") == 0
  expect saved("out/m.html") == html.replace(`.a { left: 0 }`, `.a{left:0}`)
  expect logged() == [
    "smaller-styles: m.html:4: a block was left as it is: expected a setting, such as color: red",
    `smaller-styles: m.html:6: a block was left as it is: its text has {%`,
    "smaller-styles: m.html:7: a block was left as it is: its type isn't text/css",
    "smaller-styles: m.html:9: a block was left as it is: it's part of SVG or MathML",
  ]
  expect Stdout.out == """
    m.html: 319 -> 315 bytes (blocks: 1 done, 5 left)
    Original:    319 bytes
    Old module:  315 bytes
    New total:   315 bytes
    Untouchable: 0 rules kept
    Styles:      the same for 8 elements in 1 message, at 600px

    """
}

test "each message is shortened for its own elements, and replaces only its earlier copy" {
  given("mail/welcome.html", three_rules + `<p class="a">1</p><p class="b">2</p><p class="c">3</p>`)
  given(
    "receipt.html",
    three_rules + `<p class="a b">1</p><!--[if mso]><p class="b c">2</p><![endif]-->`,
  )
  given("plain.html", "<p>{"Hello. ".repeat(150)}</p>")
  given("out/plain.html", "earlier")
  given("out/other.html", "other")
  expect run_with("--embedded mail/welcome.html receipt.html plain.html -w 600 -o out") == 0

  expect saved("out/welcome.html").starts_with(`<style>.a,.c{color:red}.b{color:blue}</style><p`)
  expect saved("out/receipt.html") == saved("receipt.html")
  expect saved("out/plain.html") == saved("plain.html") and saved("out/other.html") == "other"
  expect Stdout.out == """
    mail/welcome.html: 109 -> 99 bytes (blocks: 1 done, 0 left)
    receipt.html: 120 -> 120 bytes (blocks: 1 done, 0 left)
    plain.html: 1,057 -> 1,057 bytes (blocks: 0 done, 0 left)
    Original:    1,286 bytes
    Old module:  1,286 bytes
    New total:   1,276 bytes
    Untouchable: 0 rules kept
    Styles:      the same for 7 elements in 3 messages, at 600px

    """
}

test "no copy is written if the messages can't be read, or can't all go in the folder" {
  for name in ["en/m.html", "fr/m.html", "a.html", "mail/b.html"] { given(name, one_rule) }
  (arguments, message) = each(
    ("en/m.html fr/m.html -o out", "en/m.html and fr/m.html have the same file name"),
    ("a.html mail/b.html -o ./mail", "./mail/b.html would overwrite mail/b.html"),
    ("a.html gone.html -o out", "gone.html: no such file or folder"),
    ("a.html latin1.html -o out", "latin1.html: it isn't UTF-8 text"),
    ("-o out", "too few arguments for MESSAGE...: expected at least 1 (see --help)"),
  )
  expect_refusal("--embedded -w 600 {arguments}", 2, message)
}

test "no copy is written if a later message can't be checked" {
  given("a.html", one_rule)
  given(
    "b.html",
    three_rules
      + `<p class="a">1</p><p class="c">2</p>`
      + "\n"
      + `<p class="b {% if x %}c{% endif %}">3</p>`,
  )
  expect_refusal(
    "--embedded -w 600 a.html b.html -o out",
    1,
    "no copy was written, because the <p> at b.html:2 can't be checked: its class has a template tag",
  )
}

test "no copy is written if a block's new text is wrong" {
  (merged, reason) = each(
    (`p{top:0}`, "it changes the <p> at m.html:1, at width 600"),
    (`.a{`, "it can't be read back"),
  )
  given("m.html", one_rule)
  OldModule.merge.answer_next(merged)
  expect_refusal(
    "--embedded -w 600 a.html m.html -o out",
    1,
    "no copy was written, because m.html can't be confirmed with a block's new text: {reason}",
  )
}

test "no copy is written if the old module fails" {
  given("m.html", one_rule)
  with OldModule = Broken {} {
    expect_refusal(
      "--embedded -w 600 a.html m.html -o out",
      1,
      "no copy was written, because m.html can't be confirmed: the old module failed: out of order",
    )
  }
}

test "a copy that can't be written is reported" {
  given("taken/a.html/inside", "")
  given("locked/other", "")
  Fs.denied = ["locked/a.html"]
  (out, message) = each(
    ("a.html", "a.html: it isn't a folder"),
    ("a.html/out", "a.html/out: it isn't a folder"),
    ("taken", "taken/a.html: it's a folder"),
    ("locked", "locked/a.html: access is denied"),
    ("gone/..", "gone/..: no such file or folder"),
  )
  expect_refusal("--embedded -w 600 a.html -o {out}", 3, message)
}

test "no copy is left half written, whenever the disk fails, fills up or loses power" {
  names: List<Text> = ["m.html", "n.html"]
  for name in names { given(name, one_rule) }
  given("out/m.html", "earlier")
  step = each(0..16)
  trouble = each("failure", "full", "power")
  match trouble {
    "failure" => Fs.failing_changes = [step]
    "full" => Fs.free_bytes = 8 * step
    else => Disk.power_loss_after = step + 1  // With 0, it would be off from the start.
  }

  exit_code = run_with("--embedded m.html n.html -w 600 -o out")
  if trouble == "power" { Disk.restart(each(0..4)) }

  whole = one_rule.replace(`.a { color: red }`, `.a{color:red}`)
  if exit_code == 0 {
    expect saved("out/m.html") == whole and saved("out/n.html") == whole
  } else {
    expect exit_code == 3 and Stdout.out == ""
    expect saved("out/m.html") == "earlier" or saved("out/m.html") == whole
    expect not Fs.files.has("out/n.html") or saved("out/n.html") == whole
  }

  expect names.all(name => saved(name) == one_rule)
}

fn draw_message_with_blocks(edit rng: random.Rng) -> Drawn {
  loop {
    message = draw_message(edit rng)
    if 2 <= message.sheets.size <= 4 { return message }
  }
}

fn with_texts(message: Drawn, texts: [Text]) -> Text {
  var html = copy message.html
  for at, span in reverse message.sheets {
    html = html[..span.start] + texts[at] + html[span.end..]
  }

  html
}

// Joins the rules of the blocks that a client shows, each of which has a bit in `shown`.
fn rules_shown(blocks: [List<Rule>], shown: Int) -> List<Rule> {
  var rules = List<Rule>()
  for at, block in blocks {
    if (shown >> at) % 2 == 1 { rules.extend(block) }
  }

  rules
}

test "a drawn message gets the first form's text in each block, and keeps its settings whichever are dropped" (
  seed: u64,
) {
  set_time_limit(120s)
  var rng = random.new(seed)
  message = draw_message_with_blocks(edit rng)
  sheets = List.filled_by(message.sheets.size, _ => draw_sheet(edit rng, [message]))
  var is_left = List.filled_by(sheets.size, _ => rng.below(4) == 0)
  texts =
    List.filled_by(sheets.size, at => sheets[at].text + if is_left[at] { `/*{%*/` } else { "" })
  html = with_texts(message, texts)
  width = telling_widths[rng.below(telling_widths.size)]

  var new_texts = copy texts, old_texts = copy texts, marked = 0, named = 0
  for at, text in texts {
    if is_left[at] { continue }
    expect run_on(text, html, width) == 0
    if saved("out.css").contains(`{#`) or text.contains(`{#`) {
      is_left[at] = true
      named += 1
      continue
    }

    new_texts[at] = saved("out.css")
    old_texts[at] = OldModule.merge(text)
    marked += sheets[at].rules.count(rule => rule.untouchable_text is not none)
  }

  expect logged().size == named
  given("m.html", html)
  printed = Stdout.out.size
  expect run_with("--embedded m.html -w {width} -o out") == 0
  shorter = saved("out/m.html")
  expect shorter == with_texts(message, new_texts)

  old_size = with_texts(message, old_texts).size
  expect shorter.size <= old_size <= html.size
  left = is_left.count(is_so => is_so)
  expect logged().size == named + left
  expect Stdout.out[printed..].lines()[..5] == [
    "m.html: {html.size.with_commas()} -> {shorter.size.with_commas()} bytes (blocks: {texts.size - left} done, {left} left)",
    "Original:    {html.size.with_commas()} bytes",
    "Old module:  {old_size.with_commas()} bytes",
    "New total:   {shorter.size.with_commas()} bytes",
    "Untouchable: {marked.with_noun("rule", "rules")} kept",
  ]

  selectors = Map.of_pairs(
    sheets.flat_map(drawn => drawn.selectors.map((text, selector) => (copy text, copy selector)))
  )
  before = sheets.map(drawn => copy drawn.rules)
  after = new_texts.map(text => reader.read(text))
  for shown in 0..1 << sheets.size {
    expect styles_in(message, rules_shown(after, shown), selectors, width)
      == styles_in(message, rules_shown(before, shown), selectors, width)
  }
}
