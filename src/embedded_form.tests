// The whole command, with --embedded. both_forms/ has its tests of the topics that the forms share.
import random
import ./drawn_messages { Drawn, draw_message }
import ./drawn_sheets { draw_sheet, styles_in, telling_widths }
import ./main {
  Broken, expect_refusal, given, logged, one_rule, run_on, run_with, saved, three_rules,
}
import ./old_module { OldModule }
import ./reader
import ./sheet { Rule }

with main

// What is written.

const loose_block = "\r\n.a \{ color: red }\r\n.b \{ color: blue }\r\n.c \{ color: red }\r\n"

fn cafe_message(block: Str) -> Text {
  "\u{feff}<!DOCTYPE html>\r\n<html><head><title>Café</title><style type=\"text/css\">{block}"
    + "</style></head>\r\n"
    + `<body><p class="a">1</p>  <p class="b" style="color: green">{{name}}</p><p class="c">3</p>`
    + "</body></html>\r\n"
}

test "a copy is written with a shorter block, which then can't be shortened again" {
  given("m.html", cafe_message(loose_block))
  expect run_with("--embedded m.html -w 320 -w 600 -o out") == 0
  expect run_with("--embedded out/m.html -w 600 -o again/deep") == 0

  expect saved("m.html") == cafe_message(loose_block)
  expect saved("out/m.html") == cafe_message(`.a,.c{color:red}.b{color:blue}`)
  expect saved("again/deep/m.html") == saved("out/m.html")
  expect logged().is_empty()
  expect Stdout.out == """
    m.html: 258 -> 228 bytes (blocks: 1 done, 0 left)
    Original:    258 bytes
    Old module:  238 bytes
    New total:   228 bytes
    Untouchable: 0 rules kept
    Styles:      the same for 8 elements in 1 message, at 320px, 600px
    out/m.html: 228 -> 228 bytes (blocks: 1 done, 0 left)
    Original:    228 bytes
    Old module:  228 bytes
    New total:   228 bytes
    Untouchable: 0 rules kept
    Styles:      the same for 8 elements in 1 message, at 600px

    """
}

test "every block is done, and nothing that only looks like one" {
  given(
    "m.html",
    """
      <STYLE>.a \{ color: red }</STYLE>
      <style media="screen">.c \{ color: red } /* keep */ .b \{ top: 0 }</style>
      <!--[if mso]><style>.a \{ color: blue }</style><![endif]-->
      <!--[if !mso]><!--><style>.a \{ top: 0 } .c \{ top: 0 }</style><!--<![endif]-->
      <p class="a" title="<style>.a \{ top: 0 }</style>">1</p><p class="b c">2</p><style> /* none */ </style>

      """,
  )
  expect run_with("--embedded m.html -w 600 -o out") == 0
  expect saved("out/m.html") == """
    <STYLE>.a\{color:red}</STYLE>
    <style media="screen">.c\{color:red}/* keep */ .b \{ top: 0 }</style>
    <!--[if mso]><style>.a \{ color: blue }</style><![endif]-->
    <!--[if !mso]><!--><style>.a,.c\{top:0}</style><!--<![endif]-->
    <p class="a" title="<style>.a \{ top: 0 }</style>">1</p><p class="b c">2</p><style></style>

    """
  expect Stdout.out == """
    m.html: 346 -> 310 bytes (blocks: 4 done, 0 left)
    Original:    346 bytes
    Old module:  310 bytes
    New total:   310 bytes
    Untouchable: 1 rule kept
    Styles:      the same for 6 elements in 1 message, at 600px

    """
}

test "the blocks that are left are named, unless they're marked, and the run goes on" {
  html = """
    <style data-keep>a:hover \{ color: red }</style>
    <style>
    .a \{ top: 0 }
    .a \{ *zoom: 1 }
    </style>
    <style>/* \{% if sale %} */ .a \{ color: red } /* \{% endif %} */</style>
    <style type="text/less">.a \{ top: 0 }</style>
    <style type="TEXT/CSS">.a \{ left: 0 }</style>
    <p class="a">1</p><svg><style>.a \{ fill: red }</style></svg>

    """
  given("m.html", html)
  expect run_with("--embedded m.html -w 600 -o out") == 0
  expect saved("out/m.html") == html.replace(`.a { left: 0 }`, `.a{left:0}`)
  expect logged() == [
    "smaller-styles: m.html:4: a block was left as it is: expected a setting, such as color: red",
    `smaller-styles: m.html:6: a block was left as it is: its text has {%`,
    "smaller-styles: m.html:7: a block was left as it is: its type isn't text/css",
    "smaller-styles: m.html:9: a block was left as it is: it's part of SVG or MathML",
  ]
  expect Stdout.out == """
    m.html: 319 -> 315 bytes (blocks: 1 done, 5 left)
    Original:    319 bytes
    Old module:  315 bytes
    New total:   315 bytes
    Untouchable: 0 rules kept
    Styles:      the same for 8 elements in 1 message, at 600px

    """
}

test "each message is shortened for its own elements, and replaces only its earlier copy" {
  given("mail/welcome.html", three_rules + `<p class="a">1</p><p class="b">2</p><p class="c">3</p>`)
  given(
    "receipt.html",
    three_rules + `<p class="a b">1</p><!--[if mso]><p class="b c">2</p><![endif]-->`,
  )
  given("plain.html", "<p>{"Hello. ".repeat(150)}</p>")
  given("out/plain.html", "earlier")
  given("out/other.html", "other")
  expect run_with("--embedded mail/welcome.html receipt.html plain.html -w 600 -o out") == 0

  expect saved("out/welcome.html").starts_with(`<style>.a,.c{color:red}.b{color:blue}</style><p`)
  expect saved("out/receipt.html") == saved("receipt.html")
  expect saved("out/plain.html") == saved("plain.html") and saved("out/other.html") == "other"
  expect Stdout.out == """
    mail/welcome.html: 109 -> 99 bytes (blocks: 1 done, 0 left)
    receipt.html: 120 -> 120 bytes (blocks: 1 done, 0 left)
    plain.html: 1,057 -> 1,057 bytes (blocks: 0 done, 0 left)
    Original:    1,286 bytes
    Old module:  1,286 bytes
    New total:   1,276 bytes
    Untouchable: 0 rules kept
    Styles:      the same for 7 elements in 3 messages, at 600px

    """
}

// What stops a run.

test "no copy is written if the messages can't be read, or can't all go in the folder" {
  for name in ["en/m.html", "fr/m.html", "a.html", "mail/b.html"] { given(name, one_rule) }
  (arguments, message) = each(
    ("en/m.html fr/m.html -o out", "en/m.html and fr/m.html have the same file name"),
    ("a.html mail/b.html -o ./mail", "./mail/b.html would overwrite mail/b.html"),
    ("a.html gone.html -o out", "gone.html: no such file or folder"),
    ("a.html latin1.html -o out", "latin1.html: it isn't UTF-8 text"),
    ("-o out", "too few arguments for MESSAGE...: expected at least 1 (see --help)"),
  )
  expect_refusal("--embedded -w 600 {arguments}", 2, message)
}

test "no copy is written if a later message can't be checked" {
  given("a.html", one_rule)
  given(
    "b.html",
    three_rules
      + `<p class="a">1</p><p class="c">2</p>`
      + "\n"
      + `<p class="b {% if x %}c{% endif %}">3</p>`,
  )
  expect_refusal(
    "--embedded -w 600 a.html b.html -o out",
    1,
    "no copy was written, because the <p> at b.html:2 can't be checked: its class has a template tag",
  )
}

test "no copy is written if a block's new text is wrong" {
  (merged, reason) = each(
    (`p{top:0}`, "it changes the <p> at m.html:1, at width 600"),
    (`.a{`, "it can't be read back"),
  )
  given("m.html", one_rule)
  OldModule.merge.answer_next(merged)
  expect_refusal(
    "--embedded -w 600 a.html m.html -o out",
    1,
    "no copy was written, because m.html can't be confirmed with a block's new text: {reason}",
  )
}

test "no copy is written if the old module fails" {
  given("m.html", one_rule)
  with OldModule = Broken {} {
    expect_refusal(
      "--embedded -w 600 a.html m.html -o out",
      1,
      "no copy was written, because m.html can't be confirmed: the old module failed: out of order",
    )
  }
}

test "a copy that can't be written is reported" {
  given("taken/a.html/inside", "")
  given("locked/other", "")
  Fs.denied = ["locked/a.html"]
  (out, message) = each(
    ("a.html", "a.html: it isn't a folder"),
    ("a.html/out", "a.html/out: it isn't a folder"),
    ("taken", "taken/a.html: it's a folder"),
    ("locked", "locked/a.html: access is denied"),
    ("gone/..", "gone/..: no such file or folder"),
  )
  expect_refusal("--embedded -w 600 a.html -o {out}", 3, message)
}

test "no copy is left half written, whenever the disk fails, fills up or loses power" {
  names: List<Text> = ["m.html", "n.html"]
  for name in names { given(name, one_rule) }
  given("out/m.html", "earlier")
  step = each(0..16)
  trouble = each("failure", "full", "power")
  match trouble {
    "failure" => Fs.failing_changes = [step]
    "full" => Fs.free_bytes = 8 * step
    else => Disk.power_loss_after = step + 1  // With 0, it would be off from the start.
  }

  exit_code = run_with("--embedded m.html n.html -w 600 -o out")
  if trouble == "power" { Disk.restart(each(0..4)) }

  whole = one_rule.replace(`.a { color: red }`, `.a{color:red}`)
  if exit_code == 0 {
    expect saved("out/m.html") == whole and saved("out/n.html") == whole
  } else {
    expect exit_code == 3 and Stdout.out == ""
    expect saved("out/m.html") == "earlier" or saved("out/m.html") == whole
    expect not Fs.files.has("out/n.html") or saved("out/n.html") == whole
  }

  expect names.all(name => saved(name) == one_rule)
}

// Drawn messages.

fn draw_message_with_blocks(edit rng: random.Rng) -> Drawn {
  loop {
    message = draw_message(edit rng)
    if 2 <= message.sheets.size <= 4 { return message }
  }
}

fn with_texts(message: Drawn, texts: [Text]) -> Text {
  var html = copy message.html
  for at, span in reverse message.sheets {
    html = html[..span.start] + texts[at] + html[span.end..]
  }

  html
}

// Joins the rules of the blocks that a client shows, each of which has a bit in `shown`.
fn rules_shown(blocks: [List<Rule>], shown: Int) -> List<Rule> {
  var rules = List<Rule>()
  for at, block in blocks {
    if (shown >> at) % 2 == 1 { rules.extend(block) }
  }

  rules
}

test "a drawn message gets the first form's text in each block, and keeps its settings whichever are dropped" (
  seed: u64,
) {
  set_time_limit(120s)
  var rng = random.new(seed)
  message = draw_message_with_blocks(edit rng)
  sheets = List.filled_by(message.sheets.size, _ => draw_sheet(edit rng, [message]))
  var is_left = List.filled_by(sheets.size, _ => rng.below(4) == 0)
  texts =
    List.filled_by(sheets.size, at => sheets[at].text + if is_left[at] { `/*{%*/` } else { "" })
  html = with_texts(message, texts)
  width = telling_widths[rng.below(telling_widths.size)]

  var new_texts = copy texts, old_texts = copy texts, marked = 0, named = 0
  for at, text in texts {
    if is_left[at] { continue }
    expect run_on(text, html, width) == 0
    if saved("out.css").contains(`{#`) or text.contains(`{#`) {
      is_left[at] = true
      named += 1
      continue
    }

    new_texts[at] = saved("out.css")
    old_texts[at] = OldModule.merge(text)
    marked += sheets[at].rules.count(rule => rule.untouchable_text is not none)
  }

  expect logged().size == named
  given("m.html", html)
  printed = Stdout.out.size
  expect run_with("--embedded m.html -w {width} -o out") == 0
  shorter = saved("out/m.html")
  expect shorter == with_texts(message, new_texts)

  old_size = with_texts(message, old_texts).size
  expect shorter.size <= old_size <= html.size
  left = is_left.count(is_so => is_so)
  expect logged().size == named + left
  expect Stdout.out[printed..].lines()[..5] == [
    "m.html: {html.size.with_commas()} -> {shorter.size.with_commas()} bytes (blocks: {texts.size - left} done, {left} left)",
    "Original:    {html.size.with_commas()} bytes",
    "Old module:  {old_size.with_commas()} bytes",
    "New total:   {shorter.size.with_commas()} bytes",
    "Untouchable: {marked.with_noun("rule", "rules")} kept",
  ]

  selectors = Map.of_pairs(
    sheets.flat_map(drawn => drawn.selectors.map((text, selector) => (copy text, copy selector)))
  )
  before = sheets.map(drawn => copy drawn.rules)
  after = new_texts.map(text => reader.read(text))
  for shown in 0..1 << sheets.size {
    expect styles_in(message, rules_shown(after, shown), selectors, width)
      == styles_in(message, rules_shown(before, shown), selectors, width)
  }
}
