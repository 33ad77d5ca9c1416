import random { Rng }
import ./conditions { Client }
import ./drawn_messages { one_of }
import ./found_elements { find_elements }
import ./old_module { Mode, OldModule, Reading }
import ./shrink { Message }

// Lists each element that Outlook has in the <div>, with its line.
fn shown(content: Str) -> Text {
  html = "<div>{content}</div>"
  client = Client { mso: 16, ie: none, meets_unknown: true }
  answers =
    verdicts(html)[0].map(other => Verdict { ..other, is_met: client.meets(other.condition) })
  find_elements(Reading { html, verdicts: answers }, ["div *"])
    .filter(element => not element.selectors.is_empty())
    .map(element => "{element.tag}:{element.line}")
    .join(" ")
}

test "a message with no conditions isn't read again" {
  expect verdicts(`<p><!-- [a note] --><![CDATA[ ]]>`).is_empty()
}

test "Outlook shows what's meant for it" {
  (opening, closing) = each(
    ("<!--[if mso]>", "<![endif]-->"),
    ("<!--[if (gte mso 9)|(IE)]>", "<![endif]-->"),
    ("<!--[if !IE]><!-->", "<!--<![endif]-->"),
    ("<![if mso]>", "<![endif]>"),
  )
  expect shown("{opening}\n<b></b>{closing}<i>") == "b:2 i:2"
}

test "Outlook skips what's meant for other clients, up to the end that matches" {
  (opening, closing) = each(
    ("<!--[if !mso]><!-->", "<!--<![endif]-->"),
    ("<!--[if !mso]><!-- -->", "<!--<![endif]-->"),
    ("<!--[if (!IE)&!(MSO)]><!-->", "<!--<![endif]-->"),
    ("<![if !vml]>", "<![endif]>"),
  )
  inside = each("", "<!-- a note -->", "<!--[if IE]><u></u><![endif]-->")
  expect shown("{opening}{inside}\n<b></b>{closing}<i>") == "i:2"
}

test "a condition still works if it's a little misspelled" {
  opening =
    each("<!--[if !mso]-->", "<!--[if !mso] ><!-->", `<!--[if !mso]\><!-->`, "<!--[if !mso]<!-->")
  closing = each("<!--[endif]-->", "<!--\t<![endif] -->", "<![endif mso]>", "<!-- End <![endif]-->")
  expect shown("{opening}<b></b>{closing}<i></i><!--[if mso]><u><![endif]-->") == "i:1 u:1"
}

test "a comment that only begins like an opening or an ending is neither" {
  comment = each(
    "<!--[if !mso] hides this from Outlook -->",
    "<!--[if needed]-->",
    "<!--[iframe goes here]-->",
    "<!--[endif] ends it -->",
    "<!-- Write <!--[if !mso]> and <![endif]-->",
  )
  expect shown("{comment}<b></b><![if !mso]>{comment}<u></u><![endif]><i>") == "b:1 i:1"
}

test "a condition with no ending runs to the end of the message" {
  expect shown("<i></i><![if !mso]><b></b><!--[if mso]><u></u><![endif]--><s>") == "i:1"
}

test "raw text that a skipped comment leaves open doesn't reach the next part" {
  expect shown("<!--[if IE]><textarea><![endif]--><i></i><!--[if IE]></textarea><![endif]-->")
    == "i:1"
}

test "in SVG, a <title> has no raw text to hide a condition in" {
  (before, after) =
    each(("<svg><![if !mso]>", "<![endif]></svg>"), ("<![if !mso]><svg>", "</svg><![endif]>"))
  html = "{before}<title/>{after}<i></i><![if !mso]><title></title><![endif]>"
  expect shown(html).ends_with("i:1")
  expect shown("<svg><title/><![if !mso]><g/><![endif]></svg>") == "svg:1 title:1"
}

test "clients that read a message alike share one reading" {
  expect verdicts(`<!--[if mso]><b><![endif]-->`) == [
    [Verdict { condition: " mso", is_met: true }],
    [Verdict { condition: " mso", is_met: false }],
  ]
}

// test/growth.py divides its times by these counts.
test "conditions that tell more clients apart give more readings, up to 49 in each mode" {
  telling =
    "mso 12,mso 14,mso 15,mso 16,IE 5,IE 6,IE 7,IE 8,mso 9,mso 10,mso,IEMobile".split(',').list()
  (count, readings) = each((8, 10), (9, 15), (10, 20), (11, 25), (12, 49))
  html = telling[..count].map(condition => "<!--[if {condition}]><![endif]-->").join("")
  expect shrink.readings_of([Message { name: "m.html", html }]).size == 2 * readings
}

test "a condition that we can't work out is tried both ways" {
  condition = each("!supportLists", "IE 5.5", "(mso", "mso &", "mso or ie", "", "(".repeat(100_000))
  html = "<!--[if {condition}]><b><![endif]-->"
  found = verdicts(html).map(answers => OldModule.elements(Reading { html, verdicts: answers }))
  expect found.map(elements => elements.any(element => element.tag == "b")).sorted()
    == [false, true]
}

// The reader fails if it cuts out a condition's text differently, since it then has no verdict.
test "the reader finds a verdict for every opening, however it's spelled" (seed: u64) {
  var rng = random.new(seed)
  scraps = "<!--[if|<![IF|<!----[if|<!| mso|!IE|é|]>|]|>|--|\n|<![endif]-->"
  html = "<![if true]>" + List.filled_by(4, _ => draw_scraps(edit rng, scraps)).join("")
  for answers in verdicts(html) {
    expect OldModule.elements(Reading { html, verdicts: answers }) succeeds
  }
}

// Each test as it's written, and the mail clients that pass it: Outlook 2007, 2010, 2013 and 2016
// (a to d), Outlook 2003 over Internet Explorer 6 (e), and another client over version 9 (f).
const known_tests: List<(Text, Text)> = [
  ("mso", "abcde"),
  ("MSO 15", "c"),
  ("gte mso 9", "abcde"),
  ("gte mso 15", "cd"),
  ("gt mso 12", "bcd"),
  ("lt mso 14", "ae"),
  ("lte  mso 11", "e"),
  ("IE", "ef"),
  ("lt IE 9", "e"),
  ("vml", "abcdef"),
  ("gte vml 1", "abcdef"),
  ("true", "abcdef"),
  ("false", ""),
]

// Returns a condition, and whether this client meets it.
fn draw_condition(edit rng: Rng, client: Str, depth: Int) -> (Text, Bool) {
  if depth == 0 or rng.below(3) == 0 {
    (text, passing) = known_tests[rng.below(known_tests.size)]
    is_met = passing.contains(client)
    return if rng.below(4) == 0 { ("!{text}", not is_met) } else { (text, is_met) }
  }

  (left, meets_left) = draw_condition(edit rng, client, depth - 1)
  (right, meets_right) = draw_condition(edit rng, client, depth - 1)
  match rng.below(3) {
    0 => ("!({left})", not meets_left)
    1 => ("({left})&({right})", meets_left and meets_right)
    else => ("( {left} ) | {right}", meets_left or meets_right)
  }
}

// Returns some markup, and the tags in it that this client shows.
fn draw_conditional(edit rng: Rng, client: Str, depth: Int) -> (Text, List<Text>) {
  var html = "", tags = List<Text>()
  for _ in 0..rng.below(4) {
    tag = "x{rng.below(1000)}"
    html.add("<{tag}></{tag}>")
    tags.push(tag)
    if depth == 0 { continue }

    (condition, is_met) = draw_condition(edit rng, client, 2)
    (inside, inner_tags) = draw_conditional(edit rng, client, depth - 1)
    opening = "[{one_of(edit rng, ["if", "if", "IF"])} {condition}]>"
    html.add(match rng.below(3) {
      0 => "<!--{opening}{inside}<![endif]-->"
      1 => "<!--{opening}<!-->{inside}<!--<![endif]-->"
      else => "<!{opening}{inside}<![ENDIF]>"
    })

    if is_met { tags.append(inner_tags) }
  }

  (html, tags)
}

test "whatever a client shows of drawn conditions is one of the readings that are compared" (
  seed: u64,
) {
  var rng = random.new(seed)
  client = one_of(edit rng, ["a", "b", "c", "d", "e", "f"])
  (html, tags) = draw_conditional(edit rng, client, 2)
  readings = shrink.readings_of([Message { name: "drawn", html }])
  for mode in Mode.all {
    expect readings
      .filter(reading => reading.mode == mode)
      .any(reading => find_elements(reading, [])[3..].map(element => element.tag) == tags)
  }
}

// Lists the different trees that mail clients make of a message.
fn trees_of(html: Str) -> Set<List<(Text, Int, Size?)>> {
  Set.of(shrink.readings_of([Message { name: "drawn", html }]).map(reading => {
    OldModule.elements(reading).map(element => (copy element.tag, element.line, element.parent))
  }))
}

// Markup in which the @ is only text.
const holders: List<Text> = [
  `<!-- @ -->`,
  `<!-- Use @ here. -->`,
  `<img alt="a > @">`,
  `<img alt='@' title="'">`,
  `<textarea></b>@</textarea>`,
  `<STYLE/>/* @ */</style >`,
  `<title>@</title>`,
  `<script><!--<script></script>@--></script>`,
  `<svg><title/><![CDATA[ > @ ]]><foreignObject><style>@</style></foreignObject></svg>`,
]

const mentions: List<Text> = [
  "<![if !mso]>",
  "<!--[if !mso]>",
  "<!--[IF false]><!",
  "<!--[if mso]><u>",
  "<![endif]>",
  "<![if IE]><u><![endif]>",
  "<![endif]> ends <![if !mso]>",
]

// Returns markup with real conditions, and with text wherever there's an @.
fn draw_with_holders(edit rng: Rng, depth: Int) -> Text {
  var html = ""
  for _ in 0..rng.below(4) {
    html.add("<x{rng.below(1000)}>{holders[rng.below(holders.size)]}")
    if depth == 0 { continue }

    opening = "[if {draw_condition(edit rng, "a", 1).0}]>"
    inside = draw_with_holders(edit rng, depth - 1)
    html.add(one_of(edit rng, [
      "<!--{opening}{inside}<![endif]-->",
      "<!--{opening}<!-->{inside}<!--<![endif]-->",
      "<!--{opening}<!-- -->{inside}<!-- <![endif]-->",
      "<!{opening}{inside}<![endif]>",
    ]))
  }

  html
}

test "no client's elements depend on what a comment, an attribute or raw text says" (seed: u64) {
  var rng = random.new(seed)
  pieces = draw_with_holders(edit rng, 2).split('@').list()
  var html: Text = pieces[0]
  for piece in pieces[1..] { html.add(mentions[rng.below(mentions.size)] + piece) }
  expect trees_of(html) == trees_of(pieces.join("<u>"))
}

// Nothing here ends what a skipped part leaves open.
const shown_scraps = "<p>|</p>|<b>|<a>|</b>|<div>|</div>|<table>|<td>|</table>|<svg>|</svg>|Hi|\n"

const skipped_scraps =
  "{shown_scraps}|\n|\r\n| |<template>|<select>|<p id=\{\{a}}>|<style>|<textarea>|<title/>|<p|<"

fn draw_scraps(edit rng: Rng, scraps: Str) -> Text {
  choices = scraps.split('|').list()
  List.filled_by(rng.below(6), _ => one_of(edit rng, choices)).join("")
}

test "a client finds the same elements, on the same lines, with a comment for each part that it skips" (
  seed: u64,
) {
  var rng = random.new(seed), html = "", commented = ""
  for _ in 0..1 + rng.below(4) {
    before = draw_scraps(edit rng, shown_scraps)
    part = draw_scraps(edit rng, skipped_scraps)
    html.add(
      before + one_of(edit rng, [
        "<!--[if false]>{part}<![endif]-->",
        "<!--[if false]>{part}<p title='<![endif]-->",
        "<!--[if false]><!-->{part}<!--<![endif]-->",
        "<!--[if false]><!-->{part}<!-- End <![endif]-->",
        "<![if false]>{part}<![endif]>",
      ])
    )
    commented.add("{before}<!--{"\n".repeat(part.count("\n"))}-->")
  }

  last = draw_scraps(edit rng, shown_scraps)
  message = Message { name: "drawn", html: html + last }
  mode = each(Mode.all)
  [obeying] = shrink.readings_of([message])
      .filter(reading => reading.mode == mode and reading != message.reading(mode)) else {
    panic("every client that obeys conditions skips those parts")
  }

  expect OldModule.elements(obeying) == OldModule.elements(Reading { html: commented + last, mode })
}
