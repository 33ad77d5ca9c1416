import random

const page = `<div class=a><p class="b c"><i id=d></i></p><p class=b></div><p class=c><i class=a>`

const selectors: List<Text> = [
  "p", "*", ".a", ".b", "p.c", "#d", ".a p", ".b > i", ".unused", "i:hover",
]

const settings: List<Text> = [
  "color: red", "color: #123456", "margin: 0 auto", "margin-top: 0", "top: 0",
]

const conditions: List<Text> = ["(max-width: 600px)", "screen and (min-width: 600px)", "print"]

fn some_of(edit rng: random.Rng, choices: [Text], most: Int) -> List<Text> {
  rng.sample(choices, 1 + rng.below(most))
}

fn random_rule(edit rng: random.Rng) -> Text {
  rule =
    "{some_of(edit rng, selectors, 2).join(", ")} \{ {some_of(edit rng, settings, 3).join("; ")} }"
  match rng.below(10) {
    0 => "/* keep */ {rule}"
    1 | 2 => "@media {conditions[rng.below(conditions.size)]} \{ {rule} }"
    else => rule
  }
}

fn shrink_page(text: Str) -> Outcome {
  shrink(text, [Message { name: "page", html: page }], [599, 600, 601])
}

// `shrink` fails if either resolver sees a difference, so this tests that it never has to give up.
test "every sheet gets an answer that's no longer than the old module's" (seed: u64) {
  var rng = random.new(seed)
  text = List.filled_by(rng.below(20), _ => random_rule(edit rng)).join("\n")
  expect shrink_page(text).text.size <= OldModule.merge(text).size
}

// Sharing the font saves the most at first, but then each selector has to be written twice.
test "where the greedy search loses to plain merging, the merged sheet is used" {
  text = List.filled_by(16, n => ".card-{n + 10}\{font-family:Verdana;top:{n / 2}00px}").join("")
  page_of_cards = List.filled_by(16, n => "<p class=card-{n + 10}>").join("")
  messages = [Message { name: "cards", html: page_of_cards }]
  (rules, merged) = (reader.read(text), OldModule.merge(text))

  expect sheet.write(
    search.regroup(rules, find_targets(selectors_in(rules), readings_of(messages)))
  ).size > merged.size
  expect shrink(text, messages, [600]).text == merged
}

// The search never drops a setting, so it can't match this by itself.
test "an old module that drops overridden settings still sets the limit" {
  OldModule.merge.answer_next(`p{top:1}`)
  expect shrink_page(`p{top:0;top:1}`).text == `p{top:1}`
}

test "the search goes on from the old module's sheet if that's shorter" {
  OldModule.merge.answer_next(`p{top:1}i{top:1}`)
  expect shrink_page(`p{top:0;top:2;top:1}i{top:3;top:4;top:1}`).text == `p,i{top:1}`
}

test "elements that only Outlook shows keep their settings too" {
  text = `.a{color:red}.b{color:blue}.c{color:red}`
  plain = `<p class=a><p class=b><p class=c>`
  html = plain + `<!--[if mso]><p class="a b"><p class="b c"><![endif]-->`
  expect shrink(text, [Message { name: "plain", html: plain }], [600]).text.size < text.size
  expect shrink(text, [Message { name: "conditional", html }], [600]).text == text
}

// Only in Outlook are the last two paragraphs children of the <div>.
test "an element keeps its settings where Outlook skips its parent" {
  text = `.a{color:red}div>.b{color:blue}.c{color:red}`
  plain = `<div><p class=b></p><center><p class="a b"></p><p class="b c"></p></center></div>`
  html = plain.replace("<center>", "<!--[if !mso]><!-- --><center><!--<![endif]-->")
  expect shrink(text, [Message { name: "plain", html: plain }], [600]).text.size < text.size
  expect shrink(text, [Message { name: "conditional", html }], [600]).text == text
}

test "an element keeps its settings under any condition that some Outlook meets" {
  condition = each("if (gte mso 9)&(!mso 15)", "if (mso)|(!vml)", "IF MSO")
  text = `.a{color:red}.b{color:blue}.c{color:red}`
  html = `<p class=a><p class=b><p class=c>`
    + "<!--[{condition}]><p class='a b'><p class='b c'><![endif]-->"
  expect shrink(text, [Message { name: "conditional", html }], [600]).text == text
}

test "an element keeps its settings under any condition that makes some Outlook skip its parent" {
  center = each(
    "<!--[if !(gte mso 9)]><!--><center><!--<![endif]-->",
    "<!--[if false]><!--><center><!--<![endif]-->",
    "<![if lt mso 15]><center><![endif]>",
  )
  text = `.a{color:red}div>.b{color:blue}.c{color:red}`
  html = "<div><p class=b></p>{center}<p class='a b'></p><p class='b c'></p></div>"
  expect shrink(text, [Message { name: "conditional", html }], [600]).text == text
}

fn break_page(text: Str, plain: Outcome, max_line: Int?, room: Size) -> Outcome {
  break_lines(text, plain, [Message { name: "page", html: page }], [599, 600, 601], max_line, room)
}

test "line feeds are added from the start, for as long as there's room" {
  text = `p{top:0}i{top:1}.a{top:2}`
  (room, expected, lacks_room) = each(
    (0, `p{top:0}i{top:1}.a{top:2}`, true),
    (1, `p{top:0}|i{top:1}.a{top:2}`, true),
    (2, `p{top:0}|i{top:1}|.a{top:2}`, false),
    (3, `p{top:0}|i{top:1}|.a{top:2}`, false),
  )
  plain = shrink_page(text)
  expect break_page(text, plain, 10, room)
    == Outcome { ..plain, text: expected.replace("|", "\n"), lacks_room }
  expect break_page(text, plain, none, room) == plain
}

test "a text with line feeds is confirmed again" {
  text = `p{top:0}i{top:1}`
  plain = shrink_page(text)
  OldModule.resolve.answer_next([])
  expect break_page(text, plain, 10, 1) fails Difference { .. }
}

test "every sheet is still confirmed with its line feeds" (seed: u64) {
  var rng = random.new(seed)
  text = List.filled_by(rng.below(20), _ => random_rule(edit rng)).join("\n")
  plain = shrink_page(text)
  room = rng.below(10)
  broken = break_page(text, plain, 1 + rng.below(100), room).text
  expect broken.replace("\n", "") == plain.text and broken.size <= plain.text.size + room
}
