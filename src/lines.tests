import random
import ./drawn_messages { one_of }

// Shows each added line feed as a bar.
fn broken(sheet: Str, max_line: Int) -> Text {
  var text: Text = sheet
  for feed in reverse plan_feeds(sheet, max_line) { text.insert(feed, "|") }
  text
}

test "a line is only broken where it would pass the limit" {
  (max_line, expected) = each(
    (Int.max_value(), `a{top:0}b{top:1}i{top:2}`),
    (24, `a{top:0}b{top:1}i{top:2}`),
    (23, `a{top:0}b{top:1}|i{top:2}`),
    (16, `a{top:0}b{top:1}|i{top:2}`),
    (15, `a{top:0}|b{top:1}|i{top:2}`),
    (1, `a{top:0}|b{top:1}|i{top:2}`),
  )
  expect broken(`a{top:0}b{top:1}i{top:2}`, max_line) == expected
}

test "a line feed only goes after a rule or an @media block, and never inside an untouchable one" {
  expected = each(
    "",
    `a{top:0}`,
    `@media all{a{top:0}|b{top:1}|}|i{top:2}`,
    `a{content:"}";b:url(});c:\};d:({})}|b{top:1}`,
    `@import url(a);@layer b;a{top:0}`,
    `/* keep */ /* } */ a { top: 0 }|a[b="}"]{top:0}|b{top:1}`,
    `@media print{a{top:0}b{top:1}}|@keyframes k{from{top:0}to{top:1}}|i{top:2}`,
    `@media all{@media all{a{top:0}b{top:1}}|}`,
    "\u{feff}\u{feff}a\{top:0}|b\{top:1}",
  )
  expect broken(expected.replace("|", ""), 1) == expected
}

test "a rule's own line feeds end its lines, and its carriage returns don't" {
  (max_line, expected) = each(
    (17, "a\{top:0}a:hover \{\n  top: 0\n}b\{top:1}i\{top:2}"),
    (16, "a\{top:0}|a:hover \{\n  top: 0\n}b\{top:1}|i\{top:2}"),
    (17, "a\{top:0}|a:hover \{\r\n  top: 0\r\n}b\{top:1}i\{top:2}"),
  )
  expect broken(expected.replace("|", ""), max_line) == expected
}

test has_long_line {
  "", 1         => false
  "ab\ncd\n", 2 => false
  "abc\nd", 2   => true
  "a\nbcd", 2   => true
  "ab\r\n", 2   => true
  "éa", 2       => true
}

// Each of these has its only place for a line feed at its end.
const rules: List<Text> = [
  `a{top:0}`,
  `.a,.b{content:"é}";color:red}`,
  `@import "a";p{top:0}`,
  "a:hover \{\r\n  top: 0\r\n}",
  "/* keep */\na \{ top: 0 }",
  "p\{content:'a\\\nb'}",
  "@media print \{ a \{ top: 0 }\n\nb \{ top: 0 } }",
]

// A plain model, for a sheet that has already been cut at each place. A line feed goes before a
// piece if the line would otherwise pass the limit.
fn slowly_broken(pieces: [Text], max_line: Int) -> Text {
  var text = ""
  for piece in pieces {
    line = text.split('\n').list().reversed()[0].size + piece.cut('\n').0.size
    if not text.is_empty() and line > max_line { text.add("\n") }
    text.add(piece)
  }

  text
}

test "a drawn sheet is broken where a plain model breaks it, and keeps its rules" (seed: u64) {
  var rng = random.new(seed), pieces = List<Text>()
  for _ in 0..rng.below(12) {
    is_in_media = rng.below(4) == 0
    pieces.push("{if is_in_media { `@media all{` } else { "" }}{one_of(edit rng, rules)}")
    if is_in_media {
      pieces.extend(List.filled_by(rng.below(3), _ => one_of(edit rng, rules)))
    }

    if is_in_media { pieces.push("}") }
  }

  sheet = pieces.join("")
  max_line = 1 + rng.below(80)
  text = add_feeds(sheet, plan_feeds(sheet, max_line))
  expect text == slowly_broken(pieces, max_line)
  expect reader.read(text) == reader.read(sheet)
  expect has_long_line(text, max_line) == text.split('\n').any(line => line.size > max_line)
}
