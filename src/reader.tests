import random
import ./drawn_messages { draw_message }
import ./drawn_sheets { draw_sheet }

fn compact(text: Str) -> Text { sheet.write(read(text)) }

fn complaint(text: Str) -> Text {
  _ = read(text) catch e { return "{e.line}:{e.column} {e.message}" }
  "none"
}

test "spaces, comments and empty rules are dropped" {
  expect compact("\u{feff} /* nothing */ ") == ""
  expect compact(`td  .a > b , .c/**/.d { COLOR : Red ;; --Gap: 0  1px; } .e { }`)
    == `td .a>b,.c.d{color:Red;--Gap:0 1px}`
}

test "neighboring @media blocks with one condition are joined" {
  text = `
    @MEDIA screen and ( max-width : 600px ) { a { top: 0 } }
    @media screen and (max-width:600px) { b { top: 1 } }
    i { top: 2 }
    `
  expect compact(text) == `@media screen and (max-width:600px){a{top:0}b{top:1}}i{top:2}`
}

test "a condition gives a range of widths" {
  media =
    read(`@media (min-width:300px) and (max-width:600px) and (min-width:9px){a{top:0}}`)[0].media
  expect media.min_width == 300 and media.max_width == 600
}

test "marked rules, and all that's outside the language, keep their text" {
  text = each(
    `/* keep */ .a { color : red ; }`,
    `/*KEEP*/ /* why */ .a { }`,
    `.a { /* keep */ color: red }`,
    `.a, a:hover { color: red }`,
    `a[title="x, y"] { color: red }`,
    `.1a { color: red }`,
    `a > > b { color: red }`,
    `@import url(a;b.css) ;`,
    `@font-face { font-family: "A" }`,
    `@media (prefers-color-scheme: dark) { a { color: red } }`,
    `@media (max-width: 30em) { a { color: red } }`,
  )
  expect compact(" {text} ") == text
  expect compact("@media all \{ {text} }") == "@media all\{{text}}"
}

test "a mistake is reported with its place" {
  expect complaint("a \{\n  color red }") == "2:3 expected a setting, such as color: red"
  expect complaint(`a { color: }`) == "1:5 this setting has no value"
  expect complaint(`a,, b { top: 0 }`) == "1:3 expected a selector"
  expect complaint(`a { top: 0 } /* keep */`) == "1:14 no rule follows this mark"
  expect complaint(`/* keep */ @media all { }`)
    == "1:1 mark the rules inside this @media block, and not the block"
  expect read(
    each(`a { top: 0`, `a`, `}`, `@media all { a { top: 0 }`, `a { b:hover { top: 0 } }`)
  ) fails scan.ParseError { .. }
}

const sample =
  `/* keep */ a { top: 0 } @media (max-width: 9px) { .b > i, #c { x: url(é) "\"" } } @a;`

test "a damaged sheet is refused, or reads back as it's written" (position: u8, byte: u8?) {
  var damaged = copy sample.bytes
  at = Int(position) % damaged.size
  if byte is some(new) { damaged[at] = new } else { damaged.truncate(at) }
  rules = read(damaged.utf8_lossy()) catch _ { return }
  expect read(sheet.write(rules)) == rules
}

test "a drawn sheet has just the rules and marks that were drawn" (seed: u64) {
  var rng = random.new(seed)
  message = draw_message(edit rng)
  drawn = draw_sheet(edit rng, [message])
  expect read(drawn.text) == drawn.rules
}

// What a piece of a sheet is to a mail client, and to us.
type Piece = dropped | kept | has_no_braces | must_come_first

const pieces: List<(Text, Piece)> = [
  (`.a{}`, :dropped),
  (`p, #b { ; /* top: 0 */ }`, :dropped),
  (`@media screen { }`, :dropped),
  (`@media (max-width: 9px) { .a { } }`, :dropped),
  (`.a{top:0}`, :kept),
  (`.a{/* keep */}`, :kept),
  (`a:hover{}`, :kept),
  (`@font-face{}`, :kept),
  (`@media print{}`, :kept),
  (`@media all{.a{}@import "inside";}`, :kept),
  (`/* .a{} @import "a"; */`, :has_no_braces),
  (`@charset "utf-8";`, :has_no_braces),
  (`@layer a;`, :has_no_braces),
  (`@imports "{}";`, :has_no_braces),
  (`@import\ a;`, :has_no_braces),
  (`@import url({});`, :must_come_first),
  (`@IMPORT"a";`, :must_come_first),
  (`/* keep */ @import/**/'a';`, :must_come_first),
  (`@\69 mpor\t url(a);`, :must_come_first),
  (`@namespace svg "a";`, :must_come_first),
]

test "a drawn sheet is refused just where an at-rule that clients ignore would come to life" (
  seed: u64,
) {
  var rng = random.new(seed)
  drawn = List.filled_by(rng.below(6), _ => copy pieces[rng.below(pieces.size)])
  text = drawn.map(((written, _)) => copy written).join("\n")

  var is_ignored_before = false, is_ignored_after = false
  for at, (written, piece) in drawn {
    if piece is :dropped | :kept { is_ignored_before = true }
    if piece is :kept { is_ignored_after = true }
    if piece is :must_come_first and is_ignored_before != is_ignored_after {
      expect complaint(text)
        .starts_with("{at + 1}:{written.find_or_end('@') + 1} mail clients ignore")
      return
    }
  }

  expect read(text) == drawn.flat_map(((written, _)) => read(written))
}
