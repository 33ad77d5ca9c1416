import random
import ./drawn_messages { draw_message, draw_selector, path_to }
import ./reader
import ./sheet

test "identical rules are merged, and no others" {
  expect OldModule.merge(`.a { top: 0 } .b { color: red } .c { top: 0 } .d { top: 0; left: 0 }`)
    == `.a,.c{top:0}.b{color:red}.d{top:0;left:0}`
}

test "a rule isn't merged past one that competes with it, or out of its @media block" {
  text = each(
    `.a{color:red}.b{color:blue}.c{color:red}`,
    `.a{margin:0}.b{margin-top:1px}.c{margin:0}`,
    `.a{top:0}@import "b";.c{top:0}`,
    `.a{top:0}@media all{.c{top:0}}`,
    `/* keep */ .a { top: 0 }.c{top:0}`,
  )
  expect OldModule.merge(text) == text
}

test "the old module reads a sheet as we do" {
  text = `
    /* Brand */ TD  .a > b , .c/**/.d { COLOR : Red ;; --Gap: 0/**/1px; } .e { }
    .f { background: URL(data:a;b/*'); content: "} é;  \"" ; width: calc( (1px) ) }
    /* why */ /* Keep */ .g { }  .h { /* keep */ top: 0 }  a:hover, [a="x,y"] { top: 0 }
    @MEDIA only screen and ( max-width : 600px ) { a { top: 0 } @page { top: 0 } }
    @media print { a { top: 0 } }  @import url(a;b) ;
    `
  expect OldModule.merge(text) == sheet.write(reader.read(text))
}

const fragments: List<Text> = [
  "a",
  ".b",
  "#c",
  "*",
  ">",
  ",",
  " ",
  "\n",
  ":",
  ";",
  "\{",
  "}",
  "(",
  ")",
  "\"",
  "\\",
  "/",
  "-",
  "é",
  "url(",
  "/**/",
  "/*keep*/",
  "@a",
  "@media all\{",
  "x:y",
]

// The sheet has no twins to merge, so any difference comes from how it's read.
test "the old module reads a sheet with odd fragments as we do" (edits: [(u8, u8); 2]) {
  var parts: List<Text> = [
    "@media ",
    "all",
    "\{",
    "a",
    ".b",
    "\{",
    "p",
    ":",
    "q",
    "}",
    "}",
    "i",
    "\{",
    "r",
    ":",
    "s",
    "}",
  ]
  for (at, fragment) in edits {
    parts.insert(Int(at) % parts.size, fragments[Int(fragment) % fragments.size])
  }

  text = parts.join("")
  rules = reader.read(text) catch _ { return }
  expect OldModule.merge(text) == sheet.write(rules)
}

// Returns the tags that a selector picks.
fn picked(message: Str, selector: Text) -> Text {
  elements = OldModule.elements(message, [selector])
  elements.filter(element => element.selectors == [selector]).map(element => element.tag).join(" ")
}

test "selectors pick elements by tag, class, id and ancestry" {
  message =
    `<div id=top class="a  b"><p class=a><br><B class=b></B></p><i class></i></div><u class=A>`
  expect picked(message, "*") == "html head body div p br b i u"
  expect picked(message, ".a") == "div p"
  expect picked(message, "DIV#top.b.a") == "div"
  expect picked(message, ".a .b") == "b"
  expect picked(message, "#top>*") == "p i"
  expect picked(message, "div>.a>*") == "br b"
  expect picked(message, each("br *", "p i", "div>b", "p:hover")) == ""
}

test "tags that HTML leaves out are supplied" {
  message = `<![odd]><table><tr><td><p>a<p>b<th>c<tr><td></table><!-- <b> --><div/><i>`
  expect picked(message, "table>tbody>tr>*") == "td th td"
  expect picked(message, "td>p") == "p p"
  expect picked(message, "div>*") == "i"
}

test "an element is in the right place when the tags around it are left out" {
  (message, selector) = each(
    (`<i>`, "html>body>i"),
    (`<head><title>Hi</title><body><i>`, "html>body>i"),
    (`Hi<body class=a><i></i></body></html>`, "body.a>i"),
    (`<body></body></html><i>`, "body>i"),
    (`<table><td><i>`, "table>tbody>tr>td>i"),
    (`<table><col><caption><i>`, "table>caption>i"),
    (`<p><article><i>`, "body>article>i"),
    (`<dl><dt><dd><i>`, "dl>dd>i"),
    (`<ul><li><ul><li><i>`, "ul>li>ul>li>i"),
    (`<ruby><rp><rt><i>`, "ruby>rt>i"),
  )
  expect picked(message, selector) == "i"
}

test "an end tag that's forgotten, or has nothing to close, is read as a browser reads it" {
  (message, selector) = each(
    (`<table><tr><td><font><td><i>`, "tr>td>i"),
    (`<ul><li><span><li><i>`, "ul>li>i"),
    (`<div><table><tr><td></div><i>`, "td>i"),
    (`<span><div></span><i>`, "span>div>i"),
    (`<li><ul></li><i>`, "ul>i"),
    (`<h1></h2><i>`, "body>i"),
    (`<h1><h2><i>`, "body>h2>i"),
    (`<button><button><i>`, "body>button>i"),
    (`<svg><g><i>`, "body>i"),
    (`<div><svg><g></div><i>`, "body>i"),
  )
  expect picked(message, selector) == "i"
  expect picked(`<p><div></div></p></br>`, "body>*") == "p div p br"
}

test "what's out of place in or around a table is read as a browser reads it" {
  expect picked(`<div><tr><td><i>`, "div>*") == "i"
  expect picked(`<div><table><col><p></p><tr><img><td>`, "div>*") == "table p img"
  expect picked(`<div><table><p><i></i><tr><td>`, "p>*") == "i"
  expect picked(`<div><table><tr><table>`, "div>*") == "table table"
  expect picked(`<table><style></style><form><input type=hidden><tr>`, "table>*")
    == "style form input tbody"
}

test "the choices in a list may leave out their end tags" {
  message = `<select><option><optgroup><option><option><optgroup></select>`
  expect picked(message, "select>*") == "option optgroup optgroup"
  expect picked(message, "optgroup>*") == "option option"
}

test "comments, titles and SVG end where a browser ends them" {
  message = each(
    `<div><!--><i></i><!-- -->`,
    `<div><!-- --!><i></i><!-- -->`,
    `<div><!-- -- ><b> --><i>`,
    `<div><textarea><b></textarea><i>`,
    `<div><title></div></title><i>`,
    `<div><svg/><i>`,
  )
  expect picked(message, "div>i") == "i" and picked(message, "b") == ""
}

test "a no-break space doesn't separate classes" {
  expect picked(`<p class="a&nbsp;b"><i class="a&#32;b">`, ".a") == "i"
}

test "a drawn message has just the elements that were drawn, and selectors pick the right ones" (
  seed: u64,
) {
  var rng = random.new(seed)
  drawn = draw_message(edit rng)
  known = drawn.elements
  selectors = List.filled_by(known.size, at => path_to(known, at))
    + List.filled_by(30, _ => draw_selector(edit rng, known))

  found = OldModule.elements(drawn.html, selectors.map(selector => selector.text()))
  expect found.map(element => element.tag) == known.map(element => element.tag)
  for at, element in found {
    expect element.is_left_out == (known[at].line is none)
    if known[at].line is some(line) { expect element.line == line }
    expect element.selectors
      == selectors.filter(selector => selector.picks(known, at)).map(selector => selector.text())
  }
}

test "later rules win, at the widths where they apply" {
  text = `#x{color:red;top:0}p{color:blue}@media (min-width:300px) and (max-width:600px){p{top:1}}`
  for (width, top) in [(299, "0"), (300, "1"), (600, "1"), (601, "0")] {
    expect OldModule.resolve(text, "<p id=x><b>", width)
      == [Map(), Map(), Map(), Map.of_pairs([("color", "blue"), ("top", top)]), Map()]
  }
}
