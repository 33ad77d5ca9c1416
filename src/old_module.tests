import html
import random
import ./drawn_messages { draw_message, draw_selector, one_of, path_to }
import ./drawn_sheets { draw_sheet, styles_in }
import ./found_elements { find_elements }
import ./reader
import ./sheet

test "identical rules are merged, and no others" {
  expect OldModule.merge(`.a { top: 0 } .b { color: red } .c { top: 0 } .d { top: 0; left: 0 }`)
    == `.a,.c{top:0}.b{color:red}.d{top:0;left:0}`
}

test "a rule isn't merged past one that competes with it, or out of its @media block" {
  text = each(
    `.a{color:red}.b{color:blue}.c{color:red}`,
    `.a{margin:0}.b{margin-top:1px}.c{margin:0}`,
    `.a{top:0}@import "b";.c{top:0}`,
    `.a{top:0}@media all{.c{top:0}}`,
    `/* keep */ .a { top: 0 }.c{top:0}`,
  )
  expect OldModule.merge(text) == text
}

test "the old module reads a sheet as we do" {
  text = `
    /* Brand */ TD  .a > b , .c/**/.d { COLOR : Red ;; --Gap: 0/**/1px; } .e { }
    .f { background: URL(data:a;b/*'); content: "} é;  \"" ; width: calc( (1px) ) }
    /* why */ /* Keep */ .g { }  .h { /* keep */ top: 0 }  a:hover, [a="x,y"] { top: 0 }
    @MEDIA only screen and ( max-width : 600px ) { a { top: 0 } @page { top: 0 } }
    @media print { a { top: 0 } }  @import url(a;b) ;
    `
  expect OldModule.merge(text) == sheet.write(reader.read(text))
}

test "a brace inside brackets doesn't open a rule's settings" {
  text = each(`(@media all{a.b{p:q}})i{r:s}`, `a,[b={c}]{top:0}`)
  expect OldModule.merge(text) == text
}

const fragments: List<Text> = [
  "a",
  ".b",
  "#c",
  "*",
  ">",
  ",",
  " ",
  "\n",
  ":",
  ";",
  "\{",
  "}",
  "(",
  ")",
  "\"",
  "\\",
  "/",
  "-",
  "é",
  "url(",
  "/**/",
  "/*keep*/",
  "@a",
  "@media all\{",
  "x:y",
  "\u{feff}",
  "'\\\n'",
]

// The sheet has no twins to merge, so any difference comes from how it's read.
test "the old module reads a sheet with odd fragments as we do" (edits: [(u8, u8); 2]) {
  var parts: List<Text> = [
    "@media ",
    "all",
    "\{",
    "a",
    ".b",
    "\{",
    "p",
    ":",
    "q",
    "}",
    "}",
    "i",
    "\{",
    "r",
    ":",
    "s",
    "}",
  ]
  for (at, fragment) in edits {
    parts.insert(Int(at) % parts.size, fragments[Int(fragment) % fragments.size])
  }

  text = parts.join("")
  rules = reader.read(text) catch _ { return }
  expect OldModule.merge(text) == sheet.write(rules)
}

test "a sheet with any odd fragment reads back as it's written, with either kind of line end" {
  odd = fragments[each(0..fragments.size)]
  text = each("{odd}a\{b:c}", "/**/{odd}a\{b:c}", "u\{}{odd}a\{b:c}", "a\{b:{odd}}", "@a {odd};")
  _ = reader.read(text) catch _ { return }

  saved = text.replace("\n", each("\n", "\r\n"))
  rules = reader.read(saved)
  expect reader.read(sheet.write(rules)) == rules
  expect OldModule.merge(saved) == sheet.write(rules)
}

// Returns the tags that a selector picks.
fn picked(message: Str, selector: Text, mode: Mode = :standards) -> Text {
  elements = find_elements(Reading { html: message, mode }, [selector])
  elements.filter(element => element.selectors == [selector]).map(element => element.tag).join(" ")
}

test "selectors pick elements by tag, class, id and ancestry" {
  message =
    `<div id=top class="a  b"><p class=a><br><B class=b></B></p><i class></i></div><u class=A>`
  expect picked(message, "*") == "html head body div p br b i u"
  expect picked(message, ".a") == "div p"
  expect picked(message, "DIV#top.b.a") == "div"
  expect picked(message, ".a .b") == "b"
  expect picked(message, "#top>*") == "p i"
  expect picked(message, "div>.a>*") == "br b"
  expect picked(message, each("br *", "p i", "div>b", "p:hover")) == ""
}

// The Kelvin sign's lower case is k, but it isn't an ASCII letter.
test "in quirks mode, classes and ids ignore the case of ASCII letters, and of no others" {
  message = "<p class=k><b class=K><i id=K><u class=\u{212a} id=\u{212a}>"
  expect picked(message, each(".k", ".K"), :quirks) == "p b"
  expect picked(message, each("#k", "#K"), :quirks) == "i"
}

test "in quirks mode, a table and what follows it stay in an open paragraph" {
  message = `<p><table></table><i></i><div>`
  expect picked(message, "p>*", :quirks) == "table i"
  expect picked(message, "p>*", :standards) == ""
}

test "elements are only of one kind if they have the same names, and their ancestors do too" {
  html = "<p><b></b>\n<b title=a></b><b class=a></b><b id=a></b><p><b></b><p class=a><b>"
  expect OldModule.kinds(Reading { html }, [])[3..].map(kind => (kind.line, copy kind.members))
    == [(1, [3, 8]), (1, [4, 5, 9]), (2, [6]), (2, [7]), (2, [10]), (2, [11])]
}

test "tags that HTML leaves out are supplied" {
  message = `<![odd]><table><tr><td><p>a<p>b<th>c<tr><td></table><!-- <b> --><div/><i>`
  expect picked(message, "table>tbody>tr>*") == "td th td"
  expect picked(message, "td>p") == "p p"
  expect picked(message, "div>*") == "i"
}

test "an element is in the right place when the tags around it are left out" {
  (message, selector) = each(
    (`<i>`, "html>body>i"),
    (`<head><title>Hi</title><body><i>`, "html>body>i"),
    (`Hi<body class=a><i></i></body></html>`, "body.a>i"),
    (`<body></body></html><i>`, "body>i"),
    (`<table><td><i>`, "table>tbody>tr>td>i"),
    (`<table><col><caption><i>`, "table>caption>i"),
    (`<p><article><i>`, "body>article>i"),
    (`<dl><dt><dd><i>`, "dl>dd>i"),
    (`<ul><li><ul><li><i>`, "ul>li>ul>li>i"),
    (`<ruby><rp><rt><i>`, "ruby>rt>i"),
  )
  expect picked(message, selector) == "i"
}

test "an end tag that's forgotten, or has nothing to close, is read as a browser reads it" {
  (message, selector) = each(
    (`<table><tr><td><font><td><i>`, "tr>td>i"),
    (`<ul><li><span><li><i>`, "ul>li>i"),
    (`<div><table><tr><td></div><i>`, "td>i"),
    (`<span><div></span><i>`, "span>div>i"),
    (`<li><ul></li><i>`, "ul>i"),
    (`<h1></h2><i>`, "body>i"),
    (`<p></select><i>`, "p>i"),
    (`<h1><h2><i>`, "body>h2>i"),
    (`<button><button><i>`, "body>button>i"),
    (`<svg><g><i>`, "body>i"),
    (`<div><svg><g></div><i>`, "body>i"),
  )
  expect picked(message, selector) == "i"
  expect picked(`<p><div></div></p></br>`, "body>*") == "p div p br"
}

test "what's out of place in or around a table is read as a browser reads it" {
  expect picked(`<div><tr><td><i>`, "div>*") == "i"
  expect picked(`<div><table><col><p></p><tr><img><td>`, "div>*") == "table p img"
  expect picked(`<div><table><p><i></i><tr><td>`, "p>*") == "i"
  expect picked(`<div><table><tr><table>`, "div>*") == "table table"
  expect picked(`<table><style></style><form><input type=hidden><tr>`, "table>*")
    == "style form input tbody"
}

// Lists each element inside the body with its parent's tag, in the order that a browser makes them.
fn parentage(message: Str) -> Text {
  selectors =
    Set.of(find_elements(Reading { html: message }, []).map(element => "{element.tag}>*")).keys()
  inside = find_elements(Reading { html: message }, selectors).filter_map(
    element => element.selectors.first().map(selector => selector.replace("*", element.tag))
  )
  inside.filter(pair => not pair.starts_with("html>")).join(" ")
}

// The first three are from "An introduction to error handling and strange cases", in the standard.
test parentage {
  `<p>1<b>2<i>3</b>4</i>5</p>`                    => "body>p p>b b>i p>i"
  `<b>1<p>2</b>3</p>`                             => "body>b body>p p>b"
  `<table><b><tr><td>aaa</td></tr>bbb</table>ccc` => "body>table body>b table>tbody tbody>tr tr>td body>b body>b"
  `<p><font>1<p><img>`                            => "body>p p>font body>p p>font font>img"
  `<p><b><b><b><b><p>1`                           => "body>p p>b b>b b>b b>b body>p p>b b>b b>b"
  `<a>1<a>2`                                      => "body>a body>a"
  `<a><div><img><p></a><br>`                      => "body>a body>div a>img div>p div>a p>a p>br"
  `<b><i><span><p></b><br>`                       => "body>b b>i i>span i>p body>i p>b p>br"
  `<b><table><td></b><br>`                        => "body>b b>table table>tbody tbody>tr tr>td td>br"
  `<table><td><b></table><br>`                    => "body>table table>tbody tbody>tr tr>td td>b body>br"
}

test "an <image>, and a form that's nested or overlaps, are read as a browser reads them" {
  (message, selector) = each(
    (`<div><image src=a><i>`, "div>i"),
    (`<svg><image><desc><i>`, "image>desc>i"),
    (`<form><div><form><i>`, "div>i"),
    (`<form><div></form><i>`, "form>div>i"),
    (`<form><div></form></div><i>`, "body>i"),
    (`<form><p></form><i>`, "body>i"),
    (`<form></form><form><i>`, "body>form>i"),
    (`<div><form></div><p><form><i>`, "p>i"),
    (`<table><form><tr><td><form><i>`, "td>i"),
    (`<form><table><td></form></table><form><i>`, "form>form>i"),
  )
  expect picked(message, selector) == "i"
}

test "the choices in a list may leave out their end tags" {
  message = `<select><option><optgroup><option><option><optgroup></select>`
  expect picked(message, "select>*") == "option optgroup optgroup"
  expect picked(message, "optgroup>*") == "option option"
}

test "comments, titles and SVG end where a browser ends them" {
  message = each(
    `<div><!--><i></i><!-- -->`,
    `<div><!-- --!><i></i><!-- -->`,
    `<div><!-- -- ><b> --><i>`,
    `<div><textarea><b></textarea><i>`,
    `<div><title></div></title><i>`,
    `<div><svg/><i>`,
  )
  expect picked(message, "div>i") == "i" and picked(message, "b") == ""
}

test "a no-break space doesn't separate classes" {
  expect picked(`<p class="a&nbsp;b"><i class="a&#32;b">`, ".a") == "i"
}

test "a drawn message has just the elements that were drawn, and selectors pick the right ones" (
  seed: u64,
) {
  var rng = random.new(seed)
  drawn = draw_message(edit rng)
  known = drawn.elements
  selectors = List.filled_by(known.size, at => path_to(known, at))
    + List.filled_by(30, _ => draw_selector(edit rng, known))

  found = find_elements(
    Reading { html: drawn.html, mode: drawn.mode },
    selectors.map(selector => selector.text()),
  )
  expect found.map(element => element.tag) == known.map(element => element.tag)
  for at, element in found {
    expect element.is_left_out == (known[at].line is none)
    if known[at].line is some(line) { expect element.line == line }
    expect element.selectors
      == selectors.filter(selector => selector.picks(drawn, at)).map(selector => selector.text())
  }
}

test "a drawn message has just the parents and the <style> texts that were drawn" (seed: u64) {
  var rng = random.new(seed)
  drawn = draw_message(edit rng)
  elements = OldModule.elements(Reading { html: drawn.html, mode: drawn.mode })
  expect elements.map(element => element.parent) == drawn.elements.map(element => element.parent)
  expect elements.filter_map(element => element.sheet) == drawn.sheets
  expect not elements.any(element => element.is_unended)
}

// Lists the text of each <style>, with "svg" for one that has none, and "…" for a missing end tag.
fn sheets_in(message: Str) -> Text {
  OldModule.elements(Reading { html: message })
    .filter(element => element.tag == "style")
    .map(element => {
      span = element.sheet else return "svg"
      "{message[span.start..span.end]}{if element.is_unended { "…" } else { "" }}"
    })
    .join(" ")
}

test sheets_in {
  "\u{feff}€<style title='😀>'>é😀</style>é<STYLE/>b</Style\n>" => "é😀 b"
  `<!-- <style>a</style> --><p title="<style>b</style>">` => ""
  `<script><style>a</style></script><xmp><style>b</style>` => ""
  `<svg><style>a</style><foreignObject><style>b</style>` => "svg b"
  `<math><style/></math><table><style>a</style>` => "svg a"
  `<style>a`                                     => "a…"
  `<style>a</style`                              => "a</style…"
  `<style>a</style b=">`                         => "a…"
}

const soup_tags = """
  html head body title noscript table caption colgroup col tbody tr td p div li ul h1 form button
  object select option a b i nobr span br svg desc math
  """

test "tags in any order make one tree" (seed: u64) {
  var rng = random.new(seed)
  tags = rng.sample(soup_tags.words().map(word => copy word), 2 + rng.below(8))
  message = List
    .filled_by(rng.below(40), _ => {
      tag = tags[rng.below(tags.size)]
      one_of(edit rng, ["<{tag}>", "<{tag}>", "<{tag}/>", "</{tag}>", "</{tag}>", " ", "Hi"])
    })
    .join("")

  elements = find_elements(Reading { html: message, mode: each(Mode.all) }, [
    "html *",
  ]) catch Unsupported(found) {
    expect found.tag == "select" and message.contains("<select")
    return
  }

  expect elements[0].tag == "html" and elements[0].selectors.is_empty()
  expect elements[1..].all(element => element.selectors == ["html *"])
}

// Here an element may open before its parent, or be moved out of a table.
test "in any tree, a selector's last step picks by the parents that are reported" (seed: u64) {
  var rng = random.new(seed)
  tags = "table td p div a b".words().list()
  reading = Reading {
    html: List
      .filled_by(
        rng.below(40),
        _ => "{one_of(edit rng, ["<", "<", "</"])}{one_of(edit rng, tags)}>",
      )
      .join(""),
  }

  elements = OldModule.elements(reading)
  (outer, joint, inner) = (one_of(edit rng, tags), each(" ", ">"), one_of(edit rng, tags))
  for at, element in find_elements(reading, [outer + joint + inner]) {
    var above = elements[at].parent
    while joint == " " and above is some(ancestor) and elements[ancestor].tag != outer {
      above = elements[ancestor].parent
    }

    is_picked = element.tag == inner and above is some(found) and elements[found].tag == outer
    expect element.selectors.is_empty() == not is_picked
  }
}

const scraps: Text =
  `<div|<span|<style>|</style|<title>|</TITLE>|</div|<|>|>|>|/| |<!--|-->|--|!|<?`
    + "|\n| class=| class=a|CLASS|=|\"|'|a|&#97;|\u{a0}"

const script_scraps: Text =
  `<script>|<SCRIPT |<scripts>|</script>|</script |<!--|<!--|<!|-->|-|>|<span>|<![CDATA[|]]>`

// Stet's own tokenizer was written by someone else, so it doesn't share our reading of the
// standard.
test "broken markup has the same tags and classes as Stet's html module finds" (seed: u64) {
  var rng = random.new(seed)
  choices = (if rng.below(3) == 0 { script_scraps } else { scraps }).split('|').list()
  message = List.filled_by(rng.below(30), _ => one_of(edit rng, choices)).join("")

  expected = html.tokens(message).filter_map(token => {
    :start(tag) = token else return none
    (copy tag.name, (tag.get("class") else "").words().has("a"))
  })

  found =
    find_elements(Reading { html: message }, [".a"]).filter(element => not element.is_left_out)
  expect found.map(element => (copy element.tag, element.selectors == [".a"])) == expected
}

test "later rules win, at the widths where they apply" {
  text = `#x{color:red;top:0}p{color:blue}@media (min-width:300px) and (max-width:600px){p{top:1}}`
  for (width, top) in [(299, "0"), (300, "1"), (600, "1"), (601, "0")] {
    expect OldModule.resolve(text, Reading { html: "<p id=x><b>" }, width)
      == [Map(), Map(), Map(), Map.of_pairs([("color", "blue"), ("top", top)]), Map()]
  }
}

test "the old module gives each drawn element its settings" (seed: u64) {
  var rng = random.new(seed)
  message = draw_message(edit rng)
  drawn = draw_sheet(edit rng, [message])
  reading = Reading { html: message.html, mode: message.mode }
  expected = styles_in(message, drawn.rules, drawn.selectors, 600)
  styles = OldModule.resolve(drawn.text, reading, 600)
  for at, kind in OldModule.kinds(reading, []) {
    expect kind.members.all(position => expected[position] == styles[at])
  }
}

fn expect_compact(text: Str, compact: Str) {
  expect sheet.write(reader.read(text)) == compact
  expect OldModule.merge(text) == compact
}

test "dropping spaces and comments doesn't join two words" {
  (text, compact) = each(
    (`a{font-family:Caf\e9  Noir}`, `a{font-family:Caf\e9  Noir}`),
    (`a{font-family:Caf\e9/**/Noir}`, `a{font-family:Caf\e9  Noir}`),
    (`a{color:red\9 ;}`, `a{color:red\9}`),
    (`.btn/* old */-red{top:0}`, `.btn/* old */-red{top:0}`),
  )
  expect_compact(text, compact)
}

const gaps: List<Text> = [" ", "  ", "\t", "\r\n", "\n  ", "/**/", " /**/", "/**/ "]

// Writes some of a word's letters as escapes, each of which takes the space after it for its own.
fn with_escapes(edit rng: random.Rng, word: Str, next_gap: Str) -> Text {
  var text = ""
  for at, byte in word.bytes {
    may_stay_open = at == word.size - 1 and next_gap.starts_with("/")
    ending = one_of(edit rng, [" ", "\n", "\r\n", if may_stay_open { "" } else { "\t" }])
    digits = Int(byte).hex(if rng.below(2) == 0 { 2 } else { 6 })
    text.add(if rng.below(2) == 0 { "\\{digits}{ending}" } else { "{Char(byte)}" })
  }

  text
}

// Undoes the escapes, as CSS does.
fn unescaped(value: Str) -> Text {
  pieces = value.split('\\').list()
  var text: Text = pieces[0]
  for piece in pieces[1..] {
    size = min(6, piece.bytes.find_where(byte => byte.to_digit(16) is none) else piece.size)
    text.push_char(Char(u8(piece[..size].parse_digits(16) else panic("it's an escape"))))
    text.add(piece[size..].trim_prefix(" "))
  }

  text
}

test "a drawn value keeps its words, however they're escaped and spaced" (seed: u64) {
  var rng = random.new(seed), value = ""
  words = List.filled_by(1 + rng.below(4), _ => one_of(edit rng, ["a", "face", "Noir"]))
  for word in words {
    gap = one_of(edit rng, gaps)
    value.add(with_escapes(edit rng, word, gap) + gap)
  }

  rules = reader.read("a\{b:{value}}")
  expect unescaped(rules[0].settings[0].value) == words.join(" ")
  expect OldModule.merge("a\{b:{value}}") == sheet.write(rules)
}

test "a comment may stand between a selector's tokens, and one inside a token makes it untouchable" {
  parts: List<Text> = ["td", ".", "a-1", " ", "#b_c", ">", "*", ".", "-d"]
  selector = parts.join("")
  at = each(0..=selector.size)
  text = "{selector[..at]}{each("/**/", "/* a *//* b */")}{selector[at..]}\{top:0}"
  is_between = List.filled_by(parts.size + 1, count => parts[..count].join("").size).has(at)
  expect_compact(text, if is_between { "{selector}\{top:0}" } else { text })
}
