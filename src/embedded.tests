fn shortened(html: Str) -> Shortened { shorten(Message { name: "m.html", html }, [600]) }

// Expects a message to come back as it was, and lists the blocks that are named.
fn complaints(html: Str) -> Text {
  result = shortened(html)
  expect result.html == html and result.old_size == html.size and result.done.is_empty()
  result.left.map(block => "{block.line}: {block.reason else "kept"}").join("; ")
}

test "only a block's text changes" {
  (before, after) = each(
    ("\u{feff}<title>Café</title>\r\n<STYLE media='a > b'\r\n>", "</Style >\r\n<p>é\r\n"),
    (`<p><style type="">`, `</style>`),
    (`<table><style type=TEXT/css data-keeper>`, `</style><tr>`),
    (`<svg><foreignObject><style/>`, `</style></svg>`),
    (`<!--[if !mso]><!--><style>`, `</style><!--<![endif]-->`),
  )
  (text, shorter) = each(
    ("\r\np \{ content: 'é' }\r\n", "p\{content:'é'}"),
    (`p{top:0}`, `p{top:0}`),
    (` /* none */ `, ""),
    ("", ""),
  )
  result = shortened(before + text + after)
  expect result.html == before + shorter + after and result.old_size == result.html.size
  expect result.done.size == 1 and result.left.is_empty()
}

test "no rule moves between blocks, or goes for being in another too" {
  html = `<style>.a{top:0}</style><style>.b{top:0}</style><style>.a{top:0}</style><p class="a b">`
  expect shortened(html).html == html and shortened(html).done.size == 3
}

test "text that only looks like a block is neither changed nor counted" {
  block = `<style>p { top: 0 }</style>`
  html = each(
    "<!-- {block} -->",
    "<!--[if mso]>{block}<![endif]-->",
    "<script>'{block}'</script>",
    "<textarea>{block}</textarea>",
    "<p title='{block}'>",
    "<svg><![CDATA[{block}]]></svg>",
    "",
  )
  expect complaints(html) == ""
}

test complaints {
  `<style DATA-KEEP=no>p { top: 0 }</style>`           => "1: kept"
  `<svg><style data-keep type=a>{{ <!`                 => "1: kept"
  "\n<style\ntype=text/less>p \{ top: 0 }</style>"     => "2: its type isn't text/css"
  `<style type="text/css ">p { top: 0 }</style>`       => "1: its type isn't text/css"
  `<svg><style>p { top: 0 }</style></svg>`             => "1: it's part of SVG or MathML"
  `<math><style>p { top: 0 }</style></math>`           => "1: it's part of SVG or MathML"
  `<style>p { top: 0 }`                                => "1: it has no end tag"
  `<style>p { top: 0 }</style `                        => "1: it has no end tag"
  "<style>\np \{ top: \{\{top}} }</style>"             => `1: its text has {{`
  "<style>\n/* \{% if a %} */ p \{ *zoom: 1 }</style>" => `1: its text has {%`
  `<style>p { content: "<!" }</style>`                 => "1: its text has <!"
  "\r\n<style\r\n>\r\np \{ *zoom: 1 }</style>"         => "4: expected a setting, such as color: red"
  "<style>;</style>\n<style>a,\{}</style>"             => "1: expected a selector; 2: expected a selector"
}

test "a block is left if dropping its empty rules would bring an @import to life" {
  expect complaints("<style>.a\{}\n@import url(x.css);</style>")
    .starts_with("2: mail clients ignore")
}

// In quirks mode the <p> is still open, and that keeps the </span> from ending the SVG.
test "a block that's part of SVG in only one mode is left" {
  expect complaints(`<span><p><table></table><svg></span><style>p { top: 0 }</style>`)
    == "1: it's part of SVG or MathML"
}

test "a byte-order mark in a block neither brings a rule to life nor makes the copy longer" {
  expect complaints("<style>\u{feff}p \{ top: 0 }</style><p>")
    == "1: dropping its byte-order mark could bring a rule to life"
  expect complaints("<style>\n\u{feff}p \{ top: 0 }</style><p>") == "1: it would get longer"
  expect shortened("<style>/* a */\u{feff}p\{top:0}</style>").html
    == "<style>\u{feff}\u{feff}p\{top:0}</style>"
}

test "a block is left if it would gain a \{#" {
  text = each(
    "@media all \{\n#top \{ top: 0 } }",
    `@media all{/**/#top{top:0}}`,
    `@media all{.a{}#top{top:0}}`,
    `@media all { /* { # */ #top:hover { top: 0 } }`,
  )
  expect complaints("\n<style\n>{text}</style><p id=top>\{# note #}")
    == `2: its new text would have {#`
}

test "a block is left if it had a \{# already" {
  text = each(`@media all {#top { top: 0 } }`, `/* {# a #} */ @media all { #top { top: 0 } }`)
  expect complaints("<style>{text}</style>") == `1: its text has {#`
}

test "a block is done if it has no \{#, and gains none" {
  (text, shorter) = each(
    (`#top { color: #fff }`, `#top{color:#fff}`),
    (`@media print { #top { top: 0 } } `, `@media print { #top { top: 0 } }`),
  )
  expect shortened("<style>{text}</style>").html == "<style>{shorter}</style>"
}

test "a message isn't confirmed if Outlook would read its copy differently" {
  (left_open, text) = each(
    (`<svg>`, `/* <p class=a> */ .a{top:0}`),
    (`<textarea>`, `/* </textarea><b> */ .a{content:"</textarea><i>"}`),
    (`<p class='`, `.a { top: 0 } /* ' */`),
    (`<style>`, `.a { top: 0 } .b { top: 0 }`),
  )
  html = "<!--[if mso]>{left_open}<![endif]--><style>{text}</style><p class='a b'>"
  expect shortened(html) fails ReadDifferently {}
}

test "a tag that's left open for Outlook doesn't matter if it still finds the same elements" {
  left_open = each(`<svg>`, `<textarea>`, `<table><tr><td>`)
  html = "<!--[if mso]>{left_open}<![endif]--><style>\np \{ top: 0 }\n</style><p>"
  expect shortened(html).html == html.replace("\np \{ top: 0 }\n", "p\{top:0}")
}

test "a message has to be checkable in every reading, even with no block to shorten" {
  block = each("", `<style data-keep></style>`, `<style>}</style>`)
  hidden = each(`<template>`, `<p id={{a}}>`)
  expect shortened("{block}<!--[if mso]>{hidden}<![endif]-->") fails Uncheckable { .. }
}

// Shows each line feed as a bar, and marks each block that lacks room.
fn broken(html: Str, max_line: Int) -> (Text, List<Bool>) {
  result = shorten(Message { name: "m.html", html }, [600], max_line)
  expect result.html.size <= min(html.size, result.old_size)
  (result.html.replace("\n", "|"), result.done.map(block => block.outcome.lacks_room))
}

// Regrouping these saves 6 bytes, and merging saves none.
const saves_six = `a{z:0;y:1}b{z:0;y:1;x:2}`

test "only a block's own text counts toward its lines" {
  (max_line, text) = each((18, `a,b{z:0;y:1}b{x:2}`), (17, `a,b{z:0;y:1}|b{x:2}`))
  expect broken("<title>Hi</title><style>{saves_six}</style><a></a><b>", max_line)
    == ("<title>Hi</title><style>{text}</style><a></a><b>", [false])
}

test "a copy's blocks share its spare bytes, in order" {
  tight = `<style>p{z:0}i{z:1}u{z:2}s{z:3}q{z:4}</style>`
  expect broken(tight, 6) == (tight, [true])
  expect broken("{tight}<style>{saves_six}</style>{tight}<a></a><b>", 6)
    == (
      `<style>p{z:0}|i{z:1}|u{z:2}|s{z:3}|q{z:4}</style><style>a,b{z:0;y:1}|b{x:2}</style>`
        + `<style>p{z:0}|i{z:1}u{z:2}s{z:3}q{z:4}</style><a></a><b>`,
      [false, false, true],
    )
}

// The old module's version is 2 bytes longer than the message, since it doubles the byte-order
// mark.
test "line feeds never make a copy longer than its message" {
  html = "<style> \u{feff}" + `p{z:0}@a{}@b{}@c{}@d{}` + "{saves_six}</style><a></a><b>"
  expect shortened(html).old_size == html.size + 2
  expect broken(html, 1)
    == (
      "<style>\u{feff}\u{feff}" + `p{z:0}|@a{}|@b{}|@c{}|@d{}a,b{z:0;y:1}b{x:2}</style><a></a><b>`,
      [true],
    )
}

test "a limit changes no block that's left, and leaves no other" {
  left = `<style data-keep>p{z:0}i{z:1}</style><style>@media all{ #a{z:0}i{z:1}}</style>`
  expect broken("{left}<style>{saves_six}</style><a></a><b>", 1)
    == (left + `<style>a,b{z:0;y:1}|b{x:2}</style><a></a><b>`, [false])
}
