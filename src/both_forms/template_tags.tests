// What the command does about the tags of a template engine, such as Jinja.
import random
import ../drawn_messages { draw_message, one_of }
import ../main { expect_refusal, expect_saved, given, given_sheet, logged, run_on, run_with, saved }

with main

// In a class or an id.

fn expect_templated(arguments: Str, tag: Str, attribute: Str, line: Int) {
  expect_refusal(
    arguments,
    1,
    "no sheet was written, because the <{tag}> at m.html:{line} can't be checked: its {attribute} has a template tag",
  )
}

test "a template tag in a class or an id is refused, wherever the element comes from" {
  (markup, tag, attribute) = each(
    (`<p class="b {% if x %}c{% endif %}">`, "p", "class"),
    (`<P ID={{name}}>`, "p", "id"),
    (`<body class="{{theme}}">`, "body", "class"),
    (`<select class="{{size}}"></select>`, "select", "class"),
    (`<svg><g id="a{%"/></svg>`, "g", "id"),
    (`<!--[if mso]><div class="{{x}}"><![endif]-->`, "div", "class"),
  )
  arguments = given_sheet(`p{top:0}`, "<p>Hi</p>\n{markup}")
  expect_templated(arguments, tag, attribute, line: 2)
}

test "a template tag in a class is refused anywhere in a drawn message" (seed: u64) {
  var rng = random.new(seed)
  drawn = draw_message(edit rng)
  at = drawn.tag_places[rng.below(drawn.tag_places.size)]
  markup = one_of(edit rng, [`<u class="a {{b}}">`, `<!--[if mso]><u class='{%b%}'><![endif]-->`])
  arguments = given_sheet(`p{top:0}`, drawn.html[..at] + markup + drawn.html[at..])
  expect_templated(arguments, "u", "class", line: 1 + drawn.html[..at].count("\n"))
}

test "a template tag outside a class or an id counts as plain text" {
  message = each(
    `{% if x %}<p title="{{a}}" data-class="{{b}}">{{name}}</p>{% endif %}<br>`,
    `<p class="{a} { {b %}" id="{#c#}"><br>`,
    `<p class=a class="{{b}}"><!-- <p class="{{c}}"> --><br>`,
  )
  expect run_on(`table{top:0}`, message) == 0
  expect_saved(`table{top:0}`, `table{top:0}`, "0 rules", elements: 2)
}

// In a sheet.

test "a sheet with a template tag in its old or new text is written all the same, and named once" {
  (sheet, shorter, found) = each(
    (
      `@media (max-width: 600px) { #top { top: 0 } }`,
      `@media (max-width:600px){#top{top:0}}`,
      `new text has {#`,
    ),
    (`@media all { %a { top: 0 } }`, `@media all{%a { top: 0 }}`, `new text has {%`),
    (
      `.a { top: 0 } /* {% if x %} */ .b { top: 0 } /* {% endif %} */`,
      `.a,.b{top:0}`,
      `text has {%`,
    ),
    (`/* {# a #} */ p { content: "{{b}}" }`, `p{content:"{{b}}"}`, `text has {{`),
  )
  expect run_on(sheet, `<p id="top">1</p>`) == 0
  expect saved("out.css") == shorter and Stdout.out.contains("New sheet:   {shorter.size} bytes")
  expect logged()
    == ["smaller-styles: s.css: its {found}, which a template engine would take for a tag"]
}

// In a block.

test "a block that would start a Jinja comment is left and named" {
  html = """
    <style>.a \{ color: red }</style>
    <style>@media (max-width: 600px) \{
      #top \{ top: 0 }
    }</style>
    <p id="top" class="a">Hi \{\{ name }} \{# note #}</p>

    """
  given("m.html", html)
  expect run_with("--embedded m.html -w 600 -o out") == 0
  expect saved("out/m.html") == html.replace(`.a { color: red }`, `.a{color:red}`)
  expect logged()
    == [`smaller-styles: m.html:2: a block was left as it is: its new text would have {#`]
  expect Stdout.out == """
    m.html: 147 -> 143 bytes (blocks: 1 done, 1 left)
    Original:    147 bytes
    Old module:  143 bytes
    New total:   143 bytes
    Untouchable: 0 rules kept
    Styles:      the same for 3 elements in 1 message, at 600px

    """
}

test "a block whose only \{# is in a comment is left and named" {
  html = """
    <style>.a \{ color: red }</style>
    <style>/* \{# brand #} */ @media (max-width: 600px) \{ #top \{ top: 0 } }</style>
    <p id="top" class="a">Hi \{\{ name }} \{# note #}</p>

    """
  given("m.html", html)
  expect run_with("--embedded m.html -w 600 -o out") == 0
  expect saved("out/m.html") == html.replace(`.a { color: red }`, `.a{color:red}`)
  expect logged() == [`smaller-styles: m.html:2: a block was left as it is: its text has {#`]
  expect Stdout.out == """
    m.html: 163 -> 159 bytes (blocks: 1 done, 1 left)
    Original:    163 bytes
    Old module:  159 bytes
    New total:   159 bytes
    Untouchable: 0 rules kept
    Styles:      the same for 3 elements in 1 message, at 600px

    """
}

test "a block is left and named if the template switches a rule off, or if it would gain a \{%" {
  html = """
    <style>/* \{# */ .a \{ color: red } /* #} */</style>
    <style>@media all \{ %a \{ top: 0 } }</style>
    <p class="a">1</p>

    """
  given("m.html", html)
  expect run_with("--embedded m.html -w 600 -o out") == 0
  expect saved("out/m.html") == html
  expect logged() == [
    `smaller-styles: m.html:1: a block was left as it is: its text has {#`,
    `smaller-styles: m.html:2: a block was left as it is: its new text would have {%`,
  ]
  expect Stdout.out.starts_with("m.html: 114 -> 114 bytes (blocks: 0 done, 2 left)\n")
}
