// What the command does about an element after which it can't tell a message's tree.
import random
import ../drawn_messages { draw_message, one_of }
import ../main { expect_refusal, expect_saved, given_sheet, run_on }

with main

fn expect_unsupported(arguments: Str, tag: Str, line: Int) {
  hint = if tag == "select" {
    ": it needs a </select>, with only <option> and <optgroup> tags before that"
  } else {
    ""
  }

  expect_refusal(
    arguments,
    1,
    "no sheet was written, because the <{tag}> at m.html:{line} can't be checked{hint}",
  )
}

test "a message is refused where an unclosed tag could give later elements the wrong parent" {
  (rest, tag) = each(
    (`<template><table></template><p class="a b">2</p><p class="b c">3</p></div>`, "template"),
    (`<select><option>2<input class="a b"><p class="b c">3</p></div>`, "select"),
  )
  message = "<!DOCTYPE html><div><i class=\"b\">1</i>\n{rest}"
  arguments = given_sheet(`.a{color:red}div>.b{color:blue}.c{color:red}`, message)
  expect_unsupported(arguments, tag, line: 2)
}

// Returns an element's tag, and markup that begins with it and that can't be checked.
fn draw_unsupported(edit rng: random.Rng) -> (Text, Text) {
  tag = one_of(edit rng, ["template", "frameset", "plaintext", "select", "select", "select"])
  name = one_of(edit rng, [tag, tag.upper_ascii()])
  start = "<{name}{one_of(edit rng, ["", "/", "\nclass=a"])}>"
  if tag != "select" { return (tag, start + one_of(edit rng, ["", "</{tag}>"])) }

  choices = one_of(edit rng, ["", "\n<option>1", "<optgroup><option></option>\n</optgroup>"])
  other = one_of(edit rng, ["b", "hr", "input", "td", "body", "script", "template", "options"])
  rest = one_of(edit rng, [
    "",
    "<!-- </select> -->",
    "<{other}></select>",
    "</{other}></select>",
    "<select></select>",
  ])
  (tag, start + choices + rest)
}

test "an element that can't be checked is refused anywhere in a drawn message, in any reading" (
  seed: u64,
) {
  var rng = random.new(seed)
  drawn = draw_message(edit rng)
  at = drawn.tag_places[rng.below(drawn.tag_places.size)]
  (tag, markup) = draw_unsupported(edit rng)

  // Only a client that obeys the condition finds tags in a comment, which ends at the first "-->".
  condition = one_of(edit rng, ["mso", "lt IE 9", "mso 12"])
  is_hidden = rng.below(2) == 0 and not markup.contains("-->")
  added = if is_hidden { "<!--[if {condition}]>{markup}<![endif]-->" } else { markup }

  arguments = given_sheet(`p{top:0}`, drawn.html[..at] + added + drawn.html[at..])
  expect_unsupported(arguments, tag, line: 1 + drawn.html[..at].count("\n"))
}

test "a <select> is refused if only some clients see its end, or see another tag in it" {
  rest = each(
    "<!--[if !mso]><!--></select><!--<![endif]-->",
    "<!--[if mso]></select><![endif]-->",
    "<!--[if mso]><br><![endif]--></select>",
    "</select",
  )
  arguments = given_sheet(`p{top:0}`, "<!--[if mso]>\n<![endif]-->\n<select>\n<option>{rest}")
  expect_unsupported(arguments, "select", line: 3)
}

test "text in SVG or in a script that only looks like a tag isn't refused" {
  message = each(
    `<svg><style><![CDATA[ g > a {} /* <template> */ ]]></style></svg>`,
    `<p><script><!-- write("<script></script><select>") --></script>`,
  )
  expect run_on(`table{top:0}`, message) == 0
  expect_saved(`table{top:0}`, `table{top:0}`, "0 rules", elements: 2)
}
