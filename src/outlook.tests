import ./old_module { OldModule }

// Lists each element that Outlook has in the <div>, with its line.
fn shown(content: Str) -> Text {
  html = reading("<div>{content}</div>") else panic("it has a condition")
  OldModule.elements(html, ["div *"])
    .filter(element => not element.selectors.is_empty())
    .map(element => "{element.tag}:{element.line}")
    .join(" ")
}

test "a message with no conditions isn't read again" {
  expect reading(`<p><!-- [a note] --><![CDATA[ ]]>`) is none
}

test "Outlook shows what's meant for it" {
  (opening, closing) = each(
    ("<!--[if mso]>", "<![endif]-->"),
    ("<!--[if (gte mso 9)|(IE)]>", "<![endif]-->"),
    ("<!--[if !IE]><!-->", "<!--<![endif]-->"),
    ("<![if mso]>", "<![endif]>"),
  )
  expect shown("{opening}\n<b></b>{closing}<i>") == "b:2 i:2"
}

test "Outlook skips what's meant for other clients, up to the end that matches" {
  (opening, closing) = each(
    ("<!--[if !mso]><!-->", "<!--<![endif]-->"),
    ("<!--[if !mso]><!-- -->", "<!--<![endif]-->"),
    ("<!--[if (!IE)&!(MSO)]><!-->", "<!--<![endif]-->"),
    ("<![if !vml]>", "<![endif]>"),
  )
  inside = each("", "<!-- a note -->", "<!--[if IE]><u></u><![endif]-->")
  expect shown("{opening}{inside}\n<b></b>{closing}<i>") == "i:2"
}
