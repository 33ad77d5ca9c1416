// What the command does about the parts of a message that Outlook shows and skips.
import ../main {
  expect_refusal, expect_saved, given, given_sheet, logged, one_rule, run_on, run_with, saved,
  three_rules,
}

with main

test "a comment that mentions a condition hides nothing from the check" {
  sheet = `.a{color:red}.b{color:blue}.c{color:red}`
  message = `<!-- To hide from Outlook, use <![if !mso]> --><p class="a">1</p><p class="b c">2</p>`
    + `<!--[if mso]><p class="a b">3</p><![endif]-->`
  expect run_on(sheet, message) == 0 and logged().is_empty()
  expect_saved(sheet, sheet, "0 rules", elements: 2)
}

test "a <style>, an attribute or a <textarea> that mentions a condition hides nothing from the check" {
  html = """
    {three_rules}
    <style data-keep>/* <!--[if !mso]> */</style>
    <img alt="<!--[if !mso]>"><textarea><!--[if !mso]></textarea>
    <!--[if !mso]><!--><p class="a">1</p><!-- <![endif]-->
    <p class="b c">2</p><!--[if mso]><p class="a b">3</p><![endif]-->

    """
  given("m.html", html)
  expect run_with("--embedded m.html -w 600 -o out") == 0 and logged().is_empty()
  expect saved("out/m.html") == html
  expect Stdout.out.starts_with("m.html: 285 -> 285 bytes (blocks: 1 done, 1 left)\n")
  expect Stdout.out.contains("the same for 6 elements")
}

test "an attribute that mentions an ending doesn't end a skipped part" {
  sheet = `.a{color:red}.b{color:blue}.c{color:red}`
  message = `<p class="a">1</p><p class="b c">2</p>`
    + `<!--[if false]><img alt="<![endif]>"><p class="a b">3</p><![endif]-->`
  expect run_on(sheet, message) == 0
  expect_saved(sheet, `.b{color:blue}.a,.c{color:red}`, "0 rules", elements: 2)
}

test "a line break in a part that Outlook skips doesn't move an unclosed <b>" {
  sheet = `.a{color:red}div b{color:blue}.c{color:red}`
  message = `<div><b class="c">1</b></div><p><b class="a">2</p><!--[if !mso]><!-->`
    + "\n<img src=\"x\">\n<!--<![endif]--><div>3</div>"
  expect run_on(sheet, message) == 0 and logged().is_empty()
  expect_saved(sheet, sheet, "0 rules", elements: 7)
}

test "a block that Outlook skips may lose its line breaks" {
  block = "\n.a \{ top: 0 }\n"
  html =
    "<p><b>x</p><!--[if !mso]><!--><style>{block}</style><!--<![endif]--><div class=\"a\">y</div>"
  given("m.html", html)
  expect run_with("--embedded m.html -w 600 -o out") == 0 and logged().is_empty()
  expect saved("out/m.html") == html.replace(block, `.a{top:0}`)
  expect Stdout.out.starts_with("m.html: 98 -> 92 bytes (blocks: 1 done, 0 left)\n")
  expect Stdout.out.contains("the same for 5 elements")
}

test "Outlook's reading is compared in quirks mode too" {
  sheet = `.a{color:red}#b{color:blue}.c{color:red}`
  message = `<p id=b><p><!--[if mso]><p class=a id=B><p class=c id=B><![endif]-->`
  expect run_on(sheet, message) == 0
  expect_saved(sheet, sheet, "0 rules", elements: 2)
}

test "an error after a skipped part gives its line in the file" {
  message = """
    <!--[if !mso]><!-->
    <p class="a">1</p>
    <!-- <![endif]-->
    <p class="b c">2</p>
    <!--[if mso]><p class="\{\{ kind }}">3</p><![endif]-->

    """
  arguments = given_sheet(`.a{color:red}.b{color:blue}.c{color:red}`, message)
  expect_refusal(
    arguments,
    1,
    "no sheet was written, because the <p> at m.html:5 can't be checked: its class has a template tag",
  )
}

test "no copy is written if Outlook would read it differently" {
  given("m.html", "<!--[if mso]><style><![endif]-->{one_rule}")
  expect_refusal(
    "--embedded -w 600 a.html m.html -o out",
    1,
    "no copy was written, because m.html can't be confirmed: some mail client would read its copy differently",
  )
}
