// What the command does with --max-line.
import random
import ../drawn_messages { draw_message }
import ../drawn_sheets { draw_sheet }
import ../main {
  expect_saved, given, given_sheet, inputs, logged, run_on, run_with, saved, three_rules,
}
import ../old_module { OldModule }
import ../reader

with main

const four_rules = ".a \{ color: red }\n.b \{ color: blue }\n.c \{ color: red }\n.d \{ top: 0 }\n"
const four_paragraphs = `<p class="a">1</p><p class="b">2</p><p class="c">3</p><p class="d">4</p>`

fn run_with_limit(sheet: Str, max_line: Int) -> u8 {
  run_with("{given_sheet(sheet, four_paragraphs)} --max-line {max_line}")
}

fn with_feeds(text: Str) -> Text { text.replace("|", "\n") }

test "--max-line has to be a whole number above 0" {
  form = each("in.css a.html -o out.css", "--embedded a.html -o out")
  limit = each("0", "-1", "1.5", "1e3", "0x10", "1,000", "12px", "")
  expect run_with("{form} -w 600 --max-line {limit}") == 2
  expect logged()[0].contains("max-line") and Fs.files == inputs().files and Stdout.out == ""
}

// With a sheet.

test "a sheet gets just the line feeds that it needs, and is named if a line is still too long" {
  (max_line, text, is_named) = each(
    (Int.max_value(), `.a,.c{color:red}.b{color:blue}.d{top:0}`, false),
    (39, `.a,.c{color:red}.b{color:blue}.d{top:0}`, false),
    (23, `.a,.c{color:red}|.b{color:blue}.d{top:0}`, false),
    (16, `.a,.c{color:red}|.b{color:blue}|.d{top:0}`, false),
    (15, `.a,.c{color:red}|.b{color:blue}|.d{top:0}`, true),
    (2, `.a,.c{color:red}|.b{color:blue}|.d{top:0}`, true),
  )
  expect run_with_limit(four_rules, max_line) == 0
  expect saved("out.css") == with_feeds(text)
  notice = "smaller-styles: out.css: a line is longer than {max_line} bytes"
  expect logged() == if is_named { [notice] } else { [] }
  expect Stdout.out == """
    Original:    69 bytes
    Old module:  49 bytes
    New sheet:   {text.size} bytes
    Untouchable: 0 rules kept
    Styles:      the same for 4 elements in 1 message, at 600px

    """
}

test "a line is measured in bytes, and is broken inside an @media block but not inside a string" {
  sheet = """
    .a \{ color: red }
    .b \{ color: blue; content: "é}" }
    .c \{ color: red }
    @media (max-width: 600px) \{
      .a \{ top: 0 }
      .d \{ left: 0 }
    }
    a:hover \{ top: 0 }

    """
  expect run_with_limit(sheet, 43) == 0
  expect saved("out.css") == with_feeds(
    `.a,.c{color:red}|.b{color:blue;content:"é}"}|@media (max-width:600px){.a{top:0}|.d{left:0}}a:hover { top: 0 }`
  )
  expect logged().is_empty()
  expect Stdout.out == """
    Original:    153 bytes
    Old module:  117 bytes
    New sheet:   110 bytes
    Untouchable: 1 rule kept
    Styles:      the same for 4 elements in 1 message, at 600px

    """
}

test "an untouchable at-rule keeps its text, though that leaves a long line" {
  dark = `@media (prefers-color-scheme:dark){.a{top:0}.b{top:1px}.c{top:2px}}`
  expect run_with_limit(dark + four_rules, 50) == 0
  expect saved("out.css") == dark + with_feeds(`|.a,.c{color:red}.b{color:blue}.d{top:0}`)
  expect logged() == ["smaller-styles: out.css: a line is longer than 50 bytes"]
}

test "line feeds never make a sheet longer than the old module's" {
  sheet = List.filled_by(100, n => ".a{n}\{top:{n}px}").join("")
  expect run_with_limit(sheet, 1000) == 0
  expect saved("out.css") == sheet
  expect logged() == [
    "smaller-styles: out.css: a line is longer than 1000 bytes, and more line feeds would make the output too large",
  ]
}

test "a sheet with no byte to spare is written as it was, and its long line is named" {
  sheet = `.a{top:0}.b{top:1px}`
  arguments = given_sheet(sheet, `<p class="a">1</p><p class="b">2</p>`)
  expect run_with("{arguments} --max-line 16") == 0
  expect_saved(sheet, sheet, "0 rules", elements: 2)
  expect logged() == [
    "smaller-styles: out.css: a line is longer than 16 bytes, and more line feeds would make the output too large",
  ]
}

// Says whether `text` is `plain` with line feeds added, each after a `}` and none at the end.
fn only_adds_feeds(plain: Str, text: Str) -> Bool {
  var at = 0
  for byte in text.bytes {
    if plain.get(at) == byte {
      at += 1
    } else if byte != '\n' or plain.get(at - 1) != '}' or at == plain.size {
      return false
    }
  }

  at == plain.size
}

test "a drawn sheet only gains line feeds, within its size, and no long line goes unnamed" (
  seed: u64,
) {
  var rng = random.new(seed)
  message = draw_message(edit rng)
  sheet = draw_sheet(edit rng, [message]).text
  max_line = 1 + rng.below(300)
  expect run_on(sheet, message.html) == 0
  expect run_with("s.css m.html -w 600 --max-line {max_line} -o broken.css") == 0

  text = saved("broken.css")
  expect only_adds_feeds(saved("out.css"), text)
  expect reader.read(text) == reader.read(saved("out.css"))
  expect text.size <= OldModule.merge(sheet).size
  long_notices = if text.split('\n').any(line => line.size > max_line) { 1 } else { 0 }

  // One for each run.
  tag_notices = if sheet.contains(`{#`) or text.contains(`{#`) { 2 } else { 0 }
  expect logged().size == long_notices + tag_notices
}

// With --embedded.

test "each done block gets its line feeds, and is named by its start tag if a line is still too long" {
  fonts = `.a { font-family: Helvetica, Arial } .b { font-family: Georgia } .c { font-family: Helvetica, Arial }`
  rules = "\n{four_rules}".replace("\n", "\r\n")
  html = "<style type=\"text/css\">{rules}</style>\r\n"
    + `<style data-keep>.a { top: 0 } .b { top: 0 } .c { top: 0 }</style>`
    + "\r\n<style>{fonts}</style>\r\n{four_paragraphs}\r\n"
  given("m.html", html)
  expect run_with("--embedded m.html -w 600 --max-line 30 -o out") == 0
  expect saved("out/m.html")
    == html
      .replace(rules, with_feeds(`.a,.c{color:red}.b{color:blue}|.d{top:0}`))
      .replace(fonts, with_feeds(`.a,.c{font-family:Helvetica, Arial}|.b{font-family:Georgia}`))
  expect logged() == ["smaller-styles: m.html:8: a line is longer than 30 bytes"]
  expect Stdout.out == """
    m.html: 368 -> 291 bytes (blocks: 2 done, 1 left)
    Original:    368 bytes
    Old module:  328 bytes
    New total:   291 bytes
    Untouchable: 0 rules kept
    Styles:      the same for 7 elements in 1 message, at 600px

    """
}

test "a block's line feed may use a byte that a later block saves" {
  paragraphs = `<p class="a">1</p><p class="b">2</p><p class="c">3</p>`
  given("m.html", `<style>.a{top:0}.b{top:1px}</style>` + three_rules + paragraphs)
  expect run_with("--embedded m.html -w 600 --max-line 16 -o out") == 0 and logged().is_empty()
  blocks = `<style>.a{top:0}|.b{top:1px}</style><style>.a,.c{color:red}|.b{color:blue}</style>`
  expect saved("out/m.html") == with_feeds(blocks) + paragraphs
  expect Stdout.out == """
    m.html: 144 -> 136 bytes (blocks: 2 done, 0 left)
    Original:    144 bytes
    Old module:  144 bytes
    New total:   136 bytes
    Untouchable: 0 rules kept
    Styles:      the same for 5 elements in 1 message, at 600px

    """
}

test "every block with a long line is named, and no message gets another's spare bytes" {
  given("m.html", three_rules + `<style>p{top:0}</style>` + four_paragraphs)
  given("n.html", "\n<style\n>p\{top:0}i\{top:1}</style>")
  expect run_with("--embedded m.html n.html -w 600 --max-line 1 -o out") == 0
  expect saved("out/n.html") == saved("n.html")
  expect logged() == [
    "smaller-styles: m.html:1: a line is longer than 1 byte",
    "smaller-styles: m.html:1: a line is longer than 1 byte",
    "smaller-styles: n.html:2: a line is longer than 1 byte, and more line feeds would make the output too large",
  ]
}
