import ./reader
import ./sheet

test "identical rules are merged, and no others" {
  expect OldModule.merge(`.a { top: 0 } .b { color: red } .c { top: 0 } .d { top: 0; left: 0 }`)
    == `.a,.c{top:0}.b{color:red}.d{top:0;left:0}`
}

test "a rule isn't merged past one that competes with it, or out of its @media block" {
  text = each(
    `.a{color:red}.b{color:blue}.c{color:red}`,
    `.a{margin:0}.b{margin-top:1px}.c{margin:0}`,
    `.a{top:0}@import "b";.c{top:0}`,
    `.a{top:0}@media all{.c{top:0}}`,
    `/* keep */ .a { top: 0 }.c{top:0}`,
  )
  expect OldModule.merge(text) == text
}

test "the old module reads a sheet as we do" {
  text = `
    /* Brand */ TD  .a > b , .c/**/.d { COLOR : Red ;; --Gap: 0/**/1px; } .e { }
    .f { background: URL(data:a;b/*'); content: "} é;  \"" ; width: calc( (1px) ) }
    /* why */ /* Keep */ .g { }  .h { /* keep */ top: 0 }  a:hover, [a="x,y"] { top: 0 }
    @MEDIA only screen and ( max-width : 600px ) { a { top: 0 } @page { top: 0 } }
    @media print { a { top: 0 } }  @import url(a;b) ;
    `
  expect OldModule.merge(text) == sheet.write(reader.read(text))
}

const fragments: List<Text> = [
  "a",
  ".b",
  "#c",
  "*",
  ">",
  ",",
  " ",
  "\n",
  ":",
  ";",
  "\{",
  "}",
  "(",
  ")",
  "\"",
  "\\",
  "/",
  "-",
  "é",
  "url(",
  "/**/",
  "/*keep*/",
  "@a",
  "@media all\{",
  "x:y",
]

// The sheet has no twins to merge, so any difference comes from how it's read.
test "the old module reads a sheet with odd fragments as we do" (edits: [(u8, u8); 2]) {
  var parts: List<Text> = [
    "@media ",
    "all",
    "\{",
    "a",
    ".b",
    "\{",
    "p",
    ":",
    "q",
    "}",
    "}",
    "i",
    "\{",
    "r",
    ":",
    "s",
    "}",
  ]
  for (at, fragment) in edits {
    parts.insert(Int(at) % parts.size, fragments[Int(fragment) % fragments.size])
  }

  text = parts.join("")
  rules = reader.read(text) catch _ { return }
  expect OldModule.merge(text) == sheet.write(rules)
}
