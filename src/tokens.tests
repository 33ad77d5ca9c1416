fn before_semicolon(text: Str) -> Text {
  var scanner = scan.new(text)
  tidy(read_until(edit scanner, ";"))
}

test "spaces and comments shrink to one space" {
  expect before_semicolon(" 0 \n /* ; */ auto/**/1px ; rest") == "0 auto 1px"
}

test "strings, URLs, brackets and escapes are read whole" {
  value = each(`"a;  /* é"`, `'it\'s;'`, `URL(data:a;b/*')`, `url( "a);" )`, `f([;]{;})`, `a\;b`)
  expect before_semicolon("{value}; rest") == value
}

test "whatever isn't closed is reported where it opens" {
  expect before_semicolon(
    each("a /* b", "a 'b\n'", "a url(b", "a (b;", "a ]")
  ) fails scan.ParseError { line: 1, column: 3, .. }
}
