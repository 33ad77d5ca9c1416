// Splits a sheet into tokens, so that punctuation in a string, a comment or a URL isn't mistaken
// for the sheet's own.
import scan { Scanner }

pub const spaces = ascii_set(" \t\r\n\u{c}")

// Reads a run of spaces, a comment, a string, an unquoted URL, an escape or else one character.
pub fn read(edit scanner: Scanner) -> Text {
  start = scanner.offset()
  if scanner.eat("/*") {
    _ = scanner.eat_until_text("*/")
    if not scanner.eat("*/") { fail scanner.error_at(start, "this comment isn't closed") }
  } else if eat_unquoted_url_opening(edit scanner) {
    if not eat_through(edit scanner, ')') { fail scanner.error_at(start, "this URL isn't closed") }
  } else if scanner.eat_while(spaces).is_empty() {
    first = scanner.next()
    if first is some(quote) and quote is '"' | '\'' and not eat_through(edit scanner, quote) {
      fail scanner.error_at(start, "this string isn't closed")
    }

    if first == '\\' { eat_escaped(edit scanner) }
  }

  scanner.text_since(start)
}

// Reads what follows a backslash: up to six hex digits, or else one character.
fn eat_escaped(edit scanner: Scanner) {
  if not is_hex_digit(scanner.next()) { return }
  for _ in 1..6 {
    if is_hex_digit(scanner.peek()) { _ = scanner.next() }
  }
}

fn is_hex_digit(c: Char?) -> Bool { c?.to_digit(16) is not none }

fn eat_unquoted_url_opening(edit scanner: Scanner) -> Bool {
  var ahead = scanner
  if not "url(".chars.all(c => ahead.next()?.lower_ascii() == c) { return false }
  ahead.skip_while(spaces)
  if ahead.peek() is some('"' | '\'') { return false }
  scanner = ahead
  true
}

// Reads through the first `closing` that isn't escaped. Returns false if there's none. A string has
// to close on its own line.
fn eat_through(edit scanner: Scanner, closing: Char) -> Bool {
  while scanner.next() is some(c) {
    if c == closing { return true }
    if c == '\n' and closing != ')' { return false }
    if c == '\\' and not scanner.eat("\r\n") { _ = scanner.next() }
  }

  false
}

// Reads tokens up to the end, or to the first of `stops` that isn't inside brackets.
pub fn read_until(edit scanner: Scanner, stops: AsciiSet) -> List<Text> {
  var tokens = List<Text>(), open = List<(Str, Size)>()
  while scanner.peek_byte() is some(byte) and not (open.is_empty() and stops.has(byte)) {
    start = scanner.offset()
    token = read(edit scanner)
    match token {
      "(" => open.push((")", start))
      "[" => open.push(("]", start))
      "\{" => open.push(("}", start))
      ")" | "]" | "}" => if open.pop()?.0 != token {
        fail scanner.error_at(start, "unexpected {token}")
      }
      else => {}
    }

    tokens.push(token)
  }

  if open.last() is some((closing, start)) {
    fail scanner.error_at(start, "no {closing} closes this")
  }

  tokens
}

pub fn is_comment(token: Str) -> Bool { token.starts_with("/*") }

// Joins tokens with one space for each run of spaces and comments, and none at either end.
pub fn tidy(tokens: [Text]) -> Text {
  var text = "", gap = "", previous = ""
  for token in tokens {
    if is_comment(token) or spaces.has(token[0]) {
      gap.add(token)
    } else {
      if not text.is_empty() and not gap.is_empty() { text.add(shortest_gap(previous, gap)) }
      text.add(token)
      (previous, gap) = (token, "")
    }
  }

  text
}

// An escape such as \e9 takes one space as its own end, so it needs a second before the next word.
fn shortest_gap(previous: Str, gap: Str) -> Str {
  follows_hex = previous.starts_with("\\") and is_hex_digit(previous.char_list().get(1))
  if follows_hex and gap.size > 1 and gap != "\r\n" { "  " } else { " " }
}
