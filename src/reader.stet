// Reads the style language that README.md describes. Selectors and at-rules that are outside it
// can't be resolved, so they're read as untouchable.
import scan { Scanner }
import unicode
import ./sheet { Media, Rule, Setting }
import ./tokens

const name_bytes = ascii_set_where(c => c is 'a'..='z' | 'A'..='Z' | '0'..='9' | '-' | '_')

data Found { rules: List<Rule> = [], ends: List<Size> = [] }

pub fn read(text: Str) -> List<Rule> { read_sheet(text).rules }

// Lists the offset just after each rule and each @media block, in order. An untouchable at-rule is
// one rule, whatever it has inside.
pub fn find_ends(text: Str) -> List<Size> { read_sheet(text).ends }

fn read_sheet(text: Str) -> Found {
  var scanner = scan.new(text), found = Found {}
  _ = scanner.eat("\u{feff}")
  read_rules(edit scanner, Media {}, edit found)
  scanner.expect_end()
  found
}

// Reads up to the end of the sheet, or of the @media block.
fn read_rules(edit scanner: Scanner, media: Media, edit found: Found) {
  var has_dropped = false
  loop {
    mark = skip_blanks(edit scanner)
    if scanner.peek() is none | some('}') {
      if mark is some(at) { fail scanner.error_at(at, "no rule follows this mark") }
      return
    }

    count = found.rules.size
    if scanner.peek() == '@' {
      if has_dropped
          and media.condition.is_empty()
          and not found.rules.any(is_written_with_braces) {
        refuse_if_revived(scanner)
      }

      read_at_rule(edit scanner, media, mark, edit found)
    } else if read_rule(edit scanner, media, mark) is some(rule) {
      found.rules.push(rule)
    }

    found.ends.push(scanner.offset())
    if found.rules.size == count { has_dropped = true }
  }
}

fn is_written_with_braces(rule: Rule) -> Bool {
  not rule.media.condition.is_empty() or rule.untouchable_text?.ends_with(";") != true
}

// These at-rules only count before the first rule or block with braces.
fn refuse_if_revived(scanner: Scanner) {
  var ahead = copy scanner
  name = at_rule_name(tokens.read_until(edit ahead, ascii_set("\{;}")))
  if name is "import" | "namespace" {
    fail scanner.error(
      "mail clients ignore this @{name}, but wouldn't once the empty rules before it are dropped"
    )
  }
}

// Returns it in lower case, with any escapes undone.
fn at_rule_name(heading: [Text]) -> Text {
  var name = "", follows_hex = false
  for token in heading[1..] {
    code = token.strip_prefix("\\")?.parse_digits(16)
    if code is some(number) {
      name.push_char(Char.of(u32(number)) else '\u{fffd}')
    } else if name_bytes.has(token[0]) or token.starts_with("\\") or not token.is_ascii() {
      name.add(token.trim_prefix("\\"))
    } else if not (follows_hex and token is " " | "\t" | "\n" | "\r" | "\r\n" | "\u{c}") {
      break
    }

    follows_hex = code is not none
  }

  name.lower_ascii()
}

// Skips spaces and comments. Returns the offset of the first mark among them.
fn skip_blanks(edit scanner: Scanner) -> Size? {
  var mark: Size? = none
  loop {
    scanner.skip_while(tokens.spaces)
    start = scanner.offset()
    var ahead = copy scanner
    if not ahead.eat("/*") { return mark }
    if is_mark(tokens.read(edit scanner)) { mark = mark else start }
  }
}

fn is_mark(token: Str) -> Bool {
  tokens.is_comment(token) and unicode.trim(token[2..token.size - 2]).lower_ascii() == "keep"
}

fn read_at_rule(edit scanner: Scanner, outer: Media, mark: Size?, edit found: Found) {
  start = mark else scanner.offset()
  heading = tokens.read_until(edit scanner, ascii_set("\{;}"))
  if not scanner.eat(";") {
    scanner.expect_token("\{")
    if outer.condition.is_empty() and parse_media(tokens.tidy(heading)) is some(media) {
      if mark is not none or heading.any(token => is_mark(token)) {
        fail scanner.error_at(start, "mark the rules inside this @media block, and not the block")
      }

      read_rules(edit scanner, media, edit found)
      scanner.expect_token("}")
      return
    }

    _ = tokens.read_until(edit scanner, "}")
    scanner.expect_token("}")
  }

  found.rules.push(Rule {
    media: outer,
    untouchable_text: scanner.text_since(start),
    is_outside: true,
  })
}

// Returns none unless the heading is for a screen and a range of widths.
fn parse_media(heading: Str) -> Media? {
  var condition: Text = try heading.lower_ascii().strip_prefix("@media ")
  for (loose, tight) in [("( ", "("), (" )", ")"), (" :", ":"), (": ", ":")] {
    condition = condition.replace(loose, tight)
  }

  var media = Media { condition }
  for at, part in condition.split_text(" and ").list() {
    if part.strip_prefix("(min-width:") is some(rest) {
      media.min_width = max(media.min_width, try parse_pixels(rest))
    } else if part.strip_prefix("(max-width:") is some(rest) {
      media.max_width = min(media.max_width, try parse_pixels(rest))
    } else if at > 0 or part is not "screen" | "only screen" | "all" {
      return none
    }
  }

  media
}

fn parse_pixels(text: Str) -> Int? { (try text.strip_suffix("px)")).parse_digits(10) }

// Returns none for a rule that sets nothing and needn't be kept.
fn read_rule(edit scanner: Scanner, media: Media, mark: Size?) -> Rule? {
  start = mark else scanner.offset()
  var rule = Rule { media }
  loop {
    rule.selectors.push(read_selector(edit scanner))
    if not scanner.eat(",") { break }
  }

  scanner.expect_token("\{")
  loop {
    if read_setting(edit scanner) is some(setting) { rule.settings.push(setting) }
    if not scanner.eat(";") { break }
  }

  scanner.expect_token("}")
  text = scanner.text_since(start)
  rule.is_outside = not rule.selectors.all(selector => is_simple(selector))
  if has_mark(text) or rule.is_outside {
    rule.untouchable_text = text
  } else if rule.settings.is_empty() {
    return none
  }

  rule
}

fn has_mark(rule_text: Str) -> Bool {
  var scanner = scan.new(rule_text)
  while not scanner.is_at_end() {
    if is_mark(tokens.read(edit scanner)) { return true }
  }

  false
}

fn read_selector(edit scanner: Scanner) -> Text {
  start = scanner.offset()

  parts = tokens.read_until(edit scanner, ascii_set(",\{;}"))
  if has_comment_in_name(parts) { return scanner.text_since(start) }

  // A comment can't count as a space here, since a space means "inside".
  selector = tokens.tidy(parts.filter(token => not tokens.is_comment(token)))
  if selector.is_empty() { fail scanner.error_at(start, "expected a selector") }
  selector.replace(" >", ">").replace("> ", ">")
}

// A mail client ignores a selector such as `.a/**/b`, so it mustn't be tidied into `.ab`.
fn has_comment_in_name(parts: [Text]) -> Bool {
  var is_in_name = false, follows_comment = false
  for token in parts {
    is_name = name_bytes.has(token[0])
    if is_in_name and follows_comment and is_name { return true }
    follows_comment = tokens.is_comment(token)
    if not follows_comment { is_in_name = is_name or token == "#" }
  }

  false
}

// Says whether a selector has only tags, classes and ids, joined by spaces or `>`. A mail client
// drops a whole rule for one selector that it doesn't know, so no others may be grouped.
fn is_simple(selector: Str) -> Bool {
  selector.split_in(ascii_set(" >")).all(step => {
    names = step.split_in(ascii_set(".#")).list()
    not step.is_empty()
      and (names[0] is "" | "*" or is_identifier(names[0]))
      and names[1..].all(name => is_identifier(name))
  })
}

fn is_identifier(name: Str) -> Bool {
  name.trim_prefix("-").get(0) is some(first)
    and (first.is_letter() or first == '_')
    and name.bytes.all(byte => name_bytes.has(byte))
}

// Returns none if there's nothing before the next `;` or `}`.
fn read_setting(edit scanner: Scanner) -> Setting? {
  _ = skip_blanks(edit scanner)
  if scanner.peek() is none | some(';' | '}') { return none }
  start = scanner.offset()
  name: Text = scanner.eat_while(name_bytes)
  _ = skip_blanks(edit scanner)
  if name.is_empty() or not scanner.eat(":") {
    fail scanner.error_at(start, "expected a setting, such as color: red")
  }

  value = tokens.tidy(tokens.read_until(edit scanner, ascii_set("\{;}")))
  if value.is_empty() { fail scanner.error_at(start, "this setting has no value") }

  // Only a custom property's name depends on its case.
  Setting { name: if name.starts_with("--") { name } else { name.lower_ascii() }, value }
}
