// Breaks a sheet's lines between its rules, since a mail server may break a long one anywhere.
import ./reader
import ./templates

// Lists the offsets at which the sheet needs a line feed. Each is as late as it can be.
pub fn plan_feeds(sheet: Str, max_line: Int) -> List<Size> {
  claim if succeeds {
    every feed in result { is_after_brace(sheet, feed) }
  }

  places = reader.find_ends(sheet).filter(end => is_after_brace(sheet, end))
  var feeds = List<Size>(), line_start = 0, previous = 0
  for at, place in places {
    // An untouchable rule or a value may have line feeds of its own.
    if sheet[previous..place].find_last('\n') is some(feed) { line_start = previous + feed + 1 }
    previous = place

    next = places.get(at + 1) else sheet.size
    line_end = place + sheet[place..next].find_or_end('\n')
    if line_end - line_start > max_line {
      feeds.push(place)
      line_start = place
    }
  }

  feeds
}

fn is_after_brace(sheet: Str, at: Size) -> Bool { 0 < at < sheet.size and sheet[at - 1] == '}' }

// Taking out some line feeds gives the sheet. Each of those follows a `}`, and none is at the end.
pub spec fn only_adds_feeds(sheet: Str, text: Str) -> Bool {
  opaque
  any feeds: [Size] {
    text.bytes == with_feeds(sheet.bytes, feeds)
      and every feed in feeds { 0 < feed < sheet.size and sheet[feed - 1] == '}' }
  }
}

spec fn with_feeds(sheet: [u8], feeds: [Size]) -> [u8] {
  claim if templates.has_tag(result) { templates.has_tag(sheet) }

  last = feeds.last() else return sheet
  if last > sheet.size { return sheet }
  with_feeds(sheet[..last], feeds[..feeds.size - 1]) + ['\n'] + sheet[last..]
}

pub fn add_feeds(sheet: Str, feeds: [Size]) -> Text {
  claim result.bytes == with_feeds(sheet.bytes, feeds)
  claim if (every feed in feeds { is_after_brace(sheet, feed) }) { only_adds_feeds(sheet, result) }
  claim result.size == sheet.size + feeds.size
  claim if templates.has_tag(result.bytes) { templates.has_tag(sheet.bytes) }

  var text = "", copied: Size = 0
  for at, feed in feeds {
    invariant copied == if at == 0 { 0 } else { feeds[at - 1] }

    text.add(sheet[copied..feed])
    text.push('\n')
    copied = feed
  }

  text + sheet[copied..]
}

// These bytes are all on one line.
spec fn is_unbroken(text: [u8], start: Int, end: Int) -> Bool {
  0 <= start < end <= text.size and every at in start..end { text[at] != '\n' }
}

pub spec fn lines_fit(text: [u8], max_line: Int) -> Bool {
  every start in 0..text.size {
    every end in 0..=text.size {
      if is_unbroken(text, start, end) { end - start <= max_line }
    }
  }
}

pub fn has_long_line(text: Str, max_line: Int) -> Bool {
  claim if max_line > 0 { result == not lines_fit(text.bytes, max_line) }

  var length = 0
  for at, byte in text.bytes {
    invariant length == at or text[at - length - 1] == '\n'

    length = if byte == '\n' { 0 } else { length + 1 }
    prove length == 0 or is_unbroken(text.bytes, at + 1 - length, at + 1)
    if length > max_line { return true }
  }

  false
}
