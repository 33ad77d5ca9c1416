// Breaks a sheet's lines between its rules, since a mail server may break a long one anywhere.
import ./reader

// Lists the offsets at which the sheet needs a line feed. Each is as late as it can be.
pub fn plan_feeds(sheet: Str, max_line: Int) -> List<Size> {
  places = reader.find_ends(sheet).filter(end => is_after_brace(sheet, end))
  var feeds = List<Size>(), line_start = 0, previous = 0
  for at, place in places {
    // An untouchable rule or a value may have line feeds of its own.
    if sheet[previous..place].find_last('\n') is some(feed) { line_start = previous + feed + 1 }
    previous = place

    next = places.get(at + 1) else sheet.size
    line_end = place + sheet[place..next].find_or_end('\n')
    if line_end - line_start > max_line {
      feeds.push(place)
      line_start = place
    }
  }

  feeds
}

fn is_after_brace(sheet: Str, at: Size) -> Bool { 0 < at < sheet.size and sheet[at - 1] == '}' }

pub fn add_feeds(sheet: Str, feeds: [Size]) -> Text {
  var text = "", copied: Size = 0
  for feed in feeds {
    text.add(sheet[copied..feed])
    text.push('\n')
    copied = feed
  }

  text + sheet[copied..]
}

pub fn has_long_line(text: Str, max_line: Int) -> Bool {
  var length = 0
  for byte in text.bytes {
    length = if byte == '\n' { 0 } else { length + 1 }
    if length > max_line { return true }
  }

  false
}
