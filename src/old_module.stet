// The calls that we make to the old Python module, legacy/email_styles.py. old_module.py answers
// them.
import glue

// In quirks mode, classes and ids ignore the case of ASCII letters, and a <table> doesn't end an
// open <p>. Mail clients drop or replace a doctype as they please, so any message may get either.
pub type Mode = standards | quirks

// Whether a client meets a condition, which is the text between an "[if" and its "]".
pub data Verdict { condition: Text, is_met: Bool }

// A message, and one way that a mail client may read it.
pub data Reading {
  file_name: Text = "",  // This is only for naming the message in an error.
  html: Text,
  mode: Mode = :standards,
  verdicts: List<Verdict> = [],  // A client with none takes conditions for plain comments.
}

// A stretch of a message, in bytes.
pub data Span { start: Size, end: Size } where start <= end

pub fn Span.size(self) -> Size { @end - @start }
pub fn Span.text_in(self, message: Str) -> Str { message[@start..@end] }

// An element of a message, with its place in the tree.
pub data Element {
  tag: Text,
  attributes: Map<Text, Text>,
  line: Int,
  parent: Size?,
  sheet: Span?,      // Where its text is, if it's a <style> that isn't part of SVG or MathML.
  is_unended: Bool,  // It holds only text, and has no end tag.
}

// Elements are of one kind if they have the same tag, classes and id, and their parents are of one
// kind too. No selector in the language can tell them apart, so the first stands for them all.
pub data Kind {
  tag: Text,
  line: Int,
  is_left_out: Bool,      // It has no start tag in the message, but a mail client supplies one.
  selectors: List<Text>,  // Those of the sheet's selectors that pick it.
  members: List<Size>,    // The positions of its elements among the message's, in order.
}

// A <template>, <frameset> or <plaintext>, or a <select> that isn't closed or holds more than its
// choices. The reader can't tell where a mail client would put the elements after it. Or else
// it's an element with a template tag in its class or id, which hides the selectors that will pick
// it.
pub data Unsupported {
  tag: Text,
  line: Int,
  templated: Text?,  // The attribute that has the template tag.
}

// An element's settings: a value for each property.
pub type Style = Map<Text, Text>

pub port OldModule {
  // Returns the sheet as the old module would shorten it.
  merge(sheet: Str) readonly -> Text fails glue.LibraryError

  // Lists the text of each untouchable rule, in order.
  untouchables(sheet: Str) readonly -> List<Text> fails glue.LibraryError

  // Lists the kinds of a message's elements, in the order that the first of each opens.
  kinds(reading: Reading, selectors: [Text]) readonly -> List<Kind>
    fails Unsupported | glue.LibraryError

  // Lists every element, with all that any selector could tell them apart by.
  elements(reading: Reading) readonly -> List<Element> fails Unsupported | glue.LibraryError

  // Returns a style for each of the kinds, in their order.
  resolve(sheet: Str, reading: Reading, width: Int) readonly -> List<Style> fails glue.LibraryError
}
