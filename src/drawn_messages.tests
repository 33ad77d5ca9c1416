// Draws a tree of elements, and only then writes it as HTML, in any of the ways that the HTML
// standard reads as that tree. So tests know a message's elements without asking a reader.
import random { Rng }
import ./old_module { Mode, Span }

// `names` has what picks the element: "*", its tag, each ".class" and any "#id". It has no line if
// its start tag was left out.
pub data Known { tag: Text, names: List<Text>, parent: Size?, line: Int? }

// The elements are those that a mail client finds in this mode, which the doctype doesn't give
// away.
pub data Drawn {
  html: Text,
  mode: Mode,
  elements: List<Known>,
  tag_places: List<Size>,  // Offsets where one more tag would count, and not be inside a <select>.
  sheets: List<Span>,      // The text of each <style>.
}

data Node { tag: Text, attributes: List<Text>, children: List<Node> }

const inline = "span span b font a img br textarea svg select"
const flow = "{inline} p p p div div table table table ul dl h1 center section hr style script form"

// The tags that an element may hold.
fn contents(tag: Str) -> Str {
  match tag {
    "head" => "meta title style"
    "body" | "div" | "td" | "th" | "li" | "dd" | "center" | "section" | "foreignobject" | "form" =>
      flow
    "p" | "h1" | "dt" | "caption" | "span" | "b" | "font" | "a" => inline
    "table" => "caption colgroup thead tbody tbody tbody tfoot"
    "colgroup" => "col"
    "thead" | "tbody" | "tfoot" => "tr"
    "tr" => "td td th"
    "ul" => "li"
    "dl" => "dt dd"
    "select" => "option optgroup"
    "optgroup" => "option"
    "svg" | "g" => "g path foreignobject"
    else => ""
  }
}

fn is_void(tag: Str) -> Bool { tag is "img" | "br" | "hr" | "meta" | "col" }
fn holds_only_text(tag: Str) -> Bool { tag is "title" | "style" | "script" | "textarea" }

pub fn one_of(edit rng: Rng, choices: [Str]) -> Text { copy choices[rng.below(choices.size)] }

// `room` is about how many elements there may be inside it. `around` has its ancestors' tags.
fn draw_node(edit rng: Rng, mode: Mode, tag: Str, room: Int, around: [Text]) -> Node {
  var attributes = List<Text>(), children = List<Node>()
  if rng.below(2) == 0 {
    id = one_of(edit rng, ["#d", "#D"])
    attributes = rng.sample<Text>([".a", ".b", ".c", ".A", ".B", id], 1 + rng.below(3))
  }

  open = around + [copy tag]
  var allowed =
    contents(tag).words().filter(child => not (child is "a" | "form" and open.has(child)))
  if tag == "p" and mode == :quirks { allowed.grow_by(4, "table") }
  if tag == "html" {
    children = [
      draw_node(edit rng, mode, "head", 2, open),
      draw_node(edit rng, mode, "body", room, open),
    ]
  } else if room > 0 and not allowed.is_empty() {
    count = 1 + rng.below(min(room, 3))
    for _ in 0..count {
      child = one_of(edit rng, allowed)
      children.push(draw_node(edit rng, mode, child, (room - 1) / count, open))
    }
  }

  Node { tag, attributes, children }
}

// Where an element stands, which decides the tags that it may leave out.
data Place {
  parent: Size? = none,
  next_tag: Text? = none,
  follows_unclosed: Bool = false,
  ends_cell: Bool = false,  // No tag is written between its end and the end of a table's cell.
}

// These two follow "Optional tags" in the standard, apart from <tr>, which its parser supplies too.
fn may_omit_start(node: Node, place: Place) -> Bool {
  node.attributes.is_empty() and match node.tag {
    "html" | "head" => true
    "body" => node.children.first()?.tag is not some("style" | "script")
    "tbody" | "colgroup" | "tr" => not node.children.is_empty() and not place.follows_unclosed
    else => false
  }
}

fn may_omit_end(tag: Str, parent_tag: Str, next_tag: Str?, mode: Mode) -> Bool {
  match tag {
    "html" | "head" | "body" | "li" | "dt" | "dd" | "option" => true
    "optgroup" => next_tag != "option"
    "caption" | "colgroup" | "thead" | "tbody" | "tfoot" | "tr" | "td" | "th" => true
    "p" => match next_tag {
      some("table") => mode == :standards
      some(next) => next is "p" | "div" | "ul" | "dl" | "h1" | "center" | "section" | "hr"
      none => parent_tag is not "foreignobject" | "form"
    }
    else => false
  }
}

// Leaving these out is a mistake, but a common one, and the standard says what comes of it.
fn may_forget_end(tag: Str, parent_tag: Str, place: Place) -> Bool {
  if place.ends_cell {
    return tag is "span" | "b" | "font" | "a" | "div" | "center" | "section" | "ul" | "h1"
  }

  tag == "span" and place.next_tag is none and parent_tag is "p" | "li" | "dd" | "div" | "h1"
}

type Writer {
  rng: Rng,
  mode: Mode,
  html: Text = "",
  elements: List<Known> = [],
  tag_places: List<Size> = [],
  sheets: List<Span> = [],
  is_in_unended_form: Bool = false,
}

pub fn draw_message(edit rng: Rng) -> Drawn {
  mode = Mode.all[rng.below(Mode.all.size)]
  root = draw_node(edit rng, mode, "html", rng.below(120), [])
  var writer = Writer { rng: random.new(rng.next()), mode }
  writer.add_one_of(["", "<!DOCTYPE html>\n", "\u{feff}<!doctype html>"])
  _ = writer.write(root, Place {})
  Drawn {
    html: writer.html,
    mode,
    elements: writer.elements,
    tag_places: writer.tag_places,
    sheets: writer.sheets,
  }
}

fn Writer.add_one_of(edit self, choices: [Str]) { @html.add(one_of(edit @rng, choices)) }

fn Writer.add_in_any_case(edit self, word: Str) { @add_one_of([word, word, word.upper_ascii()]) }

// Returns whether it left out the end tag.
fn Writer.write(edit self, node: Node, place: Place) -> Bool {
  number = @elements.size
  omits_start = may_omit_start(node, place) and @rng.below(2) == 0
  @elements.push(Known {
    tag: node.tag,
    names: ["*", node.tag] + node.attributes,
    parent: place.parent,
    line: if omits_start { none } else { 1 + @html.count("\n") },
  })

  // A slash only closes an element of SVG.
  is_svg = node.tag is "svg" | "g" | "path" | "foreignobject"
  has_slash = @rng.below(4) == 0 and (not is_svg or node.children.is_empty())
  if not omits_start { @write_start_tag(node, has_slash) }
  if is_void(node.tag) or (is_svg and has_slash) { return false }

  parent_tag = place.parent.map(parent => copy @elements[parent].tag) else ""
  if node.tag == "form" { @is_in_unended_form = true }

  // A form's end tag may come early, inside its last child, which stays open.
  if parent_tag == "form" and node.tag == "div" and place.next_tag is none and @rng.below(2) == 0 {
    @html.add("</form>")
    @is_in_unended_form = false
  }

  omits_end = @rng.below(2) == 0
    and (may_omit_end(node.tag, parent_tag, place.next_tag, @mode)
      or may_forget_end(node.tag, parent_tag, place))
  if node.tag == "script" and @rng.below(2) == 0 {
    @add_one_of([
      "<!--<script></script><select>-->",
      "<!-- <SCRIPT a></script><b>",
      "<!--><script>",
    ])
  } else if holds_only_text(node.tag) {
    start = @html.size
    @add_one_of(["", "a > b", "<p class=a>", "<template>", "</div></styles><!--", "é<style>"])
    if node.tag == "style" { @sheets.push(Span { start, end: @html.size }) }
  } else {
    @write_children(node, number, node.tag is "td" | "th" or (place.ends_cell and omits_end))
  }

  if omits_end { return true }
  if node.tag == "form" and not replace(edit @is_in_unended_form, false) { return false }
  @html.add("</")
  @add_in_any_case(node.tag)
  @add_one_of([">", ">", "\n>"])
  false
}

fn Writer.write_children(edit self, node: Node, number: Size, ends_cell: Bool) {
  var follows_unclosed = false
  for at, child in node.children {
    @write_filler(number, follows_unclosed)
    next_tag = node.children.get(at + 1).map(next => copy next.tag)
    follows_unclosed = @write(child, Place {
      parent: number,
      next_tag,
      follows_unclosed,
      ends_cell: ends_cell and next_tag is none,
    })
  }

  @write_filler(number, follows_unclosed)
}

fn Writer.write_start_tag(edit self, node: Node, has_slash: Bool) {
  @html.add("<")
  @add_in_any_case(if node.tag == "img" and @rng.below(2) == 0 { "image" } else { node.tag })
  @add_one_of([
    "",
    "",
    " nowrap",
    ` title="a > b class=c"`,
    " data-class=a",
    ` alt='<p id="d">'`,
    ` alt="> <select>"`,
  ])
  for (attribute, sign) in [("class", "."), ("id", "#")] {
    var values = node.attributes.filter_map(name => name.strip_prefix(sign).map(rest => copy rest))
    if values.is_empty() { continue }

    // A no-break space doesn't separate classes, so that's one class, which no selector can name.
    if attribute == "class" and @rng.below(4) == 0 { values.push("b\u{a0}c&nbsp;a") }
    gap = one_of(edit @rng, [" ", "  ", "\t", "\r\n", "&#32;"])
    quote = one_of(edit @rng, [`"`, "'", if values.size == 1 { "" } else { `"` }])
    @add_one_of([" ", "\n  "])
    @add_in_any_case(attribute)
    @add_one_of(["=", "=", " = "])
    @html.add("{quote}{values.join(gap)}{quote}")
    @add_one_of(["", "", " {attribute}=c"])  // Only the first one counts.
  }

  @add_one_of(if has_slash { [" />", "\n/>"] } else { [">", " >"] })
}

// Writes something that isn't an element.
fn Writer.write_filler(edit self, parent: Size, follows_unclosed: Bool) {
  is_in_select = @elements[parent].tag is "select" | "optgroup" | "option"
  if not is_in_select { @tag_places.push(@html.size) }
  match @rng.below(7) {
    0 => @add_one_of([
      "<!-- <p class=a> -->",
      "<!-- <b> <template> <frameset> <plaintext> <select> </select> -->",
      "<!-->",
      "<!--->",
      "<!-- -- ><p> -->",
      "<!-- --!>",
      "<?php ?>",
      "<![odd]>",
    ])
    1 | 2 if contents(@elements[parent].tag).starts_with(inline) =>
      @add_one_of(["Hi", "1 < 2", "&lt;p&gt;", "é"])
    3 if not follows_unclosed and not is_in_select => {
      stray = one_of(edit @rng, ["div", "span", "font", "li", "center", "img", "template"])
      if not @could_close(stray, parent) { @html.add("</{stray}>") }
    }
    4 if @is_in_unended_form and contents(@elements[parent].tag).starts_with(inline) =>
      @html.add("<form class=a>")
    5 if @elements[parent].tag is "svg" | "g" =>
      @add_one_of(["<![CDATA[]]>", "<![CDATA[ > <template> ]> <p>\n]]]>"])
    else => @add_one_of(["", "", " ", "\n"])
  }
}

// An end tag closes nothing outside its own table.
fn Writer.could_close(self, tag: Str, inside: Size) -> Bool {
  element = @elements[inside]
  element.tag == tag
    or (element.tag != "table" and element.parent is some(parent) and @could_close(tag, parent))
}

// An element has to have all of these names, and to be a child or else any descendant of the last
// step's.
pub data Step { names: List<Text>, is_child: Bool }

pub data Selector { steps: List<Step> }

// Follows some element's ancestors, with the odd wrong turn, so that it often just hits or just
// misses.
pub fn draw_selector(edit rng: Rng, elements: [Known]) -> Selector {
  var steps = List<Step>(), at = rng.below(elements.size)
  loop {
    if rng.below(8) == 0 { at = rng.below(elements.size) }
    element = elements[at]
    var names = rng.sample(element.names[2..], rng.below(element.names.size - 1))
    if names.is_empty() or rng.below(2) == 0 {
      names.insert(0, element.names[min(rng.below(4), 1)])
    }

    steps.insert(0, Step { names, is_child: rng.below(2) == 0 })
    at = element.parent else break
    if rng.below(3) == 0 { at = elements[at].parent else break }
    if steps.size == 4 or rng.below(3) == 0 { break }
  }

  Selector { steps }
}

// Spells out every step from the root, so it only picks the element if each parent is right.
pub fn path_to(elements: [Known], at: Size) -> Selector {
  above = elements[at].parent.map(parent => path_to(elements, parent).steps) else []
  Selector { steps: above + [Step { names: copy elements[at].names[1..], is_child: true }] }
}

pub fn Selector.text(self) -> Text {
  var text = ""
  for at, step in @steps {
    if at > 0 {
      text.add(if step.is_child { ">" } else { " " })
    }

    text.add(step.names.join(""))
  }

  text
}

pub fn Selector.picks(self, message: Drawn, at: Size) -> Bool { leads_to(@steps, message, at) }

fn Known.has_name(self, name: Str, mode: Mode) -> Bool {
  match mode {
    :standards => @names.has(name)
    :quirks => @names.any(own => own.equals_no_case_ascii(name))
  }
}

fn leads_to(steps: [Step], message: Drawn, at: Size) -> Bool {
  last = steps[steps.size - 1]
  elements = message.elements
  if not last.names.all(name => elements[at].has_name(name, message.mode)) { return false }
  if steps.size == 1 { return true }

  var above = elements[at].parent
  while above is some(ancestor) {
    if leads_to(steps[..steps.size - 1], message, ancestor) { return true }
    if last.is_child { break }
    above = elements[ancestor].parent
  }

  false
}
