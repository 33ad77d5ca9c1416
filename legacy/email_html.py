"""Reads a message into a tree of elements, by the parsing rules of the HTML standard.

Those take a condition for a plain comment. email_conditions.py is for the clients that obey one.
"""
import re
from dataclasses import dataclass, replace
from html import unescape
from itertools import takewhile

# With re.ASCII, \s leaves out the no-break space, as HTML does.
FLAGS = re.VERBOSE | re.DOTALL | re.IGNORECASE | re.ASCII
ATTRIBUTE = re.compile(r"""([^\s/>][^\s/>=]*) (?: \s*=\s* (?:"([^"]*)"?|'([^']*)'?|([^\s>]*)) )?""", FLAGS)
TOKEN = re.compile(
    rf"""<(?P<end>/?) (?P<tag>[a-z][^\s/>]*) (?P<attributes>(?:\s|/(?!>)|{ATTRIBUTE.pattern})*) (?P<close>/?>|\Z)
    | <!-- (?:-?> | .*?(?:--!?>|\Z)) | <[!?/][^>]*>? | (?P<text>.[^<]*)""",
    FLAGS,
)
CDATA = re.compile(r"(?-i:<!\[CDATA\[) .*? (?:]]>|\Z)", FLAGS)
SCRIPT_SWITCH = re.compile(r"<!(?=--) | --> | </?script(?=[\s/>])", FLAGS)
TEMPLATE_TAG = re.compile(r"\{[{%]")


def tags(words):
    return frozenset(words.split())


VOID = tags("area base basefont bgsound br col embed hr img input keygen link meta param source track wbr")
RAW_TEXT = tags("iframe noembed noframes script style textarea title xmp")
FOR_HEAD = tags("base basefont bgsound link meta noframes noscript script style title")
HEADINGS = tags("h1 h2 h3 h4 h5 h6")

# The standard has rules of its own for what follows these, which this reader doesn't know.
UNSUPPORTED = tags("frameset plaintext template")

# Each of these ends an open paragraph, apart from a table in quirks mode.
BLOCKS = HEADINGS | tags("""address article aside blockquote center dd details dialog dir div dl dt fieldset
    figcaption figure footer form header hgroup hr li listing main menu nav ol p pre search section summary
    table ul xmp""")

# Where each part of a table belongs. If none of those is open, the first is supplied.
HOLDERS = {
    **dict.fromkeys(["caption", "colgroup", "tbody", "tfoot", "thead"], ["table"]),
    "col": ["colgroup"], "tr": ["tbody", "tfoot", "thead"], "td": ["tr"], "th": ["tr"],
}

# These hold only a table's parts. Anything else in them is moved out, to stand beside the table.
GRID = tags("colgroup table tbody tfoot thead tr")

# If one of these is closed along with something around it, a copy carries on in what follows.
FORMATTING = tags("a b big code em font i nobr s small strike strong tt u")

# The copy isn't opened for one of these, but waits for some text or another tag.
UNFORMATTED = (BLOCKS | FOR_HEAD | RAW_TEXT | tags("param rp rt source track")).union(HOLDERS) - {"noscript", "xmp"}

# No formatting is carried into or out of these.
CELLS = tags("applet caption marquee object td th")

# Each of these ends any SVG or MathML that it's in.
ONLY_HTML = HEADINGS | tags("""b big blockquote body br center code dd div dl dt em embed head hr i img li listing
    menu meta nobr ol p pre ruby s small span strike strong sub sup table tt u ul var""")

# The elements of SVG and MathML that hold HTML again.
HOLDS_HTML = tags("foreignobject desc title mi mo mn ms mtext")

# A tag inside one of these can't close anything outside it.
SCOPE = HOLDS_HTML | tags("applet caption html marquee object table td th")
PARAGRAPH_SCOPE = SCOPE | {"button"}

# The standard's "special" elements, leaving out those that never stay open.
SPECIAL = SCOPE | BLOCKS | tags("body button noscript select").union(HOLDERS)

# The standard's "implied end tags".
ENDS_BY_ITSELF = tags("dd dt li optgroup option p rb rp rt rtc")

# The elements that a start tag closes, if one of them is the innermost.
CLOSES = {
    "option": ["option"], "optgroup": ["option", "optgroup"], "rp": ["rb", "rp", "rt"], "rt": ["rb", "rp", "rt"],
    **dict.fromkeys(HEADINGS, HEADINGS),
}


@dataclass
class Unsupported(Exception):
    """An element after which a mail client may build a different tree, or whose names a template fills in."""
    tag: str
    line: int
    templated: str | None = None  # The attribute that has a template tag, if that's the trouble.


@dataclass(eq=False)
class Element:
    tag: str
    attributes: dict
    line: int
    parent: "Element | None"
    is_left_out: bool = False  # Its start tag isn't in the message.
    is_foreign: bool = False  # It's part of SVG or MathML.
    text: range | None = None  # Where its raw text is in the message, if it's an element that has any.
    is_unended: bool = False  # That text has no end tag.

    def is_a(self, html_tags):
        return self.tag in html_tags and not self.is_foreign

    def names(self):
        """Returns the simple selectors that pick it."""
        classes = re.findall(r"\S+", self.attributes.get("class", ""), re.ASCII)
        return ["*", self.tag, f"#{self.attributes.get('id', '')}", *(f".{name}" for name in classes)]


def read_attributes(text):
    found = reversed(ATTRIBUTE.findall(text))  # The first of a name counts.
    return {name.lower(): unescape("".join(values)) for name, *values in found}


def may_be_in_grid(tag, attributes):
    if tag == "input":
        return attributes.get("type", "").lower() == "hidden"
    return tag in HOLDERS or tag in ("form", "script", "style")


def find_text_end(html, at, tag):
    """Returns where a raw text element's text ends. After <!--, a script's may have a <script> with its own end tag."""
    if tag != "script":
        return re.compile(rf"(?=</{tag}[\s/>])|\Z", FLAGS).search(html, at).end()
    state = "plain"
    for switch in SCRIPT_SWITCH.finditer(html, at):
        match state, switch[0].lower():
            case ("plain", "<!") | ("nested", "</script"):
                state = "commented"
            case "commented", "<script":
                state = "nested"
            case _, "-->":
                state = "plain"
            case _, "</script":
                return switch.start()
    return len(html)


def read_token(tree, html, at):
    """Gives the tree one token, along with any raw text that it opens. Returns where that ends."""
    token = TOKEN.match(html, at)
    end = token.end()
    if token["close"]:
        tree.check_tag(token["tag"].lower(), is_end=bool(token["end"]))
    if token["close"] and token["end"]:
        tree.end_tag(token["tag"].lower())
    elif token["close"]:
        tag = token["tag"].lower()
        tree.start_tag(tag, read_attributes(token["attributes"]), has_slash=token["close"] == "/>")
        if tag in RAW_TEXT and not tree.elements[-1].is_foreign:
            end = find_text_end(html, end, tag)
            tree.elements[-1].text = range(token.end(), end)
            tree.elements[-1].is_unended = end == len(html) or not TOKEN.match(html, end)["close"]
    elif token["text"]:
        tree.text(token["text"])
    elif tree.open and tree.open[-1].is_foreign and (section := CDATA.match(html, at)):
        end = section.end()
    return end


def read(html, is_quirks, read_next=read_token):
    """Returns the elements in the order that they open. `read_next` takes each step, as read_token does."""
    tree, at = Tree(is_quirks), 1 if html.startswith("\ufeff") else 0
    while at < len(html):
        end = read_next(tree, html, at)
        tree.line += html.count("\n", at, end)
        at = end
    if tree.select_line:
        raise Unsupported("select", tree.select_line)
    tree.supply("body")
    return tree.elements


class Tree:
    def __init__(self, is_quirks):
        self.is_quirks = is_quirks
        self.elements = []
        self.open = []
        self.formatting = [[]]  # The formatting that no end tag has ended: a list for the body, and each open cell.
        self.frame = {}  # The html, head and body elements, so far as they've begun.
        self.form = None  # The form that no end tag has ended. Until one does, no other can begin.
        self.select_line = None  # The line of the <select> that no end tag has ended.
        self.line = 1

    def check_tag(self, tag, is_end):
        """Raises Unsupported for one of those elements, and for a <select> that holds more than its choices."""
        if self.select_line:
            if is_end and tag == "select":
                self.select_line = None
            elif tag not in ("option", "optgroup"):
                raise Unsupported("select", self.select_line)
        elif not is_end and tag == "select":
            self.select_line = self.line
        elif not is_end and tag in UNSUPPORTED:
            raise Unsupported(tag, self.line)

    def check_names(self, element):
        """Raises Unsupported if a template tag hides which selectors will pick the element."""
        for name in ("class", "id"):
            if TEMPLATE_TAG.search(element.attributes.get(name, "")):
                raise Unsupported(element.tag, self.line, name)

    def add(self, tag, attributes, is_foreign=False):
        """Opens an element. `attributes` is None if its start tag was left out."""
        element = Element(tag, attributes or {}, self.line, None, attributes is None, is_foreign)
        self.check_names(element)
        if self.open:
            self.put(element, self.open[-1])
        self.elements.append(element)
        self.open.append(element)
        if element.is_a(CELLS):
            self.formatting.append([])
        if element.is_a(FORMATTING):
            self.remember(element)
        if element.is_a(["form"]):
            self.form = element
        return element

    def put(self, element, parent):
        is_moved_out = parent.is_a(GRID) and not may_be_in_grid(element.tag, element.attributes)
        element.parent = self.open[self.find(["table"], ())].parent if is_moved_out else parent

    def find(self, wanted, scope):
        """Returns the depth of the innermost open element with a wanted tag, looking no further out than `scope`."""
        for depth in reversed(range(len(self.open))):
            if self.open[depth].tag in wanted:
                return depth
            if self.open[depth].tag in scope:
                break
        return None

    def close_from(self, depth):
        for element in self.open[depth:]:
            if element.is_a(CELLS):
                self.formatting.pop()
        del self.open[depth:]

    def close(self, wanted, scope):
        if (depth := self.find(wanted, scope)) is not None:
            self.close_from(depth)

    def is_in_foreign(self):
        return bool(self.open) and self.open[-1].is_foreign and self.open[-1].tag not in HOLDS_HTML

    def supply(self, tag):
        """Returns the html, head or body element, after beginning it if need be."""
        if tag not in self.frame:
            if tag != "html":
                self.supply("head" if tag == "body" else "html")
                self.close_from(1)
            self.frame[tag] = self.add(tag, None)
        return self.frame[tag]

    def text(self, text):
        if re.search(r"\S", text, re.ASCII):
            self.supply("body")
        elif not self.open or self.open[-1].is_a(GRID):
            return
        if not self.is_in_foreign():
            self.reopen_formatting()

    def leave_foreign(self):
        while self.is_in_foreign():
            self.open.pop()

    def is_in_grid(self):
        """Says whether this place is in a table, but not in one of its cells."""
        return self.find(["table"], ["caption", "td", "th"]) is not None

    def start_tag(self, tag, attributes, has_slash):
        if tag in ONLY_HTML:
            self.leave_foreign()
        if tag in ("html", "head", "body"):
            element = self.supply(tag)
            element.attributes, element.is_left_out = attributes | element.attributes, False
            self.check_names(element)
            return

        is_foreign = tag in ("svg", "math") or self.is_in_foreign()
        if tag in FOR_HEAD and "body" not in self.frame:
            self.supply("head")
        elif not self.is_in_foreign():
            self.supply("body")
            if (tag in HOLDERS and self.find(["table"], ()) is None) or (tag == "form" and self.form):
                return
            tag = "img" if tag == "image" else tag
            self.make_way_for(tag)
            if tag not in UNFORMATTED:
                self.reopen_formatting()

        self.add(tag, attributes, is_foreign)
        is_empty = tag in VOID or (tag == "form" and self.is_in_grid())
        if has_slash if is_foreign else is_empty:  # In HTML, the slash in <div/> closes nothing.
            self.open.pop()

    def make_way_for(self, tag):
        """Closes the elements whose end tags were left out, and opens those whose start tags were."""
        if tag in HOLDERS:
            if (depth := self.find(HOLDERS[tag], ["table"])) is not None:
                self.close_from(depth + 1)
            else:
                self.make_way_for(HOLDERS[tag][0])
                self.add(HOLDERS[tag][0], None)
            return

        if tag == "table" and self.is_in_grid():
            self.close(["table"], ())
        if tag in ("li", "dd", "dt"):
            self.close(["li"] if tag == "li" else ["dd", "dt"], SPECIAL - {"address", "div", "p"})
        if tag in ("a", "nobr") and (outer := self.active(tag)):  # These can't be nested.
            self.end_formatting(tag)
            for listed in (self.formatting[-1], self.open):
                if outer in listed:
                    listed.remove(outer)
        if tag == "button":
            self.close(["button"], SCOPE)
        if tag in BLOCKS and not (tag == "table" and self.is_quirks):
            self.close(["p"], PARAGRAPH_SCOPE)
        while self.open[-1].tag in ("colgroup", *CLOSES.get(tag, ())):
            self.open.pop()

    def end_tag(self, tag):
        if tag in ("br", "p"):
            self.leave_foreign()
        if self.close_foreign(tag) or tag in ("html", "head", "body"):
            return  # Those three stay open, since a browser puts whatever follows them inside them.

        if tag == "br":
            self.start_tag("br", {}, has_slash=False)
        elif tag == "p":
            if "body" in self.frame and self.find(["p"], PARAGRAPH_SCOPE) is None:
                self.start_tag("p", {}, has_slash=False)
            self.close(["p"], PARAGRAPH_SCOPE)
        elif tag == "table" or tag in HOLDERS:
            self.close([tag], ["table"])
        elif tag == "li":
            self.close([tag], SCOPE | {"ol", "ul"})
        elif tag == "form":
            self.end_form()
        elif tag in HEADINGS:
            self.close(HEADINGS, SCOPE)
        elif tag in FORMATTING:
            self.end_formatting(tag)
        else:
            self.close([tag], SCOPE if tag in SPECIAL else SPECIAL)

    def end_form(self):
        """Ends the form, but leaves what's open inside it open, unless that needs no end tag."""
        form, self.form = self.form, None
        if (depth := self.find(["form"], SCOPE)) is not None and self.open[depth] is form:
            while self.open[-1].is_a(ENDS_BY_ITSELF):
                self.open.pop()
            self.open.remove(form)

    def close_foreign(self, tag):
        """Returns whether the end tag is for an element of the SVG or MathML that it's in."""
        for depth in reversed(range(len(self.open))):
            if not self.open[depth].is_foreign:
                break
            if self.open[depth].tag == tag:
                self.close_from(depth)
                return True
        return False

    def remember(self, element):
        """Adds to the formatting that's carried on, which has at most three of a kind."""
        active = self.formatting[-1]
        alike = [other for other in active if (other.tag, other.attributes) == (element.tag, element.attributes)]
        if len(alike) == 3:
            active.remove(alike[0])
        active.append(element)

    def active(self, tag):
        return next((element for element in reversed(self.formatting[-1]) if element.tag == tag), None)

    def copy(self, element):
        self.elements.append(replace(element, is_left_out=True))
        return self.elements[-1]

    def reopen_formatting(self):
        active = self.formatting[-1]
        first = len(active)
        while first > 0 and active[first - 1] not in self.open:
            first -= 1
        for at in range(first, len(active)):
            active[at] = self.copy(active[at])
            self.put(active[at], self.open[-1])
            self.open.append(active[at])

    def end_formatting(self, tag):
        """Ends an element such as <b>, even across a block. This is the standard's "adoption agency algorithm"."""
        active = self.formatting[-1]
        if self.open and self.open[-1].tag == tag and self.open[-1] not in active:
            self.open.pop()
            return
        for _ in range(8):
            if not (element := self.active(tag)):
                self.close([tag], SPECIAL)
                return
            depth = self.open.index(element) if element in self.open else len(self.open)
            blocks = [inner for inner in self.open[depth + 1:] if inner.tag in SPECIAL]
            if not blocks:
                self.close_from(depth)
                active.remove(element)
            if not blocks or any(block.tag in SCOPE for block in blocks):
                return
            self.turn_inside_out(depth, blocks[0])

    def turn_inside_out(self, depth, block):
        """Moves a block out of the formatting element at `depth`, and puts a copy of that inside the block."""
        active, element = self.formatting[-1], self.open[depth]
        block_depth = self.open.index(block)

        # The block takes copies of the nearest formatting between the two along with it.
        moved = [block]
        for count, between in enumerate(reversed(self.open[depth + 1:block_depth])):
            if between in active and count < 3:
                moved[0].parent = active[active.index(between)] = self.copy(between)
                moved.insert(0, moved[0].parent)
            elif between in active:
                active.remove(between)
        self.put(moved[0], self.open[depth - 1])

        inner = self.copy(element)
        for child in takewhile(lambda later: later is not block, reversed(self.elements)):
            if child.parent is block:
                child.parent = inner
        inner.parent = block
        active.insert(active.index(moved[-2] if len(moved) > 1 else element) + 1, inner)
        active.remove(element)
        self.open[depth:block_depth + 1] = [*moved, inner]
