"""Reads a message into a tree of elements, by the parsing rules of the HTML standard."""
import re
from dataclasses import dataclass
from html import unescape

# With re.ASCII, \s leaves out the no-break space, as HTML does.
FLAGS = re.VERBOSE | re.DOTALL | re.IGNORECASE | re.ASCII
ATTRIBUTE = re.compile(r"""([^\s/>][^\s/>=]*) (?: \s*=\s* (?:"([^"]*)"?|'([^']*)'?|([^\s>]*)) )?""", FLAGS)
TOKEN = re.compile(
    rf"""<(?P<end>/?) (?P<tag>[a-z][^\s/>]*) (?P<attributes>(?:\s|/(?!>)|{ATTRIBUTE.pattern})*) (?P<close>/?>|\Z)
    | <!-- (?:-?> | .*?(?:--!?>|\Z)) | <[!?/][^>]*>? | (?P<text>.[^<]*)""",
    FLAGS,
)


def tags(words):
    return frozenset(words.split())


VOID = tags("area base basefont bgsound br col embed hr img input keygen link meta param source track wbr")
RAW_TEXT = tags("iframe noembed noframes script style textarea title xmp")
FOR_HEAD = tags("base basefont bgsound link meta noframes noscript script style title")
HEADINGS = tags("h1 h2 h3 h4 h5 h6")

# Each of these ends an open paragraph.
BLOCKS = HEADINGS | tags("""address article aside blockquote center dd details dialog dir div dl dt fieldset
    figcaption figure footer form header hgroup hr li listing main menu nav ol p pre search section summary
    table ul xmp""")

# Where each part of a table belongs. If none of those is open, the first is supplied.
HOLDERS = {
    **dict.fromkeys(["caption", "colgroup", "tbody", "tfoot", "thead"], ["table"]),
    "col": ["colgroup"], "tr": ["tbody", "tfoot", "thead"], "td": ["tr"], "th": ["tr"],
}

# These hold only a table's parts. Anything else in them is moved out, to stand beside the table.
GRID = tags("colgroup table tbody tfoot thead tr")

# Each of these ends any SVG or MathML that it's in.
ONLY_HTML = HEADINGS | tags("""b big blockquote body br center code dd div dl dt em embed head hr i img li listing
    menu meta nobr ol p pre ruby s small span strike strong sub sup table tt u ul var""")

# The elements of SVG and MathML that hold HTML again.
HOLDS_HTML = tags("foreignobject desc title mi mo mn ms mtext")

# A tag inside one of these can't close anything outside it.
SCOPE = HOLDS_HTML | tags("applet caption html marquee object table td template th")
PARAGRAPH_SCOPE = SCOPE | {"button"}

# The standard's "special" elements, leaving out those that never stay open.
SPECIAL = SCOPE | BLOCKS | tags("body button noscript select").union(HOLDERS)

# The elements that a start tag closes, if one of them is the innermost.
CLOSES = {
    "option": ["option"], "optgroup": ["option", "optgroup"], "rp": ["rb", "rp", "rt"], "rt": ["rb", "rp", "rt"],
    **dict.fromkeys(HEADINGS, HEADINGS),
}


@dataclass(eq=False)
class Element:
    tag: str
    attributes: dict
    line: int
    parent: "Element | None"
    is_left_out: bool = False  # Its start tag isn't in the message.
    is_foreign: bool = False  # It's part of SVG or MathML.

    def names(self):
        """Returns the simple selectors that pick it."""
        classes = re.findall(r"\S+", self.attributes.get("class", ""), re.ASCII)
        return ["*", self.tag, f"#{self.attributes.get('id', '')}", *(f".{name}" for name in classes)]


def read_attributes(text):
    found = reversed(ATTRIBUTE.findall(text))  # The first of a name counts.
    return {name.lower(): unescape("".join(values)) for name, *values in found}


def may_be_in_grid(tag, attributes):
    if tag == "input":
        return attributes.get("type", "").lower() == "hidden"
    return tag in HOLDERS or tag in ("form", "script", "style", "template")


def read(html):
    """Returns the elements in the order that they open."""
    html = html.removeprefix("\ufeff")
    tree, at = Tree(), 0
    while token := TOKEN.match(html, at):
        end = token.end()
        if token["close"] and token["end"]:
            tree.end_tag(token["tag"].lower())
        elif token["close"]:
            tag = token["tag"].lower()
            tree.start_tag(tag, read_attributes(token["attributes"]), has_slash=token["close"] == "/>")
            if tag in RAW_TEXT and not tree.elements[-1].is_foreign:
                end = re.compile(rf"(?=</{tag}[\s/>])|\Z", FLAGS).search(html, end).end()
        elif token["text"]:
            tree.text(token["text"])
        tree.line += html.count("\n", at, end)
        at = end
    tree.supply("body")
    return tree.elements


class Tree:
    def __init__(self):
        self.elements = []
        self.open = []
        self.frame = {}  # The html, head and body elements, so far as they've begun.
        self.line = 1

    def add(self, tag, attributes, is_foreign=False):
        """Opens an element. `attributes` is None if its start tag was left out."""
        parent = self.open[-1] if self.open else None
        if parent and parent.tag in GRID and not parent.is_foreign and not may_be_in_grid(tag, attributes):
            parent = self.open[self.find(["table"], ())].parent
        self.open.append(Element(tag, attributes or {}, self.line, parent, attributes is None, is_foreign))
        self.elements.append(self.open[-1])
        return self.open[-1]

    def find(self, wanted, scope):
        """Returns the depth of the innermost open element with a wanted tag, looking no further out than `scope`."""
        for depth in reversed(range(len(self.open))):
            if self.open[depth].tag in wanted:
                return depth
            if self.open[depth].tag in scope:
                break
        return None

    def close_from(self, depth):
        del self.open[depth:]

    def close(self, wanted, scope):
        if (depth := self.find(wanted, scope)) is not None:
            self.close_from(depth)

    def is_in_foreign(self):
        return bool(self.open) and self.open[-1].is_foreign and self.open[-1].tag not in HOLDS_HTML

    def supply(self, tag):
        """Returns the html, head or body element, after beginning it if need be."""
        if tag not in self.frame:
            if tag != "html":
                self.supply("head" if tag == "body" else "html")
                self.close_from(1)
            self.frame[tag] = self.add(tag, None)
        return self.frame[tag]

    def text(self, text):
        if re.search(r"\S", text, re.ASCII):
            self.supply("body")

    def leave_foreign(self):
        while self.is_in_foreign():
            self.open.pop()

    def is_in_grid(self):
        """Says whether this place is in a table, but not in one of its cells."""
        return self.find(["table"], ["caption", "td", "th"]) is not None

    def start_tag(self, tag, attributes, has_slash):
        if tag in ONLY_HTML:
            self.leave_foreign()
        if tag in ("html", "head", "body"):
            element = self.supply(tag)
            element.attributes, element.is_left_out = attributes | element.attributes, False
            return

        is_foreign = tag in ("svg", "math") or self.is_in_foreign()
        if tag in FOR_HEAD and "body" not in self.frame:
            self.supply("head")
        elif not self.is_in_foreign():
            self.supply("body")
            if tag in HOLDERS and self.find(["table"], ()) is None:
                return
            self.make_way_for(tag)

        self.add(tag, attributes, is_foreign)
        is_empty = tag in VOID or (tag == "form" and self.is_in_grid())
        if has_slash if is_foreign else is_empty:  # In HTML, the slash in <div/> closes nothing.
            self.open.pop()

    def make_way_for(self, tag):
        """Closes the elements whose end tags were left out, and opens those whose start tags were."""
        if tag in HOLDERS:
            if (depth := self.find(HOLDERS[tag], ["table"])) is not None:
                self.close_from(depth + 1)
            else:
                self.make_way_for(HOLDERS[tag][0])
                self.add(HOLDERS[tag][0], None)
            return

        if tag == "table" and self.is_in_grid():
            self.close(["table"], ())
        if tag in ("li", "dd", "dt"):
            self.close(["li"] if tag == "li" else ["dd", "dt"], SPECIAL - {"address", "div", "p"})
        if tag == "button":
            self.close(["button"], SCOPE)
        if tag in BLOCKS:
            self.close(["p"], PARAGRAPH_SCOPE)
        while self.open[-1].tag in ("colgroup", *CLOSES.get(tag, ())):
            self.open.pop()

    def end_tag(self, tag):
        if tag in ("br", "p"):
            self.leave_foreign()
        if self.close_foreign(tag) or tag in ("html", "head", "body"):
            return  # Those three stay open, since a browser puts whatever follows them inside them.

        if tag == "br":
            self.start_tag("br", {}, has_slash=False)
        elif tag == "p":
            if "body" in self.frame and self.find(["p"], PARAGRAPH_SCOPE) is None:
                self.start_tag("p", {}, has_slash=False)
            self.close(["p"], PARAGRAPH_SCOPE)
        elif tag == "table" or tag in HOLDERS:
            self.close([tag], ["table"])
        elif tag == "li":
            self.close([tag], SCOPE | {"ol", "ul"})
        elif tag in HEADINGS:
            self.close(HEADINGS, SCOPE)
        else:
            self.close([tag], SCOPE if tag in SPECIAL else SPECIAL)

    def close_foreign(self, tag):
        """Returns whether the end tag is for an element of the SVG or MathML that it's in."""
        for depth in reversed(range(len(self.open))):
            if not self.open[depth].is_foreign:
                break
            if self.open[depth].tag == tag:
                self.close_from(depth)
                return True
        return False
