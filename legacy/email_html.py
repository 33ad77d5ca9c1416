"""Reads a message into a tree of elements, by the parsing rules of the HTML standard."""
import re
from dataclasses import dataclass
from html import unescape

# With re.ASCII, \s leaves out the no-break space, as HTML does.
FLAGS = re.VERBOSE | re.DOTALL | re.IGNORECASE | re.ASCII
ATTRIBUTE = re.compile(r"""([^\s/>][^\s/>=]*) (?: \s*=\s* (?:"([^"]*)"?|'([^']*)'?|([^\s>]*)) )?""", FLAGS)
TOKEN = re.compile(
    rf"""<(?P<end>/?) (?P<tag>[a-z][^\s/>]*) (?P<attributes>(?:\s|/(?!>)|{ATTRIBUTE.pattern})*) (?P<close>/?>|\Z)
    | <!-- (?:-?> | .*?(?:--!?>|\Z)) | <[!?/][^>]*>? | (?P<text>.[^<]*)""",
    FLAGS,
)


def tags(words):
    return frozenset(words.split())


VOID = tags("area base br col embed hr img input link meta source track wbr")
RAW_TEXT = tags("iframe noembed noframes script style textarea title xmp")
SECTIONS = tags("tbody thead tfoot")
BLOCKS = tags("blockquote center div h1 h2 h3 h4 h5 h6 hr ol p table ul")

# The elements of SVG and MathML that hold HTML again.
HOLDS_HTML = tags("foreignobject desc title mi mo mn ms mtext")

# The open elements that a start tag closes, for HTML that leaves out its end tags.
CLOSES = {
    "td": {"p", "td", "th"}, "th": {"p", "td", "th"}, "tr": {"p", "td", "th", "tr"}, "li": {"p", "li"},
    **{tag: {"p", "td", "th", "tr", *SECTIONS} for tag in SECTIONS},
    **{tag: {"p"} for tag in BLOCKS},
}


@dataclass(eq=False)
class Element:
    tag: str
    attributes: dict
    line: int
    parent: "Element | None"
    is_foreign: bool = False  # It's part of SVG or MathML.

    def names(self):
        """Returns the simple selectors that pick it."""
        classes = re.findall(r"\S+", self.attributes.get("class", ""), re.ASCII)
        return ["*", self.tag, f"#{self.attributes.get('id', '')}", *(f".{name}" for name in classes)]


def read_attributes(text):
    found = reversed(ATTRIBUTE.findall(text))  # The first of a name counts.
    return {name.lower(): unescape("".join(values)) for name, *values in found}


def read(html):
    """Returns the elements in the order that they open."""
    html = html.removeprefix("\ufeff")
    tree, at = Tree(), 0
    while token := TOKEN.match(html, at):
        end = token.end()
        if token["close"] and token["end"]:
            tree.end_tag(token["tag"].lower())
        elif token["close"]:
            tag = token["tag"].lower()
            tree.start_tag(tag, read_attributes(token["attributes"]), has_slash=token["close"] == "/>")
            if tag in RAW_TEXT and not tree.elements[-1].is_foreign:
                end = re.compile(rf"(?=</{tag}[\s/>])|\Z", FLAGS).search(html, end).end()
        tree.line += html.count("\n", at, end)
        at = end
    return tree.elements


class Tree:
    def __init__(self):
        self.elements = []
        self.open = []
        self.line = 1

    def innermost_tag(self):
        return self.open[-1].tag if self.open else None

    def is_in_foreign(self):
        return bool(self.open) and self.open[-1].is_foreign and self.open[-1].tag not in HOLDS_HTML

    def start_tag(self, tag, attributes, has_slash=False):
        while self.innermost_tag() in CLOSES.get(tag, ()):
            self.open.pop()
        if tag == "tr" and self.innermost_tag() == "table":
            self.start_tag("tbody", {})

        is_foreign = tag in ("svg", "math") or self.is_in_foreign()
        element = Element(tag, attributes, self.line, self.open[-1] if self.open else None, is_foreign)
        self.elements.append(element)
        if not (has_slash if is_foreign else tag in VOID):  # In HTML, the slash in <div/> closes nothing.
            self.open.append(element)

    def end_tag(self, tag):
        for depth in reversed(range(len(self.open))):
            if self.open[depth].tag == tag:
                del self.open[depth:]
                return
