"""The old module: resolves the style language, and merges rules with identical contents."""
import functools
import math
import re
import string
from bisect import bisect
from collections import defaultdict
from dataclasses import dataclass, field
from itertools import chain

import email_conditions

SPACES = " \t\r\n\f"
TOKEN = re.compile(
    r"""/\*.*?\*/ | "(?:\\\r\n|\\.|[^"\\\n])*" | '(?:\\\r\n|\\.|[^'\\\n])*'
    | url\((?![ \t\r\n\f]*["'])(?:\\.|[^)\\])*\) | \\[0-9a-f]{1,6} | \\. | [ \t\r\n\f]+ | .""",
    re.VERBOSE | re.DOTALL | re.IGNORECASE | re.ASCII,
)
HEX_ESCAPE = re.compile(r"\\[0-9A-Fa-f]")
NAME = r"-?[A-Za-z_][-A-Za-z0-9_]*"
STEP = rf"(?:(?:\*|[.#]?{NAME})(?:[.#]{NAME})*)"
SIMPLE_SELECTOR = re.compile(rf"{STEP}(?:[ >]{STEP})*")
WIDTH_LIMIT = re.compile(r"\((min|max)-width:([0-9]+)px\)")
LOWER_ASCII = str.maketrans(string.ascii_uppercase, string.ascii_lowercase)

# Properties belong to the family of their first word, apart from these.
FAMILIES = {
    word: family
    for family, words in {
        "font": "line", "inset": "top right bottom left", "grid": "gap row column columns",
        "place": "align justify", "overflow": "word", "text": "white", "break": "page",
        "width": "height min max inline block",
    }.items()
    for word in words.split()
}


@dataclass(frozen=True)
class Media:
    condition: str = ""
    min_width: int = 0
    max_width: float = math.inf


@dataclass
class Rule:
    media: Media
    selectors: list = field(default_factory=list)
    settings: list = field(default_factory=list)
    untouchable_text: str | None = None


def is_comment(token):
    return token.startswith("/*")


def is_blank(token):
    return is_comment(token) or token[0] in SPACES


def is_mark(token):
    return is_comment(token) and token[2:-2].strip().lower() == "keep"


def tidy(tokens):
    text, gap, follows_hex = "", "", False
    for token in tokens:
        if is_blank(token):
            gap += token
            continue
        if text and gap:  # An escape such as \e9 takes one space as its own end.
            text += "  " if follows_hex and len(gap) > 1 and gap != "\r\n" else " "
        text += token
        gap, follows_hex = "", bool(HEX_ESCAPE.match(token))
    return text


def split_after(tokens, stops):
    """Cuts tokens after each of `stops` that's outside all brackets, or closes the last one."""
    parts, depth = [[]], 0
    for token in tokens:
        parts[-1].append(token)
        depth += (token in ("(", "[", "{")) - (token in (")", "]", "}"))
        if depth == 0 and token in stops:
            parts.append([])
    return parts


def split(tokens, separator):
    return [part[:-1] for part in split_after([*tokens, separator], [separator])[:-1]]


def parse_media(heading):
    if not heading.lower().startswith("@media "):
        return None
    condition = re.sub(r"(?<=[(:]) | (?=[):])", "", heading.lower().removeprefix("@media "))
    low, high = 0, math.inf
    for at, part in enumerate(condition.split(" and ")):
        if (limit := WIDTH_LIMIT.fullmatch(part)) and (pixels := int(limit[2])) < 2**63:
            low, high = (max(low, pixels), high) if limit[1] == "min" else (low, min(high, pixels))
        elif at > 0 or part not in ("screen", "only screen", "all"):
            return None
    return Media(condition, low, high)


def parse_selector(tokens):
    outline = "".join("/" if is_comment(token) else token for token in tokens)
    if re.search(r"[-#\w]/+[-\w]", outline, re.ASCII):  # A comment inside a name is outside the language.
        return "".join(tokens)
    return re.sub(" ?> ?", ">", tidy(token for token in tokens if not is_comment(token)))


def parse_rule(heading, body, media):
    rule = Rule(media)
    for part in split(heading, ","):
        rule.selectors.append(parse_selector(part))
    for part in split(body, ";"):
        if setting := tidy(part):
            name, value = setting.split(":", 1)
            name = name.strip() if name.startswith("--") else name.strip().lower()
            rule.settings.append((name, value.removeprefix(" ")))
    return rule


def find_opening(tokens):
    """Returns the position of the first brace that's outside all brackets, or else the end."""
    depth = 0
    for at, token in enumerate(tokens):
        if token == "{" and depth == 0:
            return at
        depth += (token in ("(", "[")) - (token in (")", "]"))
    return len(tokens)


def parse_rules(tokens, media):
    *items, rest = split_after(tokens, [";", "}"])
    if tidy(rest):
        raise ValueError("the last rule isn't closed")
    for item in items:
        start = next(at for at, token in enumerate(item) if is_mark(token) or not is_blank(token))
        text = "".join(item[start:])
        opening = find_opening(item)
        heading, body = item[:opening], item[opening + 1:-1]
        if not tidy(heading).startswith("@"):
            rule = parse_rule(heading, body, media)
            if any(map(is_mark, item)) or not all(map(SIMPLE_SELECTOR.fullmatch, rule.selectors)):
                rule.untouchable_text = text
            if rule.settings or rule.untouchable_text:
                yield rule
        elif not media.condition and (inner := parse_media(tidy(heading))):
            yield from parse_rules(body, inner)
        else:
            yield Rule(media, untouchable_text=text)


def parse(sheet):
    return list(parse_rules(TOKEN.findall(sheet.removeprefix("\ufeff")), Media()))


def write(rules):
    pieces, condition = [], ""
    for rule in rules:
        if rule.media.condition != condition:
            pieces.append("}" if condition else "")
            condition = rule.media.condition
            pieces.append(f"@media {condition}{{" if condition else "")
        settings = ";".join(f"{name}:{value}" for name, value in rule.settings)
        pieces.append(rule.untouchable_text or f"{','.join(rule.selectors)}{{{settings}}}")
    text = "".join(pieces) + ("}" if condition else "")
    return "\ufeff" + text if text.startswith("\ufeff") else text  # A reader skips the first of those.


def family(name):
    word = re.sub("^(-[^-]+-|mso-)", "", name).split("-")[0]
    return FAMILIES.get(word, word)


def merge(sheet):
    """Joins each rule to an identical earlier one, unless a rule between them might compete."""
    merged = []  # Pairs of a rule and the families that it sets.
    for rule in parse(sheet):
        families = {family(name) for name, _ in rule.settings}
        twin = None if rule.untouchable_text else find_twin(merged, rule, families)
        if twin:
            twin.selectors = list(dict.fromkeys(twin.selectors + rule.selectors))
        else:
            merged.append((rule, families))
    return write(rule for rule, _ in merged)


def find_twin(merged, rule, families):
    for earlier, theirs in reversed(merged):
        if not earlier.untouchable_text and (earlier.media, earlier.settings) == (rule.media, rule.settings):
            return earlier
        if not earlier.selectors or not families.isdisjoint(theirs) or "all" in families or "all" in theirs:
            return None
    return None


def find_kinds(elements):
    """Numbers each element's kind. Those of one kind have the same names, and parents of one kind."""
    kinds, kind_of = {}, {}
    for element in elements:
        parent = kind_of.get(element.parent, element.parent)  # One that opens later stands for itself.
        kind_of[element] = kinds.setdefault((parent, element.is_left_out, *element.names()), len(kinds))
    return kind_of


class Message:
    """An email's elements. No selector can tell those of one kind apart, so it picks from a tree of the kinds."""

    def __init__(self, html, is_quirks, verdicts):
        self.is_quirks = is_quirks
        self.elements = email_conditions.read(html, is_quirks, verdicts)
        self.kinds = []  # The positions of each kind's elements.
        self.parents = []
        self.named = defaultdict(set)  # The kinds that each of "*", "td", ".class" and "#id" picks.
        kind_of = find_kinds(self.elements)
        for position, (element, kind) in enumerate(kind_of.items()):
            if kind == len(self.kinds):
                self.kinds.append([])
                self.parents.append(kind_of.get(element.parent))
                for name in element.names():
                    self.named[self.key(name)].add(kind)
            self.kinds[kind].append(position)
        self.order, self.spans = self.lay_out()

        # Many selectors begin alike, or share a step, so none of this is worked out twice.
        self.select = functools.cache(self.select)
        self.take_step = functools.cache(self.take_step)
        self.named_by = functools.cache(self.named_by)
        self.cover = functools.cache(self.cover)

    def lay_out(self):
        """Returns an order in which each kind is followed by all that's inside it, and each one's span there."""
        children = defaultdict(list)
        for kind, parent in enumerate(self.parents):
            children[parent].append(kind)
        order, waiting = [], children[None]
        while waiting:
            order.append(waiting.pop())
            waiting += children.get(order[-1], ())
        sizes, spans = [1] * len(order), [None] * len(order)
        for place in reversed(range(len(order))):
            kind = order[place]
            spans[kind] = (place, place + sizes[kind])
            if self.parents[kind] is not None:
                sizes[self.parents[kind]] += sizes[kind]
        return order, spans

    def key(self, name):
        """Returns a name as it's compared. The case of a class or an id counts, except in quirks mode."""
        return name if name[0] in ".#" and not self.is_quirks else name.translate(LOWER_ASCII)

    def select(self, selector):
        """Returns the kinds that a selector picks: none, if it's outside the language."""
        picked = frozenset()
        if SIMPLE_SELECTOR.fullmatch(selector):
            for joint, step in re.findall("([ >]?)([^ >]+)", selector):
                picked = self.take_step(picked, joint, step) if joint else self.named_by(step)
        return picked

    def named_by(self, step):
        names = map(self.key, re.findall("[.#]?[^.#]+", step))
        return frozenset(set.intersection(*(self.named[name] for name in names)))

    def take_step(self, picked, joint, step):
        """Looks through the kinds that the step names, or those inside the picked ones, whichever are fewer."""
        named, (bounds, count) = self.named_by(step), self.cover(picked)
        if count < len(named):
            runs = (self.order[start:stop] for start, stop in zip(bounds[::2], bounds[1::2]))
            inside = named.intersection(chain.from_iterable(runs))
        else:
            inside = (kind for kind in named if bisect(bounds, self.spans[kind][0]) % 2)
        return frozenset(inside if joint == " " else (kind for kind in inside if self.parents[kind] in picked))

    def cover(self, picked):
        """Returns where each run of kinds inside the picked ones starts and stops, and how many they are."""
        bounds = []
        for place, stop in sorted(self.spans[kind] for kind in picked):
            if not bounds or place >= bounds[-1]:
                bounds += (place + 1, stop)
        return bounds, sum(bounds[1::2]) - sum(bounds[::2])


def resolve(rules, message, width):
    """Returns the settings of each kind of element on a screen of this width. Later rules win."""
    styles = [{} for _ in message.kinds]
    for rule in rules:
        if rule.media.min_width <= width <= rule.media.max_width:
            for selector in rule.selectors:
                for kind in message.select(selector):
                    styles[kind].update(rule.settings)
    return styles
