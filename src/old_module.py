"""The Python side of old_module.stet."""
import functools

import email_html
import email_styles
from stet import Element, Kind, Mode, Span, Unsupported

# Two sheets are resolved against one message at a time, at each width in turn.
parse_sheet = functools.lru_cache(maxsize=2)(email_styles.parse)


def parse_message(reading):
    verdicts = tuple((verdict.condition, verdict.is_met) for verdict in reading.verdicts)
    return parser_for(reading.html)(reading.mode == Mode.quirks, verdicts)


# Each of a message's blocks goes through all of its readings, so they're kept however many there are.
@functools.lru_cache(maxsize=1)
def parser_for(html):
    return functools.cache(functools.partial(parse_html, html))


# A sheet goes through all of its messages a few times, and a message is compared with its copy.
@functools.lru_cache(maxsize=32)
def parse_html(html, is_quirks, verdicts):
    try:
        return email_styles.Message(html, is_quirks, dict(verdicts))
    except email_html.Unsupported as found:
        raise Unsupported(found.tag, found.line, found.templated)


def merge(sheet):
    return email_styles.merge(sheet)


def untouchables(sheet):
    return [rule.untouchable_text for rule in parse_sheet(sheet) if rule.untouchable_text]


def kinds(reading, selectors):
    parsed = parse_message(reading)
    picked_by = [[] for _ in parsed.kinds]
    for selector in selectors:
        for kind in parsed.select(selector):
            picked_by[kind].append(selector)
    firsts = (parsed.elements[members[0]] for members in parsed.kinds)
    return [
        Kind(first.tag, first.line, first.is_left_out, picks, members)
        for first, picks, members in zip(firsts, picked_by, parsed.kinds)
    ]


def elements(reading):
    message, parsed = reading.html, parse_message(reading)
    numbers = {element: number for number, element in enumerate(parsed.elements)}
    found, at, offset = [], 0, 0  # Python counts characters, and Stet counts bytes.
    for element in parsed.elements:
        parent, span = numbers.get(element.parent), None
        if element.is_a(["style"]):
            start = offset + len(message[at:element.text.start].encode())
            at, offset = element.text.stop, start + len(message[element.text.start:element.text.stop].encode())
            span = Span(start, offset)
        found.append(Element(element.tag, element.attributes, element.line, parent, span, element.is_unended))
    return found


def resolve(sheet, reading, width):
    return email_styles.resolve(parse_sheet(sheet), parse_message(reading), width)
