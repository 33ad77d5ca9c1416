"""The Python side of old_module.stet."""
import functools

import email_html
import email_styles
from stet import Element, Kind, Mode, Span, Unsupported


def parse_message(html, is_quirks, verdicts):
    try:
        return email_styles.Message(html, is_quirks, dict(verdicts))
    except email_html.Unsupported as found:
        raise Unsupported(found.tag, found.line, found.templated)


class ReadingCache:
    """Parses readings of messages, and keeps two sets of them.

    - All those of the latest message, however many it has, since each of its blocks goes through them all.
    - The last 32 of any message, since a sheet goes through its messages a few times, and a message is compared
      with its copy.
    """

    def __init__(self):
        self.latest = (None, {})  # A message and its readings. They're one value, since several threads may call.
        self.parse_or_recall = functools.lru_cache(maxsize=32)(parse_message)

    def parse(self, reading):
        html, kept = self.latest
        if html != reading.html:
            html, kept = self.latest = (reading.html, {})
        is_quirks = reading.mode == Mode.quirks
        verdicts = tuple((verdict.condition, verdict.is_met) for verdict in reading.verdicts)
        if (is_quirks, verdicts) not in kept:
            kept[is_quirks, verdicts] = self.parse_or_recall(html, is_quirks, verdicts)
        return kept[is_quirks, verdicts]


readings = ReadingCache()

# The old sheet and the new one are resolved in turn, so two are kept.
parse_sheet = functools.lru_cache(maxsize=2)(email_styles.parse)


def merge(sheet):
    return email_styles.merge(sheet)


def untouchables(sheet):
    return [rule.untouchable_text for rule in parse_sheet(sheet) if rule.untouchable_text]


def kinds(reading, selectors):
    parsed = readings.parse(reading)
    picked_by = [[] for _ in parsed.kinds]
    for selector in selectors:
        for kind in parsed.select(selector):
            picked_by[kind].append(selector)
    firsts = (parsed.elements[members[0]] for members in parsed.kinds)
    return [
        Kind(first.tag, first.line, first.is_left_out, picks, members)
        for first, picks, members in zip(firsts, picked_by, parsed.kinds)
    ]


def elements(reading):
    message, parsed = reading.html, readings.parse(reading)
    numbers = {element: number for number, element in enumerate(parsed.elements)}
    found, at, offset = [], 0, 0  # Python counts characters, and Stet counts bytes.
    for element in parsed.elements:
        parent, span = numbers.get(element.parent), None
        if element.is_a(["style"]):
            start = offset + len(message[at:element.text.start].encode())
            at, offset = element.text.stop, start + len(message[element.text.start:element.text.stop].encode())
            span = Span(start, offset)
        found.append(Element(element.tag, element.attributes, element.line, parent, span, element.is_unended))
    return found


def resolve(sheet, reading, width):
    return email_styles.resolve(parse_sheet(sheet), readings.parse(reading), width)
