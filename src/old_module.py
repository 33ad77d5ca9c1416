"""The Python side of old_module.stet."""
import functools

import email_html
import email_styles
from stet import Element, Mode, Unsupported

# Two sheets are resolved against one message at a time, at each width in turn.
parse_sheet = functools.lru_cache(maxsize=2)(email_styles.parse)


@functools.lru_cache(maxsize=2)  # A lone message is then read just once in each mode.
def parse_message(message, mode):
    return email_styles.Message(message, is_quirks=mode == Mode.quirks)


def merge(sheet):
    return email_styles.merge(sheet)


def untouchables(sheet):
    return [rule.untouchable_text for rule in parse_sheet(sheet) if rule.untouchable_text]


def elements(message, mode, selectors):
    try:
        parsed = parse_message(message, mode)
    except email_html.Unsupported as found:
        raise Unsupported(found.tag, found.line, found.templated)
    picked_by = [[] for _ in parsed.elements]
    for selector in selectors:
        for number in parsed.select(selector):
            picked_by[number].append(selector)
    return [
        Element(element.tag, element.line, element.is_left_out, picks)
        for element, picks in zip(parsed.elements, picked_by)
    ]


def resolve(sheet, message, mode, width):
    return email_styles.resolve(parse_sheet(sheet), parse_message(message, mode), width)
