"""The Python side of old_module.stet."""
import functools

import email_styles
from stet import Element

# Two sheets are resolved against one message at a time, at each width in turn.
parse_sheet = functools.lru_cache(maxsize=2)(email_styles.parse)
parse_message = functools.lru_cache(maxsize=1)(email_styles.Message)


def merge(sheet):
    return email_styles.merge(sheet)


def untouchables(sheet):
    return [rule.untouchable_text for rule in parse_sheet(sheet) if rule.untouchable_text]


def elements(message, selectors):
    parsed = parse_message(message)
    picked_by = [[] for _ in parsed.elements]
    for selector in selectors:
        for number in parsed.select(selector):
            picked_by[number].append(selector)
    return [
        Element(element.tag, element.line, element.is_left_out, picks)
        for element, picks in zip(parsed.elements, picked_by)
    ]


def resolve(sheet, message, width):
    return email_styles.resolve(parse_sheet(sheet), parse_message(message), width)
