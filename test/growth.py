#!/usr/bin/env python3
"""Runs the built program, $PROGRAM, on pairs of inputs, and checks that its time is in step with its work."""
from program import shorten_blocks, shorten_sheet


def is_in_step(name, run, usual):
    """Says whether `run` takes under 2.5 times as long as `usual`. A busy machine gets three tries."""
    for _ in range(3):
        taken, expected = run(), usual()
        print(f"{name}: {taken:.2f} s, against {expected:.2f} s", flush=True)
        if taken < 2.5 * expected:
            return True
    return False


# Each selector picks one element, however many others its first steps pick or hold.
RULES = 1500
SELECTORS = [
    ".mail .cN", ".mail td .cN", "* * * .cN", ".mail>tbody>tr>td>.cN", "body tr>td p.cN",
    ".wN .cN", ".wN .mail .cN", ".cN a", ".cN>a", ".mail td .cN a",
]
WRAPPERS = "".join(f"<div class='{' '.join(f'w{n}' for n in range(first, RULES, 50))}'>" for first in range(50))
ROWS = "".join(f"<tr><td><p class=c{n}><a>x</a></p></td></tr>" for n in range(RULES))


def with_selector(selector):
    sheet = "".join(f"{selector.replace('N', str(n))}{{color:#{n % 7}00}}" for n in range(RULES))
    return lambda: shorten_sheet(sheet, [f"{WRAPPERS}<table class=mail>{ROWS}</table>"]).seconds


results = [is_in_step(selector, with_selector(selector), with_selector(".cN")) for selector in SELECTORS]

# Each reading of a message takes as long, however many it has. With all of these, no two clients answer alike.
CONDITIONS = ["mso 12", "mso 14", "mso 15", "mso 16", "IE 5", "IE 6", "IE 7", "IE 8", "mso 9", "mso 10", "mso", "IEMobile"]

# The readings in each mode, for the first so many of those conditions. There's one for the clients that ignore
# conditions, and one for each way that all_clients in src/conditions.stet answer them. src/outlook.tests checks these.
READINGS = {
    8: 1 + 4 + 5,  # 4 versions of Outlook use Word, and the other clients use 5 versions of IE.
    9: 1 + 4 + 5 * 2,  # Each IE may be under mso 9 or not,
    10: 1 + 4 + 5 * 3,  # or under mso 10,
    11: 1 + 4 + 5 * 4,  # or under mso 11, which only meets plain "mso".
    12: 1 + (4 + 5 * 4) * 2,  # IEMobile is unknown, so each client is tried with both answers.
}
BLOCKS = "".join(f"<style>.a {{ top: {n}px }}</style>" for n in range(20))


def with_conditions(count):
    parts = "".join(f"<!--[if {condition}]><br id=b{n}><![endif]-->" for n, condition in enumerate(CONDITIONS[:count]))
    html = BLOCKS + parts + "<div class=a><p>x</p><p>y</p></div>" * 200
    return lambda: shorten_blocks([html]).seconds / READINGS[count]


for count in [9, 10, 11, 12]:
    results.append(is_in_step(f"each of {READINGS[count]} readings", with_conditions(count), with_conditions(8)))

assert all(results)
