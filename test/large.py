#!/usr/bin/env python3
"""Runs the built program, $PROGRAM, on a sheet well over the 102 KB at which Gmail clips a message."""
import random
import re
import sys

from program import shorten_blocks, shorten_sheet

RULES = int(sys.argv[1]) if len(sys.argv) > 1 else 1500
WIDTHS = [320, 600, 1024]
COLORS = ["#1a1a2e", "#ffffff", "#e94560", "#f4f4f7", "#51545e", "#3869d4"]
SPACING = ["0", "8px", "16px", "24px", "0 auto", "16px 24px"]
VALUES = {
    "color": COLORS,
    "background-color": COLORS,
    "padding": SPACING,
    "margin": SPACING,
    "padding-top": SPACING[:4],
    "font-family": ["Helvetica, Arial, sans-serif", "Georgia, 'Times New Roman', serif"],
    "font-size": ["12px", "14px", "16px", "22px"],
    "line-height": ["1.2", "1.5"],
    "text-align": ["left", "center"],
    "width": ["100% !important", "570px"],
}
rng = random.Random(1)


def rule(number):
    selector = rng.choice([f".c{number}", f".c{number}", f"td.c{number}", f".c{number} p"])
    names = rng.sample(list(VALUES), rng.randint(2, 6))
    return f"{selector} {{ {'; '.join(f'{name}: {rng.choice(VALUES[name])}' for name in names)} }}"


def message():
    classes = lambda: " ".join(f"c{rng.randrange(RULES)}" for _ in range(rng.randint(1, 2)))
    rows = (f'<tr><td class="{classes()}"><p>Hello</p></td></tr>\n' for _ in range(RULES // 3))
    return f"<html><body><table>{''.join(rows)}</table></body></html>"


lines, marked = [], []
for number in range(RULES):
    lines.append(rule(number))
    if number % 100 == 0:
        marked.append(f"/* keep */ {rule(number)}")
        lines.append(marked[-1])
    if number % 10 == 0:
        lines.append(f"@media (max-width: {rng.choice([480, 600])}px) {{ {rule(number)} }}")

sheet, messages = "\n".join(lines), [message() for _ in range(10)]
run = shorten_sheet(sheet, messages, widths=WIDTHS)
print(run.report)
original, old, new = (int(size.replace(",", "")) for size in re.findall(r"([\d,]+) bytes", run.report))
shorter = run.written[0]

assert (original, new) == (len(sheet), len(shorter))
assert new < 0.6 * old, "the search should save far more than merging does"
assert re.findall(r"/\* keep \*/[^}]*}", shorter) == marked

# The same sheet as a message's own block.
with_block = f"<style>{sheet}</style>{messages[0]}"
block, rest = shorten_blocks([with_block], widths=WIDTHS).written[0].removeprefix("<style>").split("</style>")

assert rest == messages[0]
assert len(block) < old
assert re.findall(r"/\* keep \*/[^}]*}", block) == marked


def expect_mailable(text, plain, notices):
    """With a few thousand rules, one rule's selectors can be too long for a line by themselves."""
    long_lines = [line for line in text.split("\n") if len(line) > 998]
    assert all(line.count("}") == 1 for line in long_lines)
    assert notices.count("longer than 998") == bool(long_lines)
    assert text.replace("}\n", "}") == plain


# Both again, with lines that are short enough to mail.
run = shorten_sheet(sheet, messages, widths=WIDTHS, max_line=998)
expect_mailable(run.written[0], shorter, run.notices)

run = shorten_blocks([with_block], widths=WIDTHS, max_line=998)
expect_mailable(run.written[0].removeprefix("<style>").removesuffix(f"</style>{rest}"), block, run.notices)
