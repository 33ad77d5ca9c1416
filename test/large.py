#!/usr/bin/env python3
"""Runs the built program, $PROGRAM, on a sheet well over the 102 KB at which Gmail clips a message."""
import os
import random
import re
import subprocess
import sys

RULES = int(sys.argv[1]) if len(sys.argv) > 1 else 1500
COLORS = ["#1a1a2e", "#ffffff", "#e94560", "#f4f4f7", "#51545e", "#3869d4"]
SPACING = ["0", "8px", "16px", "24px", "0 auto", "16px 24px"]
VALUES = {
    "color": COLORS,
    "background-color": COLORS,
    "padding": SPACING,
    "margin": SPACING,
    "padding-top": SPACING[:4],
    "font-family": ["Helvetica, Arial, sans-serif", "Georgia, 'Times New Roman', serif"],
    "font-size": ["12px", "14px", "16px", "22px"],
    "line-height": ["1.2", "1.5"],
    "text-align": ["left", "center"],
    "width": ["100% !important", "570px"],
}
rng = random.Random(1)


def rule(number):
    selector = rng.choice([f".c{number}", f".c{number}", f"td.c{number}", f".c{number} p"])
    names = rng.sample(list(VALUES), rng.randint(2, 6))
    return f"{selector} {{ {'; '.join(f'{name}: {rng.choice(VALUES[name])}' for name in names)} }}"


def message():
    classes = lambda: " ".join(f"c{rng.randrange(RULES)}" for _ in range(rng.randint(1, 2)))
    rows = (f'<tr><td class="{classes()}"><p>Hello</p></td></tr>\n' for _ in range(RULES // 3))
    return f"<html><body><table>{''.join(rows)}</table></body></html>"


lines, marked = [], []
for number in range(RULES):
    lines.append(rule(number))
    if number % 100 == 0:
        marked.append(f"/* keep */ {rule(number)}")
        lines.append(marked[-1])
    if number % 10 == 0:
        lines.append(f"@media (max-width: {rng.choice([480, 600])}px) {{ {rule(number)} }}")

files = {"in.css": "\n".join(lines), **{f"{number}.html": message() for number in range(10)}}
for name, text in files.items():
    with open(name, "w") as file:
        file.write(text)

command = [os.environ["PROGRAM"], *files, "-w", "320", "-w", "600", "-w", "1024", "-o", "out.css"]
report = subprocess.run(command, check=True, stdout=subprocess.PIPE, text=True).stdout
print(report)
original, old, new = (int(size.replace(",", "")) for size in re.findall(r"([\d,]+) bytes", report))
with open("out.css") as file:
    shorter = file.read()

assert (original, new) == (len(files["in.css"]), len(shorter))
assert new < 0.6 * old, "the search should save far more than merging does"
assert re.findall(r"/\* keep \*/[^}]*}", shorter) == marked

# The same sheet as a message's own block.
with open("own.html", "w") as file:
    file.write(f"<style>{files['in.css']}</style>{files['0.html']}")
command = [os.environ["PROGRAM"], "--embedded", "own.html", "-w", "320", "-w", "600", "-w", "1024", "-o", "out"]
subprocess.run(command, check=True)
with open("out/own.html") as file:
    block, rest = file.read().removeprefix("<style>").split("</style>")

assert rest == files["0.html"]
assert len(block) < old
assert re.findall(r"/\* keep \*/[^}]*}", block) == marked


def run_with_limit(*arguments):
    command = [os.environ["PROGRAM"], *arguments, "-w", "320", "-w", "600", "-w", "1024", "--max-line", "998"]
    return subprocess.run(command, check=True, stderr=subprocess.PIPE, text=True).stderr


def expect_mailable(text, plain, notices):
    """With a few thousand rules, one rule's selectors can be too long for a line by themselves."""
    long_lines = [line for line in text.split("\n") if len(line) > 998]
    assert all(line.count("}") == 1 for line in long_lines)
    assert notices.count("longer than 998") == bool(long_lines)
    assert text.replace("}\n", "}") == plain


# Both again, with lines that are short enough to mail.
notices = run_with_limit(*files, "-o", "out.css")
with open("out.css") as file:
    expect_mailable(file.read(), shorter, notices)

notices = run_with_limit("--embedded", "own.html", "-o", "out")
with open("out/own.html") as file:
    expect_mailable(file.read().removeprefix("<style>").removesuffix(f"</style>{rest}"), block, notices)
