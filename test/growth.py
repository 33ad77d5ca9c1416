#!/usr/bin/env python3
"""Runs the built program, $PROGRAM, on pairs of inputs, and checks that its time is in step with its work."""
import os
import subprocess
import time


def seconds(files, *options):
    for path, text in files.items():
        with open(path, "w") as file:
            file.write(text)
    start = time.monotonic()
    subprocess.run([os.environ["PROGRAM"], *options, *files, "-w", "600"], check=True, stdout=subprocess.DEVNULL)
    return time.monotonic() - start


def is_in_step(name, run, usual):
    """Says whether `run` takes under 2.5 times as long as `usual`. A busy machine gets three tries."""
    for _ in range(3):
        taken, expected = run(), usual()
        print(f"{name}: {taken:.2f} s, against {expected:.2f} s", flush=True)
        if taken < 2.5 * expected:
            return True
    return False


# Each selector picks one element, however many others its first steps pick or hold.
RULES = 1500
SELECTORS = [
    ".mail .cN", ".mail td .cN", "* * * .cN", ".mail>tbody>tr>td>.cN", "body tr>td p.cN",
    ".wN .cN", ".wN .mail .cN", ".cN a", ".cN>a", ".mail td .cN a",
]
WRAPPERS = "".join(f"<div class='{' '.join(f'w{n}' for n in range(first, RULES, 50))}'>" for first in range(50))
ROWS = "".join(f"<tr><td><p class=c{n}><a>x</a></p></td></tr>" for n in range(RULES))


def with_selector(selector):
    sheet = "".join(f"{selector.replace('N', str(n))}{{color:#{n % 7}00}}" for n in range(RULES))
    return lambda: seconds({"in.css": sheet, "m.html": f"{WRAPPERS}<table class=mail>{ROWS}</table>"}, "-o", "out.css")


results = [is_in_step(selector, with_selector(selector), with_selector(".cN")) for selector in SELECTORS]

# Each reading of a message takes as long, however many it has. With all of these, no two clients answer alike.
CONDITIONS = ["mso 12", "mso 14", "mso 15", "mso 16", "IE 5", "IE 6", "IE 7", "IE 8", "mso 9", "mso 10", "mso", "IEMobile"]
BLOCKS = "".join(f"<style>.a {{ top: {n}px }}</style>" for n in range(20))


def with_conditions(count, readings):
    parts = "".join(f"<!--[if {condition}]><br id=b{n}><![endif]-->" for n, condition in enumerate(CONDITIONS[:count]))
    html = BLOCKS + parts + "<div class=a><p>x</p><p>y</p></div>" * 200
    return lambda: seconds({"m.html": html}, "--embedded", "-o", "out") / readings


for count, readings in [(9, 15), (10, 20), (11, 25), (12, 49)]:
    results.append(is_in_step(f"each of {readings} readings", with_conditions(count, readings), with_conditions(8, 10)))

assert all(results)
