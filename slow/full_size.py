#!/usr/bin/env python3
"""Times the built program, $PROGRAM, on large runs. That takes minutes, so run it by hand, in an empty folder."""
import sys
from pathlib import Path

sys.path.insert(0, str(Path(__file__).resolve().parent.parent / "test"))
from program import shorten_blocks, shorten_sheet


def seconds(name, shorten, *inputs):
    taken = shorten(*inputs, widths=[320, 600], timeout=120).seconds
    print(f"{name}: {taken:.0f} s", flush=True)
    return taken


def time_both_forms(wrapper):
    sheet = "".join(f"{wrapper}.c{number} {{ color: #{number % 7}00 }}\n" for number in range(1000))
    messages = [
        "<!--[if mso]><br><![endif]--><table class=mail>"
        + "".join(f"<tr><td><p class=c{number}><a>x</a></p></td></tr>" for number in range(first, first + 500))
        + "</table>"
        for first in range(20)
    ]
    with_blocks = [f"<style>{sheet}</style>{html}" for html in messages]
    return [
        seconds(f"{wrapper}.cN in a sheet", shorten_sheet, sheet, messages),
        seconds(f"{wrapper}.cN in blocks", shorten_blocks, with_blocks),
    ]


plain = time_both_forms("")
for wrapper in [".mail ", ".mail td "]:
    assert all(taken < 1.5 * usual for taken, usual in zip(time_both_forms(wrapper), plain))

# With all of these, no two clients answer alike.
CONDITIONS = ["mso", "mso 12", "mso 14", "mso 15", "mso 16", "lt IE 9", "IEMobile"]
CONDITIONS += ["mso 9", "mso 10", "IE 5", "IE 6", "IE 7"]

for count in [6, 7, len(CONDITIONS)]:
    html = (
        "<style>.a { top: 0 }</style>" * 50
        + "".join(f"<!--[if {condition}]><br><![endif]-->" for condition in CONDITIONS[:count])
        + "<div class=a><p>x</p><p>y</p></div>" * 1500
    )
    taken = seconds(f"{count} conditions", shorten_blocks, [html])
    assert taken < (30 if count <= 7 else 60)
