#!/usr/bin/env python3
"""Runs the built program, $PROGRAM, on small inputs whose shape could make it very slow."""
import os
import subprocess

SECONDS = 30  # Each takes a few.


def many(pattern, count):
    return "".join(pattern.replace("N", str(number)) for number in range(count))


SHAPES = {
    "one selector, overridden again and again": (many("p{top:Npx}", 3000), "<p>"),
}

for name, (sheet, message) in SHAPES.items():
    print(name, flush=True)
    for path, text in [("in.css", sheet), ("message.html", message)]:
        with open(path, "w") as file:
            file.write(text)
    command = [os.environ["PROGRAM"], "in.css", "message.html", "-w", "600", "-o", "out.css"]
    subprocess.run(command, check=True, timeout=SECONDS)
