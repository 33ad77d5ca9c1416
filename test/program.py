"""Runs the built program, $PROGRAM, for the scripts here and in slow/. It writes into the current folder."""
import os
import subprocess
import time
from dataclasses import dataclass
from pathlib import Path


@dataclass
class Run:
    written: list  # The new sheet alone, or each message's copy.
    report: str
    notices: str
    seconds: float


def shorten_sheet(sheet, messages, **options):
    Path("in.css").write_text(sheet)
    return run(["in.css", *save(messages), "-o", "out.css"], ["out.css"], **options)


def shorten_blocks(messages, **options):
    names = save(messages)
    return run(["--embedded", *names, "-o", "out"], [f"out/{name}" for name in names], **options)


def save(messages):
    names = [f"{number}.html" for number in range(len(messages))]
    for name, html in zip(names, messages):
        Path(name).write_text(html)
    return names


def run(arguments, outputs, widths=(600,), max_line=None, timeout=None):
    """Fails unless the program exits with 0 within `timeout` seconds."""
    command = [os.environ["PROGRAM"], *arguments, *(f"--width={width}" for width in widths)]
    if max_line is not None:
        command.append(f"--max-line={max_line}")
    start = time.monotonic()
    ended = subprocess.run(command, capture_output=True, text=True, timeout=timeout)
    seconds = time.monotonic() - start
    assert ended.returncode == 0, f"it exited with {ended.returncode}: {ended.stderr}"
    return Run([Path(path).read_text() for path in outputs], ended.stdout, ended.stderr, seconds)
