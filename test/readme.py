#!/usr/bin/env python3
"""Runs the practice job in README.md, and compares it with what's shown there."""
import pathlib
import re
import subprocess
import textwrap

PROJECT = pathlib.Path(__file__).resolve().parent.parent


def untimed(text):
    return re.sub(r"\d{4}-\d\d-\d\d \d\d:\d\d:\d\d", "TIME", text)


readme = (PROJECT / "README.md").read_text()
command = re.search(r"^    (python3 test/practice\.py .*)", readme, re.M)[1]
shown = re.search(r"^    Connect a cylinder.*?^    FLAGGED.*?\n", readme, re.M | re.S)[0]
result = subprocess.run(
    command, shell=True, cwd=PROJECT, capture_output=True, text=True, timeout=60,
)
assert result.returncode == 0 and result.stderr == "", result
assert untimed(result.stdout) == untimed(textwrap.dedent(shown)), result.stdout
