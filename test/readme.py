#!/usr/bin/env python3
"""Runs README.md's example on the built program, and checks that it prints what's shown there. It
runs in an empty folder."""
import subprocess
from pathlib import Path

readme = (Path(__file__).resolve().parent.parent / "README.md").read_text()
section = readme.split("## Trying it")[1].split("\n## ")[0]
lines = [line[4:] for line in section.splitlines() if line.startswith("    ")]
commands = [line[2:] for line in lines if line.startswith("$ ")]
shown = [line for line in lines if not line.startswith("$ ")]

script = "\n".join(['intake() { "$PROGRAM" "$@"; }', *commands])
printed = subprocess.run(["sh", "-ec", script], check=True, stdout=subprocess.PIPE, text=True).stdout
assert shown and printed.splitlines() == shown, printed
