#!/usr/bin/env python3
"""Runs each of README.md's examples of the command, which must print just what's shown."""
import re
import subprocess
import textwrap

# An example is an indented command, and the indented or blank lines that follow it.
EXAMPLE = re.compile(r"^    \$ tmp/resettle (.*)\n((?:    .*\n|\n)*)", re.MULTILINE)

with open("README.md") as file:
    examples = EXAMPLE.findall(file.read())

assert examples
for arguments, shown in examples:
    printed = subprocess.check_output(f'"$PROGRAM" {arguments}', shell=True, text=True)
    assert printed == textwrap.dedent(shown).rstrip("\n") + "\n", f"{arguments}\n{printed}"
