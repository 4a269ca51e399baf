#!/usr/bin/env python3
"""Runs README.md's examples in order with the built program, $PROGRAM, and checks what they print."""
import pathlib
import re
import subprocess

readme = (pathlib.Path(__file__).parent.parent / "README.md").read_text()
examples = re.findall(r"^    \$ (.*)\n((?:    [^$].*\n)*)", readme, re.MULTILINE)
assert examples
for command, shown in examples:
    script = f'worldtrim() {{ "$PROGRAM" "$@"; }}; {command}'
    result = subprocess.run(script, shell=True, capture_output=True, text=True)
    exit_code = 1 if command == "worldtrim check hurt" else 0
    output = re.sub(r"^    ", "", shown, flags=re.MULTILINE)
    assert (result.returncode, result.stdout, result.stderr) == (exit_code, output, ""), result
