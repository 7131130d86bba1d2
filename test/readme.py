#!/usr/bin/env python3
"""Runs the commands that README.md shows, in order, and checks that they print what it says."""
import os
import pathlib
import re
import shutil
import subprocess
import textwrap

PROJECT = pathlib.Path(__file__).resolve().parent.parent

shutil.copytree(PROJECT / "example", "example")
os.mkdir("tmp")
os.symlink(os.path.abspath(os.environ["PROGRAM"]), "tmp/swaps")

examples = re.findall(r"^    \$ (.*)\n((?:    (?!\$ ).*\n)*)", (PROJECT / "README.md").read_text(), re.MULTILINE)
assert any("apply-plan" in command for command, _ in examples)
for command, shown in examples:
    printed = subprocess.run(command, shell=True, stdout=subprocess.PIPE, stderr=subprocess.STDOUT, text=True).stdout
    assert textwrap.indent(printed, "    ") == shown, f"{command} printed:\n{printed}"
