#!/usr/bin/env python3
"""Checks that README.md shows the example's files and plan as they are. run.sh runs it."""
import pathlib
import textwrap

project = pathlib.Path(__file__).resolve().parent.parent
readme = (project / "README.md").read_text()
for name in ["mountain.txt", "today.txt", "plan.txt"]:
    shown = textwrap.indent((project / "examples" / name).read_text(), "    ")
    assert f"\n\n{shown}\n" in readme, name
