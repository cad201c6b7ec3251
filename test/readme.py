#!/usr/bin/env python3
"""Runs each whole program in README.md, as a user would, and expects the output that's shown."""

import pathlib
import re
import subprocess
import tempfile
import textwrap

package = pathlib.Path.cwd()
readme = (package / "README.md").read_text()

# A program is followed by a sentence, and then by its output in an indented block.
examples = re.findall(r"^```stet\n((?:(?!```).*\n)+)```\n.+\n\n((?:    .*\n)+)", readme, re.MULTILINE)
assert len(examples) == readme.count("\nfn main()") > 0, "a program has no output below it"

with tempfile.TemporaryDirectory() as folder:
    app = pathlib.Path(folder)
    (app / "package.stet").write_text((package / "package.stet").read_text())
    subprocess.run(["stet", "add", package, "health/nearest_pharmacy"], cwd=app, check=True)
    for program, shown in examples:
        (app / "main.stet").write_text(program)
        printed = subprocess.check_output(["stet", "run", "main.stet"], cwd=app, text=True)
        assert printed == textwrap.dedent(shown), f"README.md shows:\n{shown}but it prints:\n{printed}"
