#!/usr/bin/env python3
# Runs README.md's first example as a user would, in a new project that has added the package.
import re
import subprocess
import sys
import tempfile
from pathlib import Path

FIRST_OUTPUT = """\
13.08%, about 664493 nodes to go
20.60%, about 770975 nodes to go
31.61%, about 621329 nodes to go
44.53%, about 429289 nodes to go
51.48%, about 471252 nodes to go
63.69%, about 297428 nodes to go
76.83%, about 176238 nodes to go
88.72%, about 94815 nodes to go
99.98%, about 137 nodes to go
100.00%, about 0 nodes to go
"""


def stet(project, *arguments):
    run = subprocess.run(["stet", *arguments], cwd=project, capture_output=True, text=True)
    if run.returncode != 0:
        sys.exit(f"stet {arguments[0]} failed: {run.stdout}{run.stderr}")
    return run.stdout


def run_example(project, source):
    Path(project, "src", "main.stet").write_text(source)
    return stet(project, "run", "src/main.stet")


readme = Path("README.md").read_text()
examples = re.findall(r"```stet\n(.*?)```", readme, re.DOTALL)
with tempfile.TemporaryDirectory() as project:
    stet(project, "new", ".", "tool", "empty")
    stet(project, "add", Path.cwd(), "local/treesize")
    first = run_example(project, examples[0])

if first != FIRST_OUTPUT:
    sys.exit(f"the first example printed:\n{first}")
