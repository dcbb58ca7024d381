#!/usr/bin/env python3
# Runs README.md's examples as a user would, in a new project that has added the package.
import re
import subprocess
import sys
import tempfile
from pathlib import Path

FIRST_OUTPUT = """\
13.08%, about 664493 nodes to go
20.60%, about 770975 nodes to go
31.61%, about 621329 nodes to go
44.53%, about 429289 nodes to go
51.48%, about 471252 nodes to go
63.69%, about 297428 nodes to go
76.83%, about 176238 nodes to go
88.72%, about 94815 nodes to go
99.98%, about 137 nodes to go
100.00%, about 0 nodes to go
"""


def stet(project, *arguments):
    run = subprocess.run(["stet", *arguments], cwd=project, capture_output=True, text=True)
    if run.returncode != 0:
        sys.exit(f"stet {arguments[0]} failed: {run.stdout}{run.stderr}")
    return run.stdout


def run_example(project, source):
    Path(project, "src", "main.stet").write_text(source)
    return stet(project, "run")


readme = Path("README.md").read_text()
examples = re.findall(r"```stet\n(.*?)```", readme, re.DOTALL)
with tempfile.TemporaryDirectory() as project:
    stet(project, "new", ".", "tool", "empty")
    stet(project, "add", Path.cwd(), "local/treesize")
    first, with_top, with_hints = [run_example(project, source) for source in examples]

if first != FIRST_OUTPUT or f"```text\n{first}```" not in readme:
    sys.exit(f"the first example printed:\n{first}")

# The staircases of 22 and 20 steps have 900,140 and 266,079 nodes.
if not with_top.endswith("\n100.00% of 1166219 nodes\n"):
    sys.exit(f"the example of an added top printed:\n{with_top}")

second_walk = with_hints.splitlines()[10:]
if len(second_walk) != 10 or not all(line.endswith(" of 900140 nodes") for line in second_walk):
    sys.exit(f"the example of hints printed:\n{with_hints}")
