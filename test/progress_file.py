#!/usr/bin/env python3
"""Checks the file in which the student's marks are kept."""
import os
from pathlib import Path

from driver import PROGRESS_FILE, marks_in, run

HELP = "An order names a process, a call and an end."

# Without XDG_STATE_HOME it's under HOME. The help text is for a student who has no marks yet.
homeless = {name: value for name, value in os.environ.items()
            if name not in ("HOME", "XDG_STATE_HOME")}
at_home = {**homeless, "HOME": os.path.abspath("home")}
os.mkdir("home")
assert run("sandbox", typed="ann read 3 1\nblocks\n", env=at_home).stdout.startswith(HELP)
assert Path("home/.local/state/pipes-in-slow-motion/progress.json").exists()
assert marks_in(run("progress", env=at_home).stdout) == {"own-writer": "✓"}
assert run("sandbox", env=at_home).stdout.startswith("\nSandbox\n")

# With neither, it has no place.
lost = run("progress", env=homeless)
assert lost.returncode == 1 and lost.stderr == "pipes: HOME: it isn't set\n", lost

# A damaged file ends the tutor.
PROGRESS_FILE.parent.mkdir(parents=True)
PROGRESS_FILE.write_text("oops")
damaged = run()
assert damaged.returncode == 1 and "progress.json is damaged" in damaged.stderr, damaged
