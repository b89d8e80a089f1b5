#!/usr/bin/env python3
"""Checks the file in which the student's marks are kept."""
from driver import PROGRESS_FILE, run

# A damaged file ends the tutor.
PROGRESS_FILE.parent.mkdir(parents=True)
PROGRESS_FILE.write_text("oops")
damaged = run()
assert damaged.returncode == 1 and "progress.json is damaged" in damaged.stderr, damaged
