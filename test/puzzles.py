#!/usr/bin/env python3
"""Solves each topic's puzzles on real pipes by following the hints, in several lessons at once."""
import os
import subprocess
from concurrent.futures import ThreadPoolExecutor

from driver import Tutor, follow_hints, marks_in


def run(*arguments):
    return subprocess.run(
        [os.environ["PROGRAM"], *arguments], stdin=subprocess.DEVNULL, capture_output=True,
        text=True, env={**os.environ, "XDG_STATE_HOME": os.path.abspath("state")})


def solve_puzzles(topic):
    tutor = Tutor("--topic", topic, "--seed", "1")
    for _ in range(10):
        follow_hints(tutor, most_orders=40)
        tutor.type("")
    tutor.quit()


topics = [line.split()[0] for line in run("progress").stdout.splitlines()[1:]]
assert len(topics) == 9
with ThreadPoolExecutor(4) as pool:
    list(pool.map(solve_puzzles, topics))

# The lessons shared one progress file, and each left its marks there.
report = run("progress").stdout
assert [len(marks) for marks in marks_in(report).values()] == [8] * 9, report

assert run().returncode == 0
assert run("sandbox", "--alone").returncode == 0
for arguments in ("--topic plumbing", "sandbox --pipes 27", "sandbox --pipes 0", "--seed 1 sandbox",
                  "sandbox --alone --pipes 1"):
    assert run(*arguments.split()).returncode == 2, arguments

with open("state/pipes-in-slow-motion/progress.json", "w") as saved:
    saved.write("oops")
damaged = run()
assert damaged.returncode == 1 and "progress.json is damaged" in damaged.stderr, damaged
