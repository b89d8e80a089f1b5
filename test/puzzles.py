#!/usr/bin/env python3
"""Solves each topic's puzzles on real pipes by following the hints, in several lessons at once."""
from concurrent.futures import ThreadPoolExecutor

from driver import Tutor, follow_hints, marks_in, run


def solve_puzzles(topic):
    tutor = Tutor("--topic", topic, "--seed", "1")
    for _ in range(10):
        follow_hints(tutor, most_orders=40)
        tutor.type("")
    tutor.quit()


topics = [line.split()[0] for line in run("progress").stdout.splitlines()[1:]]
assert len(topics) == 9
with ThreadPoolExecutor(4) as pool:
    list(pool.map(solve_puzzles, topics))

# The lessons shared one progress file, and each left its marks there.
report = run("progress").stdout
assert [len(marks) for marks in marks_in(report).values()] == [8] * 9, report
assert run().returncode == 0
