#!/usr/bin/env python3
"""Wires pipes at random, and checks the picture and the real processes against plain tables."""
import os
import random
import re
import resource
import signal
from pathlib import Path

from driver import Tutor, children, lesson_ends, real_ends, stop, wait_until_gone


def holds(path, ends):
    try:
        return real_ends(path.name) & ends
    except OSError:  # It has just ended, or it's another user's.
        return False


def drawn_ends(picture):
    lists = re.findall(r"(?s)writing ends:(.*?)┐.*?reading ends:(.*?)\n\n", picture)
    return [[re.findall(r"\w+:\d+", side) for side in (readers, writers)] for writers, readers in lists]


class Tables:
    """Each live process's numbers, for (pipe, whether it's the writing end) or the terminal."""

    def __init__(self):
        self.tutor = Tutor("sandbox", "--alone")
        self.open, self.inodes = {"sh": dict.fromkeys(range(3), "terminal")}, []

    def order(self, line):
        output = self.tutor.order(line)
        assert "wasn't marked" not in output and "Press Enter" not in output, (line, output)
        if " pid " in output:
            self.record(*line.split())
            self.check(output)
        return output

    def record(self, name, call, *rest):
        table = self.open[name]
        if call == "pipe":
            for is_writing in False, True:
                table[min(set(range(64)) - set(table))] = (len(self.inodes), is_writing)
            [inode] = {inode for inode, _ in lesson_ends(self.tutor, name)} - set(self.inodes)
            self.inodes.append(inode)
        elif call == "fork":
            self.open[rest[0]] = dict(table)
        elif call == "dup2":
            table[int(rest[1])] = table[int(rest[0])]
        elif call == "close":
            del table[int(rest[0])]
        elif call == "exit":
            del self.open[name]

    def check(self, picture):
        assert drawn_ends(picture) == [
            [[f"{name}:{number}" for name, table in self.open.items() for number in sorted(table)
              if table[number] == (pipe, is_writing)] for is_writing in (False, True)]
            for pipe in range(len(self.inodes))], picture
        assert all(len(row) <= 80 for row in picture.splitlines() if re.search(r"\w:\d", row))
        for name, table in self.open.items():
            expected = {(self.inodes[end[0]], end[1]) for end in table.values() if end != "terminal"}
            assert lesson_ends(self.tutor, name) == expected, (name, picture)
            assert not children(self.tutor.pids[name]), "a stand-in was left"
        assert children(self.tutor.process.pid) == {self.tutor.pids[name] for name in self.open}

    def random_order(self, rng):
        name = rng.choice(list(self.open))
        number, size = rng.choice(list(self.open[name]) or [3]), rng.choice([1, 9, 5000, 70000])
        calls = [f"read {number} {size}", f"fill {number} {size}", f"close {number}", "interrupt",
                 f"dup2 {number} {rng.choice([0, 1, 2, 3, 4, 5, 63])}", "pipe",
                 f"fork {rng.choice('abcdefghi')}", "exit"]
        return f"{name} {rng.choices(calls, [20, 20, 25, 10, 12, 4, 4, 1])[0]}"


transcript = ""
for seed in range(30):
    rng, tables = random.Random(seed), Tables()
    for _ in range(150):
        if tables.open:
            transcript += tables.order(tables.random_order(rng))

    # However the tutor ends, it leaves no process behind, even one that's stopped.
    for name in tables.open:
        stop(tables.tutor.pids[name])
    if seed % 3:
        tables.tutor.process.send_signal(signal.SIGKILL if seed % 3 == 1 else signal.SIGTERM)
    else:
        tables.tutor.quit()
    wait_until_gone(tables.tutor.pids.values())

for seen in "returned 0", "(EPIPE)", "blocked reading", "blocked writing", "write finished":
    assert seen in transcript, seen

# A forked child forks too: after a write that it gave up, and with only one end of each pipe.
tables = Tables()
for line in ("sh pipe; sh pipe; sh close 5; sh close 4; sh fork a; sh exit; a pipe; a fill 5 70000; "
             "a interrupt; a fork b; a exit; b fork c").split("; "):
    assert " pid " in tables.order(line), line
assert "returned 0" in tables.order("c read 3 1") and "(EPIPE)" in tables.order("c write 6 x")
assert "returned 9 bytes: 012345678" in tables.order("c read 4 9")
assert "blocked writing" in tables.order("b fill 5 70000")
tables.tutor.quit()

# The largest lesson has 26 pipes, and eight generations with 64 ends each.
tables = Tables()
family = ["sh"] + [letter * 7 for letter in "abcdefg"]
for line in (["sh pipe"] * 26 + [f"sh dup2 54 {number}" for number in [0, 1, 2, *range(55, 64)]]
             + [f"{parent} fork {child}" for parent, child in zip(family, family[1:])]):
    output = tables.order(line)
assert sum(len(side) for pipe in drawn_ends(output) for side in pipe) == 512
tables.order("ggggggg write 63 hi")
assert "returned 2 bytes: hi" in tables.order("sh read 53 9")
tables.tutor.quit()

# No process outlives its puzzle, however that ends, and even if it's stopped.
for ending in ("restart", "skip", "head exit", "head read 3 20; head exit; bob exit"):
    tutor = Tutor("--topic", "broken-pipe", "--seed", "1")
    for line in "head fork bob", "bob fork kid", "kid close 3":
        tutor.order(line)
    stop(tutor.pids["kid"])
    pids = list(tutor.pids.values())
    for line in ending.split("; "):
        tutor.order(line)
    assert not any(Path(f"/proc/{pid}").exists() for pid in pids), ending
    tutor.quit()

# If the parent or the tutor has no descriptor to spare, no child can start.
for is_parent in True, False:
    tutor = Tutor("sandbox", "--alone")
    tutor.order("sh pipe")
    ends = lesson_ends(tutor, "sh")
    pid = tutor.pids["sh"] if is_parent else tutor.process.pid
    limits = resource.prlimit(pid, resource.RLIMIT_NOFILE)
    resource.prlimit(pid, resource.RLIMIT_NOFILE, (3, limits[1]))
    output = tutor.order("sh fork kid")
    assert "couldn't be started" in output and "wasn't marked" in output, output
    wait_until_gone([int(path.name) for path in Path("/proc").glob("[0-9]*") if holds(path, ends)])
    if not is_parent:
        resource.prlimit(pid, resource.RLIMIT_NOFILE, limits)
    assert "sh is alone" in tutor.type("") and "kid" not in tutor.pids
    tutor.quit()
