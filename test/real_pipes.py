#!/usr/bin/env python3
"""Gives random orders, and checks each picture against what Linux itself says of the pipes."""
import os
import random
import re

from driver import Tutor, queued_bytes, wait_until_gone


def target(pid, descriptor):
    try:
        return os.readlink(f"/proc/{pid}/fd/{descriptor}")
    except FileNotFoundError:
        return None


def check(tutor, picture, pipes):
    drawn = re.findall(
        r"writing ends: (.*)\n.*\n(.*)\n.* (\d+) written - (\d+) read = (\d+) queued.*\n(.*)",
        picture.replace(",", ""))
    assert len(drawn) == len(pipes), picture
    for index, (writers, inside, written, read, queued, readers) in enumerate(drawn):
        reading, writing = 3 + 2 * index, 4 + 2 * index
        held = [(name, end) for end in (writing, reading)
                for name, pid in tutor.pids.items() if target(pid, end) == pipes[index]]
        assert re.findall(r"\w+:\d+", writers + readers) == [f"{n}:{e}" for n, e in held], picture
        assert int(queued) == int(written) - int(read), picture
        for name, end in held[:1]:
            assert int(queued) == queued_bytes(tutor.pids[name], end), picture
        is_at_end = queued == "0" and all(end != writing for _, end in held)
        assert ("end of input" in inside) == is_at_end, picture


def random_order(rng):
    size = rng.choice([1, 7, 4095, 4096, 4097, 65535, 65536, 70000, 2**63 - 1])
    reading = rng.choice([3, 5])
    calls = [f"read {reading} {size}", f"fill {reading + 1} {size}", f"write {reading + 1} hi",
             f"close {rng.randint(3, 6)}", "interrupt", "exit"]
    return rng.choice(["ann ", "bob ", "eve "]) + rng.choices(calls, [12, 8, 4, 6, 6, 1])[0]


transcript = ""
for seed in range(30):
    rng = random.Random(seed)
    tutor = Tutor("sandbox", "--pipes", "2")
    pipes = [target(tutor.pids["ann"], end) for end in (3, 5)]
    own = tutor.process.pid
    assert not any(target(own, end) in pipes for end in os.listdir(f"/proc/{own}/fd"))
    if seed >= 15:  # Begin as ann | bob | eve, where one close is enough to break a pipe.
        for name, spare_ends in ("ann", "356"), ("bob", "45"), ("eve", "346"):
            for end in spare_ends:
                check(tutor, tutor.order(f"{name} close {end}"), pipes)
    for _ in range(80):
        output = tutor.order(random_order(rng))
        transcript += output
        if "writing ends:" in output:
            check(tutor, output, pipes)

    # However the tutor ends, it leaves no child behind.
    if seed % 2:
        tutor.quit()
    else:
        tutor.process.kill()
    wait_until_gone(tutor.pids.values())

for seen in ("returned 0", "(EPIPE) after", "blocked reading", "blocked writing", "write finished"):
    assert seen in transcript, seen

# The largest sandbox, and the largest calls.
tutor = Tutor("sandbox", "--pipes", "26")
assert "blocked writing to pipe z" in tutor.order(f"ann fill 54 {2**63 - 1}")
capacity = re.search(r"holds up to ([\d,]+)", tutor.opening)[1]
assert f"returned {capacity} bytes" in tutor.order(f"bob read 53 {2**63 - 1}")
tutor.quit()

# Each of its pipes is drawn with its own bytes and ends.
tutor = Tutor("sandbox", "--pipes", "26")
pipes = [target(tutor.pids["ann"], end) for end in range(3, 55, 2)]
for line in "ann write 8 cat", "bob write 54 zebra", "eve close 53":
    output = tutor.order(line)
    check(tutor, output, pipes)
assert re.findall(r"│ (.*?) +│", output) == ["(empty)"] * 2 + ["cat"] + ["(empty)"] * 22 + ["zebra"]
assert ["eve" in ends for ends in re.findall("reading ends: .*", output)] == [True] * 25 + [False]
tutor.quit()
