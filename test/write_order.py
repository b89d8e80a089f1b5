#!/usr/bin/env python3
"""Keeps many writes blocked at once on real pipes, and checks their order and their reasons."""
import random
import re

from driver import blocked_writes, new_student, room

WRITERS = ["ann", "bob", "eve", "dan", "fay", "gus"]


def random_order(rng, blocked):
    reading, ready = rng.choice([3, 3, 3, 5]), [name for name in WRITERS if name not in blocked]
    if ready and rng.random() < 0.6:
        size = rng.choice([1, 5, 5, 900, 3000, 4096, 4100, 8192, 9000, rng.randint(1, 5000)])
        return f"{rng.choice(ready)} fill {reading + 1} {size}"
    if blocked and rng.random() < 0.2:
        return f"{rng.choice(list(blocked))} interrupt"
    return f"wc read {reading} {rng.choice([10, 3000, 4096, 4096, 4106])}"


seen = set()
for seed in range(15):
    rng, tutor = random.Random(seed), new_student("sandbox", "--pipes", "2")
    for line in [f"ann fork {name}" for name in WRITERS[3:] + ["wc"]]:
        tutor.order(line)
    for line in "ann fill 4 65536", "ann fill 6 65536":
        tutor.order(line)
    before = {}  # The write that blocked first comes first.
    for _ in range(80):
        line = random_order(rng, before)
        output = tutor.order(line).replace(",", "")
        now = blocked_writes(output)
        after = {name: now[name] for name in [*before, *now] if name in now}

        # While a write stays blocked, each that blocked after it on its pipe stays just as it was.
        names = list(before)
        for at, name in enumerate(names):
            is_held = any(now.get(older, "-")[0] == before[name][0] for older in names[:at])
            if is_held and line != f"{name} interrupt":
                assert now.get(name) == before[name], (seed, line, name, output)

        # A write is said to have no room just when the picture has none for the rest of it.
        for name, reason in re.findall(r"✓ Right about (\w+)\.(.*(?:\n  .*)*)", output):
            if name in after:
                pipe, _, to_go = after[name]
                on_pipe = [each for each in after if after[each][0] == pipe]
                older = " and ".join(on_pipe[:on_pipe.index(name)])
                expected = ("There's no room" if to_go > room(pipe, output)
                            else f"{name} waits behind {older} who" if older
                            else f"{name} waits for a whole page")
                assert " ".join(reason.split()).startswith(expected), (seed, line, expected, output)
                seen.add(expected.split()[2])
        before = after
    tutor.quit()

assert seen == {"room", "behind", "for"}, seen
