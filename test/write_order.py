#!/usr/bin/env python3
"""Checks the order and the reasons of blocked writes: in worked lessons, and then at random."""
import random
import re

from driver import blocked_writes, new_student, play, reason, room

WRITERS = ["ann", "bob", "eve", "dan", "fay", "gus"]


def three_blocked_writes(middle_size):
    tutor = new_student("sandbox")
    play(tutor, "ann fork dan [4]; dan fill 4 65536 [ok]; ann write 4 hi [blocks]; "
         f"bob fill 4 {middle_size} [blocks, blocks]; eve write 4 hello [blocks, blocks, blocks]")
    return tutor


# eve's bytes would fit on ann's page, but she waits until bob has finished.
tutor = three_blocked_writes(8192)
output = play(tutor, "dan read 3 4096 [4096, ok, blocks, blocks]")
assert "= 61,442 queued" in output and "eve waits behind bob" in reason("eve", output), output
assert "= 61,442 queued" in play(tutor, "dan read 3 8192 [8192, ok, blocks]")
assert "= 57,351 queued" in play(tutor, "dan read 3 4096 [4096, ok]")
assert "✗" not in tutor.type("progress")
tutor.quit()

# Or until he's interrupted. Expecting her to finish before that goes unmarked.
tutor = three_blocked_writes(8192)
output = play(tutor, "dan read 3 4096 [4096, ok, blocks, ok -]")
assert "eve waits behind bob" in reason("eve", output), output
output = play(tutor, "bob interrupt")
assert "eve's write finished" in output and "= 61,447 queued" in output, output
tutor.quit()

# So she doesn't take the room that excuses an `ok` for bob.
tutor = three_blocked_writes(4100)
output = play(tutor, "dan read 3 4106 [4106, ok, ok -, blocks]")
assert re.findall(r"(\w+) +pid \d+ +blocked", output) == ["bob", "eve"], output
assert "= 61,432 queued" in output, output
tutor.quit()

# A new write takes any room that Linux gives it, and a blocked one waits for a whole page.
tutor = new_student("sandbox")
play(tutor, "eve fill 4 65000 [ok]; bob fill 4 8192 [blocks]; ann write 4 hello [ok, blocks]")
tutor.quit()
tutor = new_student("sandbox")
output = play(tutor, "ann fill 4 70000 [blocks]; bob read 3 4464 [4464, blocks]")
assert "ann waits for a whole page" in reason("ann", output) and "no room" not in output, output
tutor.quit()


def random_order(rng, blocked):
    reading, ready = rng.choice([3, 3, 3, 5]), [name for name in WRITERS if name not in blocked]
    if ready and rng.random() < 0.6:
        size = rng.choice([1, 5, 5, 900, 3000, 4096, 4100, 8192, 9000, rng.randint(1, 5000)])
        return f"{rng.choice(ready)} fill {reading + 1} {size}"
    if blocked and rng.random() < 0.2:
        return f"{rng.choice(list(blocked))} interrupt"
    return f"wc read {reading} {rng.choice([10, 3000, 4096, 4096, 4106])}"


# Up to six writes are blocked at once.
seen = set()
for seed in range(15):
    rng, tutor = random.Random(seed), new_student("sandbox", "--pipes", "2")
    for line in [f"ann fork {name}" for name in WRITERS[3:] + ["wc"]]:
        tutor.order(line)
    for line in "ann fill 4 65536", "ann fill 6 65536":
        tutor.order(line)
    before = {}  # The write that blocked first comes first.
    for _ in range(80):
        line = random_order(rng, before)
        output = tutor.order(line).replace(",", "")
        now = blocked_writes(output)
        after = {name: now[name] for name in [*before, *now] if name in now}

        # While a write stays blocked, each that blocked after it on its pipe stays just as it was.
        names = list(before)
        for at, name in enumerate(names):
            is_held = any(now.get(older, "-")[0] == before[name][0] for older in names[:at])
            if is_held and line != f"{name} interrupt":
                assert now.get(name) == before[name], (seed, line, name, output)

        # A write is said to have no room just when the picture has none for the rest of it.
        for name, said in re.findall(r"✓ Right about (\w+)\.(.*(?:\n  .*)*)", output):
            if name in after:
                pipe, _, to_go = after[name]
                on_pipe = [each for each in after if after[each][0] == pipe]
                older = " and ".join(on_pipe[:on_pipe.index(name)])
                expected = ("There's no room" if to_go > room(pipe, output)
                            else f"{name} waits behind {older} who" if older
                            else f"{name} waits for a whole page")
                assert " ".join(said.split()).startswith(expected), (seed, line, expected, output)
                seen.add(expected.split()[2])
        before = after
    tutor.quit()

assert seen == {"room", "behind", "for"}, seen
