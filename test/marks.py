#!/usr/bin/env python3
"""Checks which predictions get a ✓, a ✗ or no mark on real pipes, and what's saved for them."""
import random
import re

from driver import blocked_writes, new_student, play, reason, room, saved_marks, verdicts

# The last 1,018 bytes of a puzzle's write would fit in the picture.
tutor = new_student("--topic", "full-pipe", "--seed", "1")
tutor.type("python interrupt")
output = play(tutor, "python read 5 46074 [46074, ok -]")
assert "= 64,518 queued" in output and "no room" not in output, output
assert ("The bytes would fit, but Linux gives out room in whole pages, and can leave them part "
        "empty.") in " ".join(output.split()), output
assert saved_marks(tutor) == {"byte-stream": "✓"}
tutor.quit()

# The write still blocks, and finishes once a whole page is free.
tutor = new_student("sandbox")
play(tutor, "ann fill 4 70000 [blocks]")
output = play(tutor, "bob read 3 4464 [4464, ok -]")
assert "ann is blocked writing to pipe a, 69,632 of 70,000 bytes in" in output, output
assert "= 65,168 queued" in output, output
assert saved_marks(tutor) == {"full-pipe": "✓", "byte-stream": "✓"}
play(tutor, "bob read 3 3728 [3728, ok]")
tutor.quit()

# With one byte too little room, or any other prediction, it's marked and saved.
for count, prediction, mark, topics in [
    (4463, "ok", "✗", {"full-pipe": "✓✗"}),
    (4464, "blocks", "✓", {"full-pipe": "✓✓"}),
    (4464, "epipe", "✗", {"full-pipe": "✓", "spare-reader": "✗"}),
]:
    tutor = new_student("sandbox")
    play(tutor, "ann fill 4 70000 [blocks]")
    play(tutor, f"bob read 3 {count} [{count}, {prediction} {mark}]")
    assert saved_marks(tutor) == {"byte-stream": "✓", **topics}
    tutor.quit()

# Half of the pipe is free. But neither a close nor somebody else's write could have made room.
tutor = new_student("sandbox")
for _ in range(16):
    play(tutor, "ann fill 4 2049 [ok]")
assert "= 32,784 queued" in play(tutor, "ann fill 4 2049 [ok -]")
assert saved_marks(tutor) == {}
play(tutor, "eve close 3 [ok ✗]")
play(tutor, "bob fill 4 2049 [ok -, ok ✗]")
play(tutor, "eve exit [ok ✗, ok ✗]")
assert saved_marks(tutor) == {"full-pipe": "✗✗✗✗"}
tutor.quit()

# A new write is judged to the byte, too.
for count, mark in (4000, "-"), (4001, "✗"):
    tutor = new_student("sandbox")
    play(tutor, "ann fill 4 65536 [ok]")
    play(tutor, "bob read 3 4000 [4000]")
    assert "ann is blocked" in play(tutor, f"ann fill 4 {count} [ok {mark}]")
    tutor.quit()

# Each blocked write is judged alone, even if there isn't room for both.
for count, mark in (3001, "✗"), (3000, "-"):
    tutor = new_student("sandbox")
    play(tutor, "ann fill 4 65536 [ok]")
    play(tutor, "ann fill 4 3000 [blocks]")
    play(tutor, f"eve fill 4 {count} [blocks, blocks]")
    output = play(tutor, f"bob read 3 3000 [3000, ok -, ok {mark}]")
    assert "ann is blocked" in output and "eve is blocked" in output, output
    assert saved_marks(tutor) == {"byte-stream": "✓", "full-pipe": "✓✓✓" + mark.strip("-")}
    tutor.quit()

# With no room the mistake is explained, and the pages come into it once the pipe isn't full.
tutor = new_student("sandbox")
no_room = ". There's no room, and a reading end is still open in ann and bob and eve."
pages = "Linux stores a pipe in pages, and frees one only when all of it has been read."
rule = "A write blocks until all of its bytes fit, and only a read makes room."
assert reason("ann", play(tutor, "ann fill 4 70000 [ok ✗]")) == f"{no_room} {rule}"
assert reason("ann", play(tutor, "bob read 3 10 [10, ok ✗]")) == f"{no_room} {pages} {rule}"
tutor.quit()

# A count can be typed as the tutor prints it.
tutor = new_student("sandbox")
play(tutor, "ann fill 4 65,536 [ok]")
play(tutor, "bob read 3 65,536 [65,536]")
output = play(tutor, "ann write 4 65,536 [ok]")
assert "│ 65,536 " in output and "= 6 queued" in output, output
tutor.quit()


def verdict_by_picture(name, line, output):
    """What `ok` deserves for this process's write, going only by the order and what's printed."""
    blocked = blocked_writes(output)
    if name not in blocked:
        return "✓" if f"{name}'s write finished" in output else "✗"
    pipe, _, to_go = blocked[name]
    process, call, *_ = line.split()
    return "-" if to_go <= room(pipe, output) and (call == "read" or process == name) else "✗"


def random_order(rng):
    size = rng.choice([1, 2049, 3000, 4096, 4464, 30000, 62000, 65536, 70000, rng.randint(1, 5000)])
    reading = rng.choice([3, 5])
    calls = [f"read {reading} {rng.choice([size, size % 4096 + 1])}", f"fill {reading + 1} {size}",
             f"close {rng.randint(3, 6)}", "interrupt", "exit"]
    return rng.choice(["ann ", "bob ", "eve "]) + rng.choices(calls, [40, 50, 4, 15, 1])[0]


# A student who expects every write to finish is judged by the picture, whatever the orders.
seen = set()
for seed in range(30):
    rng, tutor, marks = random.Random(seed), new_student("sandbox", "--pipes", "2"), ""
    for _ in range(80):
        line, writers = random_order(rng), []
        output = tutor.type(line)
        while output.endswith("predict> "):
            asked = re.search(r"What will (\w+)'s write|(\w+) is blocked writing", output)
            writers.append(asked and (asked[1] or asked[2]))
            output = tutor.type("ok" if asked else "no" if "yes or no" in output else "blocks")
        assert len(verdicts(output)) == len(writers), (line, output)
        for name, verdict in zip(writers, verdicts(output)):
            if name:
                assert verdict == verdict_by_picture(name, line, output), (line, name, output)
                seen.add((line.split()[1], verdict))
                is_ordinary = verdict == "✓" and line.startswith(name)
                if not is_ordinary and f"{name}'s write met" not in output:
                    marks += verdict.strip("-")
    assert saved_marks(tutor).get("full-pipe", "") == marks[-8:], (seed, marks)
    tutor.quit()

assert seen >= {(call, verdict) for call in ("read", "fill") for verdict in "✓✗-"}, seen
