#!/usr/bin/env python3
"""Gives the same orders to the tutor and to processes that really block, and compares them."""
import mmap
import random
import re

from driver import Tutor
from reference import Reference


def narration(name, answer, data):
    count = "1 byte" if len(data) == 1 else f"{len(data):,} bytes"
    if answer == "eof":
        return f"{name}'s read returned 0: end of input."
    if answer == "ok":
        return f"{name}'s write finished, with {count} written."
    if answer == "epipe":
        return f"{name}'s write met a broken pipe (EPIPE)" + (f" after {count}." if data else ".")
    return f"{name}'s read returned {count}: {data[:32].decode()}" + "…" * (len(data) > 32)


def compare(tutor, reference, line):
    """Predicts what the blocking calls did. Returns the tutor's output, or "" if it refuses."""
    output = tutor.type(line)
    if not output.endswith("predict> ") and "writing ends:" not in output:
        return ""
    finished = reference.order(line)
    while output.endswith("predict> "):
        asked = re.search(r"What will (\w+)'s|(\w+) is blocked", output)
        name = asked and (asked[1] or asked[2])
        output = tutor.type(finished[name][0] if name in finished else "blocks" if name else "no")
    expected = sorted(narration(name, *outcome) for name, outcome in finished.items())
    assert sorted(re.findall(r"(?m)^\w+'s .*", output)) == expected, (line, expected, output)
    assert not re.search("Wrong about (ann|bob|eve)", output), (line, output)
    queued = reference.queued()
    assert queued is None or f"= {queued:,} queued" in output, (line, queued, output)
    return output


def forked_sandbox():
    """Is like the usual one, but ann made its pipe, forked bob, and bob forked eve."""
    tutor = Tutor("sandbox", "--alone")
    for line in "sh fork ann", "sh exit", "ann pipe", "ann fork bob", "bob fork eve":
        tutor.order(line)
    return tutor


def compare_lesson(lines):
    compare_lesson_in(forked_sandbox(), lines)
    return compare_lesson_in(Tutor("sandbox"), lines)


def compare_lesson_in(tutor, lines):
    with Reference() as reference:
        for line in lines.split("; "):
            output = compare(tutor, reference, line)
            assert output, line
    tutor.quit()
    return output


def random_order(rng):
    size = rng.choice([1, 5, 4095, 4096, 4097, 8192, 65535, 65536, 65537, 70000, 131073,
                       rng.randint(1, 5000), rng.randint(1, 200000)])
    calls = [f"read 3 {size}", f"fill 4 {size}", "write 4 hello", f"close {rng.randint(3, 4)}",
             "interrupt", "exit"]
    return rng.choice(["ann ", "bob ", "eve "]) + rng.choices(calls, [30, 20, 8, 5, 4, 1])[0]


def compare_random_lesson(seed):
    rng, transcript = random.Random(seed), ""
    tutor = Tutor("sandbox") if seed < 60 else forked_sandbox()
    with Reference() as reference:
        for _ in range(80):
            line = random_order(rng)
            output = compare(tutor, reference, line)
            transcript += output

            # Linux doesn't promise which of two blocked calls goes first, so give up the newer.
            if len(re.findall(r"pid \d+ +blocked", output)) > 1:
                assert compare(tutor, reference, f"{line.split()[0]} interrupt")
    tutor.quit()
    return transcript


# The odd 368 bytes of the long write share a page with "hello".
assert "write finished" in compare_lesson("ann write 4 hello; ann fill 4 70000; bob read 3 8192")

# A write that was already waiting doesn't share the page on which the one before it ended.
for first in 2, 3192, 4096, 4100:
    for second in 4096, 4097, 5000, 70000:
        for room in 8192, 12288:
            compare_lesson(f"ann fill 4 65536; ann fill 4 {first}; bob fill 4 {second}; "
                           f"eve read 3 {room}; eve read 3 99999; eve read 3 99999")

# Nobody reads between the two halves of a resumed write.
compare_lesson("bob read 3 99999; eve read 3 99999; ann fill 4 70000")

# One write or close wakes all who wait for it.
compare_lesson("eve read 3 3; bob read 3 3; ann write 4 hello")
compare_lesson("bob close 4; eve close 4; bob read 3 1; eve read 3 1; ann exit")
compare_lesson("ann close 3; bob close 3; ann fill 4 70000; bob write 4 hi; eve close 3")

# Blocking calls can differ from two rules of NOTES.md: that two blocked writes may share a page,
# and that the call that has been blocked longest goes first.
page = mmap.PAGESIZE
for lines, finishing in [
    (f"ann fill 4 {16 * page}; ann write 4 hi; bob write 4 ho; eve read 3 {page}", ["ann", "bob"]),
    (f"ann fill 4 {20 * page}; bob write 4 ho; eve read 3 {page}; eve read 3 {page}", []),
]:
    tutor = Tutor("sandbox")
    output = "".join(map(tutor.order, lines.split("; ")))
    assert re.findall(r"(\w+)'s write finished, with 2 bytes", output) == finishing, output
    tutor.quit()

transcript = "".join(map(compare_random_lesson, range(90)))
for seen in "returned 0", "(EPIPE).", "(EPIPE) after", "blocked reading", "blocked writing":
    assert seen in transcript, seen
