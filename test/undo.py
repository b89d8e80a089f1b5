#!/usr/bin/env python3
"""Takes orders back on real processes: in worked lessons, and then at random."""
import os
import random
import resource
import signal
from pathlib import Path

from driver import (PROGRESS_FILE, Tutor, children, follow_hints, lesson_ends, marks_in,
                    new_student, play, queued_bytes, saved_marks, stop, wait_until_gone,
                    without_pids)


def show_without_pids(tutor):
    return without_pids(tutor.type("show").partition("\n")[2])


def saved_bytes():
    return PROGRESS_FILE.exists() and PROGRESS_FILE.read_bytes()


def undo(tutor, line):
    """Checks that the old processes are gone and the marks aren't touched. Returns the picture."""
    marks, old_pids, tutor.pids = saved_bytes(), tutor.pids, {}
    said, _, shown = tutor.type("undo").partition(f"Took back: {line}\n")
    assert said == "undo\n" and shown.endswith("order> "), (line, said, shown)
    assert not any(Path(f"/proc/{pid}").exists() for pid in old_pids.values())
    assert saved_bytes() == marks
    return without_pids(shown)


def nothing_to_undo(tutor, prompt="order> "):
    before = saved_bytes(), children(tutor.process.pid)
    assert tutor.type("undo") == f"undo\nNothing to undo.\n{prompt}"
    assert (saved_bytes(), children(tutor.process.pid)) == before


# There's nothing to undo at the first picture.
tutor = new_student("sandbox")
first = show_without_pids(tutor)
nothing_to_undo(tutor)
play(tutor, "ann read 3 5 [blocks]")
assert undo(tutor, "ann read 3 5") == first and "ann     pid ready" in first
nothing_to_undo(tutor)
assert "undo" in tutor.type("help")
tutor.quit()

# An interrupted call gets its place in the line back.
tutor = new_student("sandbox")
play(tutor, "ann read 3 5 [blocks]; bob read 3 2 [blocks, blocks]; ann interrupt")
assert "ann     pid blocked reading" in undo(tutor, "ann interrupt")
play(tutor, "eve write 4 hello [ok, 5, blocks]")
tutor.quit()

# Only an order that was carried out counts.
tutor = new_student("sandbox")
play(tutor, "ann read 3 5 [blocks]")
assert "ann is blocked" in tutor.type("ann close 4")
tutor.type("bob close 4")
assert tutor.type("undo").endswith("or type back.\npredict> ")
for line in "back", "hint", "show":
    tutor.type(line)
undo(tutor, "ann read 3 5")
tutor.quit()

# A mistake stays, and the order is marked again.
tutor = new_student("sandbox")
tutor.type("ann read 3 5")
assert "✗" in tutor.type("eof")
undo(tutor, "ann read 3 5")
assert saved_marks(tutor) == {"own-writer": "✗"}
play(tutor, "ann read 3 5 [blocks]")
assert saved_marks(tutor) == {"own-writer": "✗✓"}
tutor.quit()

# A lost puzzle goes on, but a solved one doesn't.
tutor = new_student("--topic", "wiring", "--seed", "3")
play(tutor, "sh fork printf")
before = show_without_pids(tutor)
assert play(tutor, "sh fork wc").endswith("or type undo or quit.\nnext> ")
assert not children(tutor.process.pid)
assert undo(tutor, "sh fork wc") == before and list(tutor.pids) == ["sh", "printf"]
assert saved_marks(tutor) == {"wiring": "✗"}
follow_hints(tutor)
nothing_to_undo(tutor, "next> ")
assert "Puzzle 2" in tutor.type("")
tutor.quit()

# A slip at the pause after a loss leaves the attempt there to be undone.
tutor = new_student("--topic", "wiring", "--seed", "3")
help_text = tutor.type("help").removesuffix("order> ")
play(tutor, "sh fork printf; sh fork wc")
for line in "udno", "Undo", "hint":
    assert tutor.type(line) == f"{line}\nPress Enter for another try, or type undo or quit.\nnext> "
assert tutor.type("help") == f"{help_text}next> "
output = tutor.type("progress")
assert marks_in(output) == {"wiring": "✗"}, output
assert output.endswith("%\nnext> ") and not children(tutor.process.pid), output
undo(tutor, "sh fork wc")
tutor.quit()

# Neither the opening nor an earlier attempt's order is the student's to undo.
tutor = new_student("--topic", "wiring", "--seed", "1")
assert "These calls built it" in tutor.opening
nothing_to_undo(tutor)
play(tutor, "sh fork kid [2]")
tutor.type("restart")
nothing_to_undo(tutor)
tutor.quit()

# A process may be named undo.
tutor = new_student("sandbox", "--alone")
assert "undo made pipe a" in play(tutor, "sh fork undo; undo pipe")
tutor.quit()

# An undo needs nothing of the old processes, which may be stopped or dead.
tutor = new_student("sandbox")
play(tutor, "ann write 4 hi [ok]; bob read 3 9 [2]")
stop(tutor.pids["ann"])
os.kill(tutor.pids["eve"], signal.SIGKILL)
wait_until_gone([tutor.pids["eve"]])
undo(tutor, "bob read 3 9")
play(tutor, "eve read 3 9 [2]")
tutor.quit()

# If its new processes can't start, at either prompt, the puzzle starts again.
for turn in "head read 3 1 [1, blocks]", "head exit [epipe]":
    tutor = new_student("--topic", "broken-pipe", "--seed", "1")
    play(tutor, turn)
    marks, limits = saved_bytes(), resource.prlimit(tutor.process.pid, resource.RLIMIT_NOFILE)
    resource.prlimit(tutor.process.pid, resource.RLIMIT_NOFILE, (3, limits[1]))
    output = tutor.type("undo")
    assert "couldn't be started" in output and "Took back" not in output, output
    resource.prlimit(tutor.process.pid, resource.RLIMIT_NOFILE, limits)
    nothing_to_undo(tutor, "next> ")
    assert "afresh" in tutor.type("") and saved_bytes() == marks
    tutor.quit()

# So does the sandbox if a write that an outsider's bytes had blocked would now go in.
tutor = new_student("sandbox")
play(tutor, "ann write 4 a [ok]")
outsider = os.open(f"/proc/{tutor.pids['eve']}/fd/4", os.O_WRONLY | os.O_NONBLOCK)
os.write(outsider, bytes(1 << 20))
os.close(outsider)
assert "ann is blocked" in tutor.order("ann fill 4 5000")
play(tutor, "ann interrupt")
output = tutor.type("undo")
assert "didn't behave as the old ones had" in output and " pid " not in output, output
assert "(empty)" in tutor.type("")
tutor.quit()


def real_state(tutor):
    """Returns each live process's real ends, and how many bytes Linux says are behind each."""
    live, state = children(tutor.process.pid), {}
    for name, pid in tutor.pids.items():
        if pid in live:
            numbers = {os.readlink(path): path.name for path in Path(f"/proc/{pid}/fd").glob("*")}
            state[name] = sorted((is_writing, queued_bytes(pid, numbers[inode]))
                                 for inode, is_writing in lesson_ends(tutor, name))
    assert len(state) == len(live)
    return state


def random_order(rng, tutor):
    name, number = rng.choice(list(tutor.pids)), rng.randint(3, 6)
    size = rng.choice([1, 9, 4095, 4097, 30000, 61441, 70000])
    calls = [f"read {number} {size}", f"fill {number} {size}", f"close {number}", "interrupt",
             f"dup2 {number} {rng.randint(3, 6)}", "pipe", f"fork {rng.choice('abc')}", "exit"]
    return f"{name} {rng.choices(calls, [30, 40, 8, 15, 5, 3, 3, 1])[0]}"


def take_detour(rng, tutor):
    """Gives a few orders, and then takes each back. Returns those that were carried out."""
    taken = []
    for _ in range(6):
        line, before = random_order(rng, tutor), show_without_pids(tutor)
        if " pid " in tutor.order(line):
            taken.append((line, before))
    for line, before in reversed(taken):
        assert undo(tutor, line) == before, line
    return [line for line, _ in taken]


# A student who takes detours back sees all that one who never took them does. The sizes leave
# pages part empty, so this also compares the room that the picture doesn't show.
undone = []
for seed in range(10):
    rng = random.Random(seed)
    wanderer, direct = Tutor("sandbox", "--pipes", "2"), Tutor("sandbox", "--pipes", "2")
    for _ in range(60):
        if rng.random() < 0.15:
            undone += take_detour(rng, wanderer)
            assert real_state(wanderer) == real_state(direct)
        line = random_order(rng, direct)
        assert without_pids(wanderer.order(line)) == without_pids(direct.order(line)), line
    wanderer.quit()
    direct.quit()
assert {line.split()[1] for line in undone} == {
    "read", "fill", "close", "interrupt", "dup2", "pipe", "fork", "exit"}, undone

# The largest lesson has 26 pipes and eight processes, and is undone as far as its first picture.
tutor = new_student("sandbox", "--alone")
lines = (["sh pipe"] * 26 + [f"sh dup2 54 {number}" for number in [0, 1, 2, *range(55, 64)]]
         + [f"sh fork {name}" for name in "abcdefg"]
         + [f"a fill 63 {2**63 - 1}", f"sh read 53 {2**63 - 1}"])
pictures = []
for line in lines:
    pictures.append(show_without_pids(tutor))
    assert " pid " in tutor.order(line), line
for line in reversed(lines):
    assert undo(tutor, line) == pictures.pop(), line
nothing_to_undo(tutor)
tutor.quit()
