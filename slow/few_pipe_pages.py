#!/usr/bin/env python3
"""Runs the tutor on an account that has used up its pipe pages, or nearly.

For a few seconds, every new pipe of this account is small, so it can't run beside the scripts in
test/. Run it from an empty folder, with the built program's path in PROGRAM.
"""
import fcntl
import os
import re
import sys
from pathlib import Path

sys.path.insert(0, str(Path(__file__).resolve().parent.parent / "test"))
from driver import Tutor, lesson_ends, new_student, play

DIFFERENT = "Linux gave a pipe a different size. This account may have too many pipes open."

# Linux exempts root from the limit, by two capabilities. Start again without them.
if os.geteuid() == 0 and sys.argv[1:] != ["limited"]:
    os.execvp("setpriv", ["setpriv", "--bounding-set=-sys_admin,-sys_resource",
                          sys.executable, __file__, "limited"])


def new_pipe():
    reading, writing = os.pipe()
    os.close(writing)
    return reading


def capacity(end):
    return fcntl.fcntl(end, fcntl.F_GETPIPE_SZ)


def use_up_pages():
    """Returns pipes that hold all of the account's pages. The last few dozen are ordinary ones."""
    held = []
    try:
        for _ in range(900):
            held.append(new_pipe())
            fcntl.fcntl(held[-1], fcntl.F_SETPIPE_SZ, 1 << 20)
    except PermissionError:
        release(held, 5)
    for _ in range(100):
        end = new_pipe()
        if capacity(end) == 8192:
            os.close(end)
            return held
        held.append(end)
    sys.exit("this account has no limit on its pipe pages")


def release(held, count):
    for _ in range(count):
        os.close(held.pop())


def real_capacities(tutor):
    """Returns the capacity of each pipe in the lesson."""
    found = {}
    for name, pid in tutor.pids.items():
        inodes = {inode for inode, _ in lesson_ends(tutor, name)}
        for path in Path(f"/proc/{pid}/fd").glob("*"):
            if os.readlink(path) in inodes:
                end = os.open(path, os.O_RDONLY | os.O_NONBLOCK)
                found[os.fstat(end).st_ino] = capacity(end)
                os.close(end)
    return list(found.values())


def drawn_capacities(output):
    return [int(count) for count in re.findall(r"holds up to (\d+)", output.replace(",", ""))]


class Starting(Tutor):
    """A tutor that may end before its first prompt."""

    def read(self):
        try:
            return super().read()
        except AssertionError as ended:
            return str(ended)


def start(*arguments):
    """Returns the capacities in the first picture, having checked them, or [] if it has none."""
    tutor = Starting(*arguments)
    drawn = drawn_capacities(tutor.opening)
    assert "outside the tutor" not in tutor.opening, tutor.opening
    if drawn:
        assert drawn == real_capacities(tutor), (arguments, drawn, real_capacities(tutor))
        tutor.quit()
    else:
        assert tutor.process.wait(60) == 1 and DIFFERENT in tutor.opening, tutor.opening
    tutor.process.stdin.close()
    tutor.process.stdout.close()
    return drawn


# With no pages to spare, every pipe is small. As they come back, each start is true or refused.
held, seen = use_up_pages(), []
assert start("sandbox", "--pipes", "2") == [8192, 8192]
assert set(start("--topic", "full-pipe", "--seed", "1")) == {8192}
for _ in range(20):
    release(held, 1)
    seen.append(start("sandbox", "--pipes", "2"))
    start("--topic", "full-pipe", "--seed", "1")
    start("--topic", "wiring", "--seed", "1")
assert [] in seen and seen[-1] == [65536, 65536], seen
release(held, len(held))

# The pages run out during a lesson. It starts again with small pipes, and no mark is lost.
for line in "sh pipe", "undo":
    tutor = new_student("sandbox", "--alone")
    play(tutor, "sh pipe; sh read 3 1 [blocks]; sh interrupt")
    held, marks = use_up_pages(), tutor.type("progress")
    held += [new_pipe() for _ in range(80)]  # These are more than the lesson's end gives back.
    output = tutor.type(line)
    assert DIFFERENT in output and output.endswith("next> "), output
    assert not drawn_capacities(output), output
    assert "sh is alone" in tutor.type("") and tutor.type("progress") == marks
    assert drawn_capacities(play(tutor, "sh pipe")) == real_capacities(tutor) == [8192]
    play(tutor, "sh fill 4 8192 [ok]; sh read 3 9000 [8192]; sh fill 4 8193 [blocks]")
    tutor.quit()
    release(held, len(held))
