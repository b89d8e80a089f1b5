#!/usr/bin/env python3
"""Plays worked lessons about pipe, fork and dup2 on real processes, predicting rightly each time."""
import os
import re
import signal
import time
from pathlib import Path

from driver import follow_hints, new_student, play, saved_marks, stop, wait_until_gone


def board_and_progress(tutor):
    return tutor.type("show"), tutor.type("progress")


def refused(tutor, line, reason):
    before, output = board_and_progress(tutor), tutor.type(line)
    assert reason in output and output.count("\n") == 2, output
    assert board_and_progress(tutor) == before, output


# The usual code, in which sh forgets a close.
tutor = new_student()
assert "3 for reading and 4 for writing" in play(tutor, "sh pipe")
output = play(tutor, "sh fork cat [2]; sh fork wc [3]; cat dup2 4 1 [4]; wc dup2 3 0 [4]")
assert "writing ends: sh:4  cat:1  cat:4  wc:4 ─" in output, output
assert "reading ends: sh:3  cat:3  wc:0  wc:3\n" in output, output
play(tutor, "cat close 3 [no]; cat close 4 [no]; wc close 3 [no]; wc close 4 [no]; "
     "sh close 3 [no]; cat write 1 hello [ok]; cat exit [no]; wc read 0 10 [5]; "
     "wc read 0 10 [blocks]; sh close 4 [eof]")
assert saved_marks(tutor)["wiring"] == "✓✓✓✓"
assert all(f"NAME {call}" in tutor.type("help") for call in ("pipe", "fork", "dup2"))
tutor.quit()

# The pipe comes too late.
tutor = new_student()
assert "pipe a, and got 3 for reading and 4 for writing" in play(tutor, "sh fork kid; sh pipe")
assert "pipe b, and got 3 for reading and 4 for writing" in play(tutor, "kid pipe")
output = play(tutor, "sh write 4 hi [ok]; kid read 3 5 [blocks]")
assert re.findall(r"│ (.*?) +│", output) == ["hi", "(empty)"], output
refused(tutor, "kid fork x", "kid is blocked")
tutor.quit()

# A dup2 closes the last writing end.
tutor = new_student()
play(tutor, "sh pipe; sh pipe; sh fork wc [2, 2]; wc close 4 [no]; wc read 3 1 [blocks]")
before = tutor.type("show")
play(tutor, "sh dup2 4 4 [1]")
assert tutor.type("show") == before
output = play(tutor, "sh dup2 6 4 [3, eof]; sh write 4 x [ok]")
assert re.findall(r"│ (.*?) +│", output) == ["(end of input)", "x"], output
tutor.quit()

# Free numbers are used again.
tutor = new_student()
output = play(tutor, "sh pipe; sh dup2 4 1 [2]; sh close 1 [no]; sh close 3 [yes]; sh pipe")
assert "pipe b, and got 1 for reading and 3 for writing" in output, output
play(tutor, "sh write 4 x [epipe]")
refused(tutor, "sh write 1 x", "1 is the reading end of pipe b")
tutor.quit()

# A slow parent, which then exits.
tutor = new_student()
play(tutor, "sh pipe; sh dup2 4 9 [2]")
tutor.type("sh fork kid")
stop(tutor.pids["sh"])
tutor.send("4")
time.sleep(3)
os.kill(tutor.pids["sh"], signal.SIGCONT)
output = tutor.read()
assert "Still waiting for sh" in output and "✓ Right" in output, output
play(tutor, "sh exit [no, no]; kid write 9 hi [ok]; kid read 3 9 [2]")
tutor.type("restart")
assert not Path(f"/proc/{tutor.pids['kid']}").exists()
tutor.quit()

# A parent that's killed as it forks, or a forked child that's killed, costs no mark.
for victim in "sh", "kid":
    tutor = new_student()
    play(tutor, "sh pipe; sh fork kid [2]")
    tutor.type("sh fork job")
    stop(tutor.pids["sh"])
    tutor.send("9")
    tutor.read(until="Still waiting for sh.*\n")
    os.kill(tutor.pids[victim], signal.SIGKILL)
    if victim != "sh":
        wait_until_gone([tutor.pids[victim]])
        os.kill(tutor.pids["sh"], signal.SIGCONT)
    assert f"{victim} ended without being told to. Your prediction wasn't marked." in tutor.read()
    assert "sh is alone" in tutor.type("") and "✗" not in tutor.type("progress")
    tutor.quit()

# Refusals, and the limits.
tutor = new_student()
play(tutor, "sh pipe")
for line, reason in [
    ("sh dup2 1 4", "terminal"), ("sh close 0", "terminal"), ("sh dup2 7 1", "isn't open"),
    ("sh dup2 4 64", "0 to 63"), ("sh fork sh", "taken"), ("sh fork Cat", "lowercase"),
    ("sh fork abcdefgh", "one to seven"),
]:
    refused(tutor, line, reason)
for count, name in enumerate("abcdefg", 2):
    play(tutor, f"sh fork {name} [{count}]")
refused(tutor, "sh fork h", "only 8 processes")
play(tutor, "g exit [no, no]")
refused(tutor, "sh fork h", "only 8 processes")
output = play(tutor, "; ".join(["sh pipe"] * 25))
assert "pipe z, and got 53 for reading and 54 for writing" in output, output
refused(tutor, "sh pipe", "only 26 pipes")
tutor.quit()

# A wiring puzzle is lost just when its writer and reader can never share a pipe.
tutor = new_student("--topic", "wiring", "--seed", "1")
while "yet to wire" not in tutor.opening:
    tutor.type("skip")
    tutor.opening = tutor.type("")
writer, reader = re.search(r"The pipeline is (\w+) \| (\w+)", tutor.opening).groups()
for start, losing in [(f"sh fork {writer}", f"sh fork {reader}"),
                      (f"sh pipe; sh fork {writer} [2]; sh close 3 [no]", f"sh fork {reader} [3]")]:
    assert play(tutor, start).endswith("order> ")
    assert "can't be finished" in play(tutor, losing) and "afresh" in tutor.type("")
play(tutor, f"sh fork {writer}; sh pipe; sh exit [yes, yes]")
follow_hints(tutor)
tutor.quit()

# The reason for a loss is what the losing order took away, and never an earlier exit.
needed_end = "cksum still needed a reading end of pipe a, to read end of input.\n"
for seed, turns, reason in [
    ("1", "cksum interrupt; cksum close 0 [yes]", needed_end),
    ("1", "cksum interrupt; printf exit; cksum close 0 [yes]", needed_end),
    ("1", "cksum interrupt; printf exit; cksum exit [yes]",
     f"{needed_end}That end is closed because cksum has exited.\n"),
    ("3", "sh pipe; sh fork printf [2]; sh fork wc [3]; printf dup2 4 1 [4]; "
     "printf write 1 hi [ok]; printf close 4 [no]; printf dup2 3 1 [4, no]",
     "printf still needed a writing end of pipe a, to write 3 bytes through its 1.\n"
     "That end is closed because the dup2 replaced printf's 1.\n"),
    ("3", "sh fork printf; printf exit",
     "No pipe can take the bytes from printf's 1 to wc's 0,\nand printf has exited.\n"),
]:
    tutor = new_student("--topic", "wiring", "--seed", seed)
    output = play(tutor, turns)
    assert f"This can't be finished now.\n{reason}Press Enter" in output, output
    tutor.quit()

# A fork is a detour in an older puzzle.
tutor = new_student("--topic", "broken-pipe", "--seed", "1")
output = play(tutor, "head read 3 20 [20, blocks]; head fork kid [1]; head exit [blocks]")
assert output.endswith("order> "), output
assert "Solved!" in play(tutor, "kid exit [epipe]")
tutor.quit()
