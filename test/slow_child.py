#!/usr/bin/env python3
"""Stops and kills real children in the middle of a turn."""
import os
import signal
import time

from driver import PROGRESS_FILE, Tutor, stop, wait_until_gone


def with_bob_blocked():
    tutor = Tutor("sandbox")
    for line in "bob close 4", "no", "bob read 3 9", "blocks":
        tutor.type(line)
    return tutor


def answer_while_stopped(tutor, name, answer):
    stop(tutor.pids[name])
    tutor.send(answer)
    waiting = tutor.read(until=f"Still waiting for {name}.*\n")
    assert "about" not in waiting, waiting
    os.kill(tutor.pids[name], signal.SIGCONT)
    output = tutor.read()
    assert "✓ Right about bob" in output and "✗" not in output, output


# A stopped reader isn't taken for a blocked one.
tutor = with_bob_blocked()
for line in "ann write 4 hello", "ok":
    tutor.type(line)
answer_while_stopped(tutor, "bob", "5")
tutor.quit()

# A writer that's slow to exit isn't taken for a spare writing end.
tutor = with_bob_blocked()
for line in "eve exit", "blocks", "ann exit":
    tutor.type(line)
answer_while_stopped(tutor, "ann", "eof")
tutor.quit()

# The student hears of the wait even if the order is too long to hand to a stopped child.
tutor = with_bob_blocked()
for line in "ann fill 4 9000000", "blocks":
    tutor.type(line)
answer_while_stopped(tutor, "ann", "9")
tutor.quit()

# A writer that's stopped for long after the notice isn't taken for a blocked one.
tutor = Tutor("sandbox")
for line in "ann fill 4 10", "ok", "ann write 4 hello":
    tutor.type(line)
stop(tutor.pids["ann"])
tutor.send("ok")
time.sleep(12)
os.kill(tutor.pids["ann"], signal.SIGCONT)
output = tutor.read()
assert "✓ Right about ann" in output and "= 15 queued" in output, output
tutor.quit()

# When a bystander is killed, bob really gets end of input, but "blocks" isn't marked wrong.
tutor = with_bob_blocked()
tutor.type("ann close 4")
os.kill(tutor.pids["eve"], signal.SIGKILL)
wait_until_gone([tutor.pids["eve"]])
output = tutor.type("blocks")
assert "eve ended without being told to. Your prediction wasn't marked." in output, output
assert "✗" not in output, output
assert "ann:4  bob:4  eve:4" in tutor.type("")
tutor.quit()

# Nor is it when an outsider slips bytes into the pipe.
tutor = with_bob_blocked()
tutor.type("ann close 4")
with open(f"/proc/{tutor.pids['eve']}/fd/4", "w") as end:
    end.write("boo")
output = tutor.type("blocks")
assert "Something outside the tutor" in output and "✗" not in output, output
tutor.quit()

# Nor when a write finds room that an outsider made, or lacks room that one took.
tutor = Tutor("sandbox")
for line in "ann fill 4 65536", "ok", "ann fill 4 65536":
    tutor.type(line)
with open(f"/proc/{tutor.pids['eve']}/fd/3", "rb") as end:
    end.read(65536)
output = tutor.type("blocks")
assert "Something outside the tutor" in output and "queued" not in output, output
for line in "", "ann fill 4 65536":
    tutor.type(line)
with open(f"/proc/{tutor.pids['eve']}/fd/4", "w") as end:
    end.write("boo")
output = tutor.type("ok")
assert "Something outside the tutor" in output and "queued" not in output, output
tutor.quit()

# A child that has been killed isn't drawn as if it still held its ends.
for name in "ann", "bob", "eve":
    for line in "show", "bob interrupt", "ann read 3 1", "ann fill 4 1", "ann close 3", "ann exit":
        tutor = with_bob_blocked()
        os.kill(tutor.pids[name], signal.SIGKILL)
        wait_until_gone([tutor.pids[name]])
        output = tutor.order(line)
        assert f"{name} ended without being told to." in output, (name, output)
        assert f"{name}:4" not in output and "ann:4  bob:4  eve:4" in tutor.type(""), output
        tutor.quit()

marks = PROGRESS_FILE.read_text()
assert "true" in marks and "false" not in marks, marks
