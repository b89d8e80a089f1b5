#!/usr/bin/env python3
"""Checks which predictions get a ✓, a ✗ or no mark on real pipes, and what's saved for them."""
import re
import shutil
from pathlib import Path

from driver import Tutor


def new_student(*arguments):
    if Path("state").exists():
        shutil.rmtree("state")
    return Tutor(*arguments)


def verdicts(output):
    """Has a - for each prediction that wasn't marked."""
    found = re.findall(r"(?m)^(?:([✓✗])|Your prediction about \w+ wasn't marked)", output)
    return "".join(mark or "-" for mark in found)


def saved(tutor):
    return dict(re.findall(r"(?m)^([a-z-]+) .* ([✓✗]+) ", tutor.type("progress")))


def turn(tutor, line, predictions, expected):
    output = tutor.type(line)
    for prediction in predictions.split():
        assert output.endswith("predict> "), (line, output)
        output = tutor.type(prediction)
    assert not output.endswith("predict> ") and verdicts(output) == expected, (line, output)
    return output


# The last 1,018 bytes of a puzzle's write would fit in the picture.
tutor = new_student("--topic", "full-pipe", "--seed", "1")
tutor.type("python interrupt")
output = turn(tutor, "python read 5 46074", "46074 ok", "✓-")
assert "= 64,518 queued" in output and "no room" not in output, output
assert ("The bytes would fit, but Linux gives out room in whole pages, and can leave them part "
        "empty.") in " ".join(output.split()), output
assert saved(tutor) == {"byte-stream": "✓"}
tutor.quit()

# The write still blocks, and finishes once a whole page is free.
tutor = new_student("sandbox")
turn(tutor, "ann fill 4 70000", "blocks", "✓")
output = turn(tutor, "bob read 3 4464", "4464 ok", "✓-")
assert "ann is blocked writing to pipe a, 69,632 of 70,000 bytes in" in output, output
assert "= 65,168 queued" in output, output
assert saved(tutor) == {"full-pipe": "✓", "byte-stream": "✓"}
turn(tutor, "bob read 3 3728", "3728 ok", "✓✓")
tutor.quit()

# With one byte too little room, or any other prediction, it's marked and saved.
for count, prediction, mark, topics in [
    (4463, "ok", "✗", {"full-pipe": "✓✗"}),
    (4464, "blocks", "✓", {"full-pipe": "✓✓"}),
    (4464, "epipe", "✗", {"full-pipe": "✓", "spare-reader": "✗"}),
]:
    tutor = new_student("sandbox")
    turn(tutor, "ann fill 4 70000", "blocks", "✓")
    turn(tutor, f"bob read 3 {count}", f"{count} {prediction}", f"✓{mark}")
    assert saved(tutor) == {"byte-stream": "✓", **topics}
    tutor.quit()

# Half of the pipe is free. But neither a close nor somebody else's write could have made room.
tutor = new_student("sandbox")
for _ in range(16):
    turn(tutor, "ann fill 4 2049", "ok", "✓")
assert "= 32,784 queued" in turn(tutor, "ann fill 4 2049", "ok", "-")
assert saved(tutor) == {}
turn(tutor, "eve close 3", "ok", "✗")
turn(tutor, "bob fill 4 2049", "ok ok", "-✗")
turn(tutor, "eve exit", "ok ok", "✗✗")
assert saved(tutor) == {"full-pipe": "✗✗✗✗"}
tutor.quit()

# A new write is judged to the byte, too.
for count, mark in (4000, "-"), (4001, "✗"):
    tutor = new_student("sandbox")
    turn(tutor, "ann fill 4 65536", "ok", "✓")
    turn(tutor, "bob read 3 4000", "4000", "✓")
    assert "ann is blocked" in turn(tutor, f"ann fill 4 {count}", "ok", mark)
    tutor.quit()

# Each blocked write is judged alone, even if there isn't room for both.
for count, mark in (3001, "✗"), (3000, "-"):
    tutor = new_student("sandbox")
    turn(tutor, "ann fill 4 65536", "ok", "✓")
    turn(tutor, "ann fill 4 3000", "blocks", "✓")
    turn(tutor, f"eve fill 4 {count}", "blocks blocks", "✓✓")
    output = turn(tutor, "bob read 3 3000", "3000 ok ok", f"✓-{mark}")
    assert "ann is blocked" in output and "eve is blocked" in output, output
    assert saved(tutor) == {"byte-stream": "✓", "full-pipe": "✓✓✓" + mark.strip("-")}
    tutor.quit()
