#!/usr/bin/env python3
"""Checks what's said of a puzzle's goals: how far each has to go, its hints and why it's lost."""
import re

from driver import new_student, play


def goals(output):
    return re.findall(r"Goal (.*)", output)


# A goal to read bytes counts them down until it's met.
tutor = new_student("--topic", "broken-pipe", "--seed", "1")
first = "head reads 13 bytes from pipe a"
second = "[ ] seq learns from a write that pipe a is broken"
assert goals(tutor.opening) == [f"[ ] {first} (13 to go)", second]
assert goals(play(tutor, "head read 3 5 [5, blocks]")) == [f"[ ] {first} (8 to go)", second]
assert goals(play(tutor, "head read 3 7 [7, blocks]")) == [f"[ ] {first} (1 to go)", second]
assert goals(play(tutor, "head read 3 9 [9, blocks]")) == [f"[x] {first}", second]
assert goals(tutor.type("undo")) == [f"[ ] {first} (1 to go)", second]
tutor.quit()

# An attempt's first hint is the topic's rule. A restart begins again, but an undo doesn't.
tutor = new_student("--topic", "broken-pipe", "--seed", "1")
rule = ("hint\nOnce every reading end is closed, a write fails, even one that was blocked.\n"
        "Type hint again for an order to try.\norder> ")
order = "hint\nTry: head read 3 65536\norder> "
assert [tutor.type("hint"), tutor.type("hint")] == [rule, order]
tutor.type("restart")
assert tutor.type("hint") == rule
play(tutor, "head read 3 5 [5, blocks]")
tutor.type("undo")
assert tutor.type("hint") == order
tutor.quit()

# If one order loses two goals, the reason is the first one's.
tutor = new_student("--topic", "full-pipe", "--seed", "1")
output = play(tutor, "python interrupt; python exit [yes, epipe]")
assert "now.\npython still needed its reading end of pipe b.\nPress Enter" in output, output
tutor.quit()
