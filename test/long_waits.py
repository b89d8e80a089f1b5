#!/usr/bin/env python3
"""Stops a child for each kind of call. The turn gains one notice, and is otherwise the same."""
import os
import re
import signal
from concurrent.futures import ThreadPoolExecutor

from driver import Tutor, stop, without_pids

# The last order of each needs an answer from ann.
lessons = ["ann close 4", "ann exit"] + [
    lesson.format(size)
    for size in (5, 200_000)
    for lesson in ("ann fill 4 {}", "bob fill 4 {0}; ann read 3 {0}",
                   "ann read 3 {0}; bob fill 4 {0}",
                   "bob fill 4 65536; ann fill 4 {}; bob read 3 8192",
                   "bob fill 4 70000; ann fill 4 {}; bob interrupt")]


def last_turn(lesson, is_stopped):
    *earlier, line = lesson.split("; ")
    tutor, output = Tutor("sandbox"), ""
    for order in earlier:
        tutor.order(order)
    if is_stopped:
        stop(tutor.pids["ann"])
    tutor.send(line)
    while not output.endswith("order> "):
        reply = tutor.read(until=r"((order|predict)> |Still waiting.*\n)\Z")
        output += reply
        if reply.endswith("predict> "):
            tutor.send("no" if "yes or no" in reply else "blocks")
        elif "Still waiting" in reply:
            os.kill(tutor.pids["ann"], signal.SIGCONT)
    tutor.quit()
    return re.subn("Still waiting for ann.*\n", "", without_pids(output))


def check(lesson):
    (quick, _), (slow, notices) = last_turn(lesson, False), last_turn(lesson, True)
    assert slow == quick and notices == 1, (lesson, notices, slow)


with ThreadPoolExecutor(len(lessons)) as pool:
    list(pool.map(check, lessons))
