"""Plays the student's side of the built program, for the scripts in this folder."""
import array
import fcntl
import os
import re
import select
import shutil
import signal
import subprocess
import termios
import time
from pathlib import Path

PROGRESS_FILE = Path("state/pipes-in-slow-motion/progress.json")


def environment():
    return {**os.environ, "XDG_STATE_HOME": os.path.abspath("state")}


def run(*arguments, typed=None, env=None):
    """Runs the program to its end, with no input unless some is given."""
    return subprocess.run(
        [os.environ["PROGRAM"], *arguments], input=typed, capture_output=True, text=True,
        stdin=None if typed else subprocess.DEVNULL, env=env or environment())


class Tutor:
    def __init__(self, *arguments):
        self.process = subprocess.Popen(
            [os.environ["PROGRAM"], *arguments],
            stdin=subprocess.PIPE, stdout=subprocess.PIPE, stderr=subprocess.STDOUT, bufsize=0,
            env=environment())
        self.pids = {}
        self.opening = self.read()

    def read(self, until=r"(\A|\n)(order|predict|next)> \Z"):
        """Returns the output up to the next prompt."""
        output = b""
        while not re.search(until.encode(), output):
            assert select.select([self.process.stdout], [], [], 60)[0], f"stuck after {output}"
            chunk = self.process.stdout.read(65536)
            assert chunk, f"the tutor ended after {output.decode()}"
            output += chunk
        text = output.decode()
        self.pids.update((name, int(pid)) for name, pid in re.findall(r"(\w+) +pid (\d+)", text))
        return text

    def send(self, line):
        self.process.stdin.write(line.encode() + b"\n")

    def type(self, line):
        self.send(line)
        return self.read()

    def order(self, line):
        """Gives an order, with arbitrary predictions."""
        output = reply = self.type(line)
        while reply.endswith("predict> "):
            reply = self.type(
                "no" if "yes or no" in reply else "1" if "how many" in reply else "blocks")
            output += reply
        return output

    def quit(self):
        self.send("quit")
        assert self.process.wait(60) == 0


def new_student(*arguments):
    shutil.rmtree("state", ignore_errors=True)
    return Tutor(*arguments or ("sandbox", "--alone"))


def verdicts(output):
    """Has a ✓ or a ✗ for each prediction, or a - if it wasn't marked."""
    found = re.findall(r"(?m)^(?:(✓) Right|(✗) Wrong|Your prediction about \w+ wasn't)", output)
    return "".join(right or wrong or "-" for right, wrong in found)


def reason(name, output):
    """Returns what was said of the prediction about this process, on one line."""
    return " ".join(re.search(rf"about {name}\b(.*(\n  .*)*)", output)[1].split())


def play(tutor, turns):
    """Plays turns such as "ann fill 4 70000 [blocks]; bob read 3 10 [10, ok ✗]".

    Each is an order, and then its predictions in brackets. A prediction has to get a ✓, unless
    another verdict follows it. Returns the last turn's output.
    """
    for turn in turns.split("; "):
        line, _, bracket = turn.partition(" [")
        output, expected = tutor.type(line), ""
        for entry in bracket.removesuffix("]").split(", ") if bracket else []:
            prediction, _, verdict = entry.partition(" ")
            assert output.endswith("predict> "), (turn, output)
            output = tutor.type(prediction)
            expected += verdict or "✓"
        assert " pid " in output and verdicts(output) == expected, (turn, output)
    return output


def follow_hints(tutor, most_orders=20):
    """Solves the puzzle. The student mustn't have had a hint in this attempt yet."""
    tutor.type("hint")
    for _ in range(most_orders):
        output = tutor.order(re.search("Try: (.*)", tutor.type("hint"))[1])
        if output.endswith("next> "):
            break
    assert "Solved!" in output, output


def marks_in(report):
    """Returns {topic: its recent marks} for each topic of the progress table that has any."""
    return dict(re.findall(r"(?m)^(\S+) .* ([✓✗]+) ", report))


def saved_marks(tutor):
    return marks_in(tutor.type("progress"))


def blocked_writes(picture):
    """Returns {process: (pipe, bytes in, bytes to go)}."""
    rows = re.findall(r"(\w+) +pid \d+ +blocked writing to pipe (.) (\d+) of (\d+) ",
                      picture.replace(",", ""))
    return {name: (pipe, int(sent), int(size) - int(sent)) for name, pipe, sent, size in rows}


def room(pipe, picture):
    capacity, queued = re.search(rf"pipe {pipe} which holds up to (\d+).*\n.*\n.* = (\d+) queued",
                                 picture.replace(",", "")).groups()
    return int(capacity) - int(queued)


def without_pids(output):
    return re.sub(r"pid \d+ +", "pid ", output)


def real_ends(pid):
    """Returns the pipes that a process has open, as (inode, whether it's the writing end)."""
    found = set()
    for path in Path(f"/proc/{pid}/fd").glob("*"):
        if os.readlink(path).startswith("pipe:"):
            found.add((os.readlink(path), bool(os.lstat(path).st_mode & 0o200)))
    return found


def children(pid):
    return {int(child) for path in Path(f"/proc/{pid}/task").glob("*/children")
            for child in path.read_text().split()}


def lesson_ends(tutor, name):
    """Leaves out the pipes by which the tutor talks to its children."""
    own = {inode for inode, _ in real_ends(tutor.process.pid)}
    return {end for end in real_ends(tutor.pids[name]) if end[0] not in own}


def queued_bytes(pid, descriptor):
    end = os.open(f"/proc/{pid}/fd/{descriptor}", os.O_RDONLY | os.O_NONBLOCK)
    count = array.array("i", [0])
    fcntl.ioctl(end, termios.FIONREAD, count)
    os.close(end)
    return count[0]


def stop(pid):
    os.kill(pid, signal.SIGSTOP)
    while "State:\tT" not in Path(f"/proc/{pid}/status").read_text():
        time.sleep(0.01)


def is_running(pid):
    try:
        with open(f"/proc/{pid}/status") as status:
            text = status.read()
        return not ("State:\tZ" in text and "Threads:\t1\n" in text)
    except (FileNotFoundError, ProcessLookupError):
        return False


def wait_until_gone(pids):
    deadline = time.monotonic() + 30
    while any(map(is_running, pids)):
        assert time.monotonic() < deadline, "a child is still running"
        time.sleep(0.01)
