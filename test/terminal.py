#!/usr/bin/env python3
"""Types at the tutor on an 80 by 24 terminal, as a student does."""
import fcntl
import os
import re
import select
import signal
import struct
import subprocess
import tempfile
import termios

from driver import stop, wait_until_gone, without_pids

UP, LEFT, BACKSPACE = "\x1b[A", "\x1b[D", "\x7f"
CTRL_C, CTRL_D, CTRL_Z = "\x03", "\x04", "\x1a"
PROGRAM = os.environ["PROGRAM"]

# The line editor has bracketed paste on while it's open. It prints the finished line after that.
EDITOR_OPENS, EDITOR_CLOSES = r"\x1b\[\?2004h", r"\x1b\[\?2004l"


def environment(**settings):
    return {"TERM": "xterm", "LANG": "C.UTF-8", "PROGRAM": PROGRAM,
            "XDG_STATE_HOME": tempfile.mkdtemp(dir=os.getcwd()), **settings}


class Terminal:
    def __init__(self, *command, prompt=EDITOR_OPENS, **settings):
        self.keyboard, self.device = os.openpty()
        fcntl.ioctl(self.device, termios.TIOCSWINSZ, struct.pack("4H", 24, 80, 0, 0))
        self.modes = termios.tcgetattr(self.device)
        self.env, self.prompt, self.output, self.seen = environment(**settings), prompt, b"", 0
        self.process = subprocess.Popen(
            command, stdin=self.device, stdout=self.device, stderr=self.device, env=self.env,
            start_new_session=True, preexec_fn=take_terminal)
        self.read(prompt)

    def read(self, until):
        """Returns the output up to the next match, with its escape sequences."""
        while not (found := re.compile(until.encode()).search(self.output, self.seen)):
            assert select.select([self.keyboard], [], [], 60)[0], f"stuck after {self.text()}"
            self.output += os.read(self.keyboard, 65536)
        start, self.seen = self.seen, found.end()
        return self.output[start:self.seen].decode()

    def press(self, keys):
        os.write(self.keyboard, keys.encode())

    def type(self, *lines):
        for line in lines:
            self.press(line + "\r")
            output = self.read(self.prompt)
        return output

    def text(self):
        """Returns what has been left on the screen and in its scrollback."""
        kept = re.sub(rf"(?s){EDITOR_OPENS}.*?({EDITOR_CLOSES}|\Z)", "",
                      self.output[:self.seen].decode())
        rows = re.sub(r"\x1b\[[0-?]*[@-~]", "", kept).split("\n")
        return "\n".join(row.rstrip("\r").split("\r")[-1] for row in rows)

    def pids(self):
        return {name: int(pid) for name, pid in re.findall(r"(\w+) +pid (\d+)", self.text())}

    def has_saved(self):
        return os.path.exists(f"{self.env['XDG_STATE_HOME']}/pipes-in-slow-motion/progress.json")

    def leave(self, keys, code=0):
        self.press(keys)
        assert self.process.wait(60) == code, self.process.returncode
        assert termios.tcgetattr(self.device) == self.modes, "the terminal wasn't restored"
        wait_until_gone(self.pids().values())


def take_terminal():
    fcntl.ioctl(0, termios.TIOCSCTTY, 0)
    for kind in signal.SIGINT, signal.SIGHUP, signal.SIGTSTP:  # A test runner may ignore these.
        signal.signal(kind, signal.SIG_DFL)


def paste(text):
    return f"\x1b[200~{text}\x1b[201~"


def finished_rows(text):
    return [row.rstrip() for row in without_pids(text).split("\n")[:-1]]


# README.md's puzzle reads as it does through a pipe, which is how the other scripts see it.
puzzle = [PROGRAM, "--topic", "broken-pipe", "--seed", "1"]
solution = ["head read 3 20", "20", "blocks", "head exit", "epipe"]
piped = subprocess.run(puzzle, input="\n".join(solution) + "\n", capture_output=True, check=True,
                       encoding="utf-8", env=environment()).stdout
assert "Solved!" in piped and "✗" not in piped, piped
assert all(len(row) <= 80 for row in piped.splitlines()), piped
for settings in {}, {"NO_COLOR": "1"}, {"TERM": "dumb", "prompt": r"\n(order|predict|next)> "}:
    terminal = Terminal(*puzzle, **settings)
    output = terminal.type(*solution)
    assert finished_rows(terminal.text()) == finished_rows(piped), terminal.text()
    assert ("\x1b[32m✓ Right about seq" in output) == (not settings), output
    assert (b"\x1b" in terminal.output) == ("TERM" not in settings)
    assert terminal.has_saved()
    terminal.leave("quit\r")

# What's carried out and marked is the line as it was edited or recalled.
terminal = Terminal(PROGRAM, "sandbox")
assert "│ h▒▒llo " in terminal.type(f"ann write 4 hlloé{BACKSPACE}{LEFT * 3}é", "ok")
assert "12 written - 0 read" in terminal.type(UP * 2, UP * 2)
assert "\x1b[32m✓ Right about bob" in terminal.type("bob read 3 2", f"3{BACKSPACE}2")
assert "\x1b[31m✗ Wrong about bob" in terminal.type("bob read 3 2", f"2{BACKSPACE}3")

# Lines that are typed ahead reach the tutor, and no child takes them.
terminal.press("bob read 3 99\r8\rbob read 3 1\rblocks\r")
output = "".join(terminal.read(EDITOR_OPENS) for _ in range(4))
assert output.count("✓ Right about bob") == 2, output

# A paste is one entry, even if it's wider than the screen.
output = terminal.type(paste(f"ann write 4 {'x' * 100}"), "ok", "1")
assert "with 100 bytes written" in output and "✗" not in output, output
terminal.leave(CTRL_D)


def refused(terminal, keys):
    terminal.type(keys)
    assert finished_rows(terminal.text())[-1] == "Give one line at a time.", terminal.text()


# An entry of two lines is refused, however the terminal sends the break. One line may end in one.
for line_break in "\n", "\r", "\r\n":
    terminal = Terminal(PROGRAM, "sandbox")
    terminal.type("bob read 3 100", "blocks")
    refused(terminal, paste(f"ann write 4 hello{line_break}ann close 4"))
    output = terminal.type("show")
    assert "0 written" in output and "ann:4" in output and "blocked reading" in output, output
    assert "What will ann's write do?" in terminal.type(paste(f"ann write 4 hello{line_break}"))
    refused(terminal, paste(f"ok{line_break}5"))
    output = terminal.type("ok", "5")
    assert output.count("✓ Right") == 2 and "with 5 bytes written" in output, output
    terminal.leave(CTRL_D)

# Leaving in place of a prediction marks nothing.
for keys in CTRL_C, CTRL_D, "quit\r":
    terminal = Terminal(PROGRAM, "sandbox")
    terminal.type("bob read 3 1")
    terminal.leave(keys)
    assert not terminal.has_saved()

# Nor does closing the window on a half-typed one.
terminal = Terminal(PROGRAM, "sandbox")
terminal.type("bob read 3 1")
terminal.press("e")
terminal.read(r"\x1b\[\d+Ge")
os.close(terminal.keyboard)
terminal.process.wait(60)
wait_until_gone(terminal.pids().values())
assert not terminal.has_saved()


def predict_while_bob_is_stopped(terminal, guess):
    terminal.type("bob read 3 9")
    stop(terminal.pids()["bob"])
    terminal.press(guess + "\r")
    assert "about" not in terminal.read("Still waiting for bob")


# Nor does Ctrl-C during the wait for a slow child.
terminal = Terminal(PROGRAM, "sandbox")
predict_while_bob_is_stopped(terminal, "eof")
terminal.leave(CTRL_C, code=-signal.SIGINT)
assert not terminal.has_saved()

# Ctrl-Z and fg change no answer, either at a prompt or during a wait.
terminal = Terminal("/bin/sh", "-i", prompt="shell: ", PS1="shell: ")
terminal.prompt = EDITOR_OPENS
terminal.type('"$PROGRAM" sandbox', "ann write 4 hello")
terminal.press(CTRL_Z)
terminal.read("shell: ")
assert "✓ Right about ann" in terminal.type("fg", "ok")
predict_while_bob_is_stopped(terminal, "5")
terminal.press(CTRL_Z)
terminal.read("shell: ")
assert "✓ Right about bob" in terminal.type("fg")
terminal.press("quit\r")
terminal.read("shell: ")
terminal.leave("exit\r")
