"""Processes that carry out each order with one ordinary, blocking system call."""
import ctypes
import multiprocessing
import os
import re
import signal
import time
from pathlib import Path

from driver import queued_bytes

# Python's own read and write would try again after a signal.
libc = ctypes.CDLL(None)


def read(end, count):
    buffer = ctypes.create_string_buffer(count)
    size = libc.read(end, buffer, ctypes.c_size_t(count))
    return str(size) if size else "eof", buffer.raw[:max(size, 0)]


def write(end, data):
    size = libc.write(end, data, ctypes.c_size_t(len(data)))
    is_broken = signal.sigtimedwait([signal.SIGPIPE], 0)
    return "epipe" if is_broken else "ok", data[:max(size, 0)]


def serve(connection, ends):
    signal.signal(signal.SIGUSR1, lambda *_: None)
    signal.pthread_sigmask(signal.SIG_BLOCK, [signal.SIGPIPE])
    while True:
        call, number, *rest = connection.recv()
        end = ends[int(number) - 3]
        if call == "close":
            os.close(end)
        elif call == "read":
            connection.send(read(end, int(rest[0])))
        elif call == "write":
            connection.send(write(end, rest[0].encode()))
        else:
            size = int(rest[0])
            connection.send(write(end, (b"0123456789" * (size // 10 + 1))[:size]))


class Reference:
    """The sandbox's three processes, on one pipe."""

    def __enter__(self):
        self.ends = os.pipe()
        self.processes, self.connections = {}, {}
        for name in "ann", "bob", "eve":
            self.connections[name], theirs = multiprocessing.Pipe()
            self.processes[name] = multiprocessing.get_context("fork").Process(
                target=serve, args=(theirs, self.ends))
            self.processes[name].start()
        for end in self.ends:
            os.close(end)
        return self

    def __exit__(self, *_):
        for name in list(self.processes):
            self.end(name)

    def end(self, name):
        process = self.processes.pop(name)
        process.kill()
        process.join()
        self.connections.pop(name).close()

    def order(self, line):
        """Returns each call that this lets finish, as {process: (right prediction, bytes moved)}."""
        name, *call = line.split()
        if call == ["exit"]:
            self.end(name)
        elif call == ["interrupt"]:
            os.kill(self.processes[name].pid, signal.SIGUSR1)
            self.connections[name].recv()
        else:
            self.connections[name].send(call)
        self.wait_until_all_sleep()
        return {name: each.recv() for name, each in self.connections.items() if each.poll()}

    def queued(self):
        """Returns None once every end is closed."""
        for process in self.processes.values():
            for end in self.ends:
                if os.path.exists(f"/proc/{process.pid}/fd/{end}"):
                    return queued_bytes(process.pid, end)
        return None

    def wait_until_all_sleep(self):
        """One may wake another as we look, so look twice, and see that none has run in between."""
        deadline, before = time.monotonic() + 60, None
        while True:
            now = [times_slept(process.pid) for process in self.processes.values()]
            if now == before and None not in now:
                return
            assert time.monotonic() < deadline, now
            before = now
            time.sleep(0.001)


def times_slept(pid):
    """Returns None unless the process is asleep in a system call."""
    if Path(f"/proc/{pid}/syscall").read_text().startswith("running"):
        return None
    status = Path(f"/proc/{pid}/status").read_text()
    return re.search(r"\nvoluntary_ctxt_switches:(.*)", status)[1] if "State:\tS" in status else None
