#!/usr/bin/env python3
"""Checks that README.md's example runs as it's shown, but for its pids."""
import re
from pathlib import Path

from driver import run, without_pids

readme = (Path(__file__).resolve().parent.parent / "README.md").read_text()
arguments = re.search(r"(?m)^    tmp/main (.*)", readme)[1].split()
shown = "".join(re.findall(r"(?s)```text\n(.*?)```", readme))
typed = "".join(re.findall(r"(?m)^(?:order|predict|next)> (.*\n)", shown))
played = run(*arguments, typed=typed)
assert played.returncode == 0 and "Solved!" in shown, played
assert without_pids(played.stdout) == without_pids(shown), played.stdout
