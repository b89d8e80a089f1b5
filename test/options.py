#!/usr/bin/env python3
"""Checks which command lines the program takes, and which it refuses."""
from driver import run

assert run().returncode == 0
assert run("sandbox", "--alone").returncode == 0
for arguments in ("--topic plumbing", "sandbox --pipes 27", "sandbox --pipes 0", "--seed 1 sandbox",
                  "sandbox --alone --pipes 1"):
    assert run(*arguments.split()).returncode == 2, arguments
