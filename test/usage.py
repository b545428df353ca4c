#!/usr/bin/env python3
"""Checks what the built program prints, and its exit code, with one argument and with --help."""
import os
import subprocess


def run(argument):
    command = [os.environ["PROGRAM"], argument]
    return subprocess.run(
        command, stdin=subprocess.DEVNULL, capture_output=True, text=True, timeout=60
    )


ended = run("services.txt")
assert ended.returncode == 2 and ended.stdout == "", ended
assert ended.stderr == "uptime: too few arguments for SERVICES CHECKS: expected 2 (see --help)\n"

ended = run("--help")
assert ended.returncode == 0 and ended.stdout.startswith("usage: uptime SERVICES CHECKS"), ended
