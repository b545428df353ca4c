#!/usr/bin/env python3
"""Gives the built program a named pipe for its checks, which it has to refuse and not wait for."""
import os
import subprocess

with open("services.txt", "w") as services:
    services.write("service shop promises 99% needs db\n")

os.mkfifo("checks.log")
command = [os.environ["PROGRAM"], "services.txt", "checks.log"]
ended = subprocess.run(command, stdin=subprocess.DEVNULL, capture_output=True, timeout=60)
assert ended.returncode == 1 and b"checks.log" in ended.stderr, ended
