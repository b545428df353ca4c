#!/usr/bin/env python3
"""Gives the built program a named pipe for its checks, which it has to refuse and not wait for."""
import os
import subprocess
import time

from screen import Screen

with open("services.txt", "w") as services:
    services.write("service shop promises 99% needs db\n")

os.mkfifo("checks.log")
command = [os.environ["PROGRAM"], "services.txt", "checks.log"]
ended = subprocess.run(command, stdin=subprocess.DEVNULL, capture_output=True, timeout=60)
assert ended.returncode == 1 and b"checks.log" in ended.stderr, ended

# The services may come from one. They're read once, and that isn't a fault to warn of.
os.remove("checks.log")
open("checks.log", "w").close()
os.remove("services.txt")
os.mkfifo("services.txt")
with Screen() as screen:
    with open("services.txt", "w") as services:
        services.write("service shop promises 99% needs db\n")
    screen.press("", "▶ shop")
    with open("checks.log", "a") as checks:
        checks.write("1970-01-01T00:00:00Z db up\n")
    deadline = time.monotonic() + 60
    while "1 check" not in (text := screen.press("\x0c", "quit")):
        assert time.monotonic() < deadline, text
        time.sleep(0.2)
    assert "not applied" not in text, text
