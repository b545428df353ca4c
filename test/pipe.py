#!/usr/bin/env python3
"""Gives the built program a named pipe for its checks, which it has to refuse and not wait for."""
import os
import subprocess

from probers import add_check, write_services
from screen import Screen

SERVICES = ["service shop promises 99% needs db"]

write_services(SERVICES)
os.mkfifo("checks.log")
command = [os.environ["PROGRAM"], "services.txt", "checks.log"]
ended = subprocess.run(command, stdin=subprocess.DEVNULL, capture_output=True, timeout=60)
assert ended.returncode == 1 and b"checks.log" in ended.stderr, ended

# The services may come from one. They're read once, and that isn't a fault to warn of.
os.remove("checks.log")
open("checks.log", "w").close()
os.remove("services.txt")
os.mkfifo("services.txt")
with Screen() as screen:
    write_services(SERVICES)
    screen.press("", "▶ shop")
    add_check(0, "db", "up")
    text = screen.page_after("", "1 check")
    assert "not applied" not in text, text
