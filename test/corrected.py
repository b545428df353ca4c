#!/usr/bin/env python3
"""Corrects a false alarm in place, deep in a growing file of two million checks.

Costs are CPU time, and are compared with that of starting, so a slow or busy machine gives the same
result.
"""
import threading
import time

from probers import DAYS, START, add_check, check_line, write_services
from screen import LEFT, REDRAW, Screen

PARTS = ["db"] + [f"web{number}" for number in range(49)]

write_services([f"service shop promises 99.9% needs {' and '.join(PARTS)}"])

false_alarms = []
with open("checks.log", "wb") as checks:
    for minute in range(DAYS * 1440):
        for part in PARTS:
            is_down = part == "db" and 2040 <= minute < 2100
            line = check_line(START + 60 * minute, part, "down" if is_down else "up")
            checks.write(line.encode())
            if is_down:
                false_alarms.append(checks.tell() - len("down\n"))


def keep_growing():
    while True:
        add_check(time.time(), "db", "up")
        time.sleep(0.1)


def wait(seconds):
    """Reads what's drawn meanwhile, so that the program is never held up."""
    deadline = time.monotonic() + seconds
    while time.monotonic() < deadline:
        time.sleep(1)
        text = screen.press(REDRAW, "quit")
    return text


with Screen() as screen:
    screen.press("", "quit")
    screen.press(LEFT, "broken", "down 1h 00m 00s")
    starting = screen.cpu_time()

    threading.Thread(target=keep_growing, daemon=True).start()
    wait(2)
    used = screen.cpu_time()
    assert "broken" in wait(20)
    idle = screen.cpu_time() - used
    assert idle < 2 * starting, f"20 s took {idle:.2f} s, and starting {starting:.2f} s"

    with open("checks.log", "r+b") as checks:
        for offset in false_alarms:
            checks.seek(offset)
            checks.write(b"up  ")
    deadline = time.monotonic() + 60
    while "down 0s" not in (text := wait(1)):
        assert time.monotonic() < deadline, text
    assert "kept" in text, text
