#!/usr/bin/env python3
"""Corrects a false alarm in place, deep in a growing file of two million checks.

Costs are CPU time, and are compared with that of starting, so a slow or busy machine gives the same
result.
"""
import threading
import time
from datetime import datetime, timedelta, timezone

from screen import Screen

LEFT, REDRAW = "\x1b[D", "\x0c"
PARTS = ["db"] + [f"web{number}" for number in range(49)]

end = datetime.now(timezone.utc).replace(day=1, hour=0, minute=0, second=0, microsecond=0)
start = (end - timedelta(days=1)).replace(day=1)

with open("services.txt", "w") as services:
    services.write(f"service shop promises 99.9% needs {' and '.join(PARTS)}\n")

false_alarms = []
with open("checks.log", "wb") as checks:
    for minute in range((end - start).days * 1440):
        stamp = (start + timedelta(minutes=minute)).isoformat()
        for part in PARTS:
            is_down = part == "db" and 2040 <= minute < 2100
            checks.write(f"{stamp} {part} {'down' if is_down else 'up'}\n".encode())
            if is_down:
                false_alarms.append(checks.tell() - len("down\n"))


def keep_growing():
    with open("checks.log", "a", buffering=1) as checks:
        while True:
            checks.write(f"{datetime.now(timezone.utc).isoformat()} db up\n")
            time.sleep(0.1)


def wait(seconds):
    """Reads what's drawn meanwhile, so that the program is never held up."""
    deadline = time.monotonic() + seconds
    while time.monotonic() < deadline:
        time.sleep(1)
        text = screen.press(REDRAW, "quit")
    return text


with Screen() as screen:
    screen.press("", "quit")
    screen.press(LEFT, "broken", "down 1h 00m 00s")
    starting = screen.cpu_time()

    threading.Thread(target=keep_growing, daemon=True).start()
    wait(2)
    used = screen.cpu_time()
    assert "broken" in wait(20)
    idle = screen.cpu_time() - used
    assert idle < 2 * starting, f"20 s took {idle:.2f} s, and starting {starting:.2f} s"

    with open("checks.log", "r+b") as checks:
        for offset in false_alarms:
            checks.seek(offset)
            checks.write(b"up  ")
    deadline = time.monotonic() + 60
    while "down 0s" not in (text := wait(1)):
        assert time.monotonic() < deadline, text
    assert "kept" in text, text
