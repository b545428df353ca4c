#!/usr/bin/env python3
"""Edits the services under a running board, which has a month of two million checks.

The edit gives each of 20 services a change on each day. Costs are CPU time, and are compared with
that of starting, so a slow or busy machine gives the same result.
"""
import os
import time
from datetime import datetime, timedelta, timezone

from screen import Screen

LEFT, REDRAW = "\x1b[D", "\x0c"
SERVERS = [f"web{number}" for number in range(45)]

end = datetime.now(timezone.utc).replace(day=1, hour=0, minute=0, second=0, microsecond=0)
start = (end - timedelta(days=1)).replace(day=1)
days = (end - start).days

# On each day, the server that has that day's number is down for the first ten minutes.
with open("checks.log", "w") as checks:
    for minute in range(days * 1440):
        stamp = (start + timedelta(minutes=minute)).isoformat()
        failed = SERVERS[minute // 1440] if minute % 1440 < 10 else None
        for part in ["db"] + SERVERS:
            checks.write(f"{stamp} {part} {'down' if part == failed else 'up'}\n")

names = [f"s{number}" for number in range(20)]
needs = f"db and 14 of ({', '.join(SERVERS[:15])})"
plain = "".join(f"service {name} promises 99% needs {needs}\n" for name in names)
changes = "".join(
    f"change {name} at {(start + timedelta(days=day)).isoformat()}"
    f" needs db and {' and '.join(SERVERS[day:day + 15])}\n"
    for name in names
    for day in range(days)
)


def replace_services(text):
    with open("services.new", "w") as services:
        services.write(text)
    os.replace("services.new", "services.txt")


def wait_for(is_shown):
    deadline = time.monotonic() + 60
    while not is_shown(text := screen.press(REDRAW, "quit")):
        assert time.monotonic() < deadline, text
        time.sleep(0.2)
    return text


replace_services(plain)
with Screen() as screen:
    screen.press("", "lines skipped", "quit")
    screen.press(LEFT + "\r", "None in this month.")
    starting = screen.cpu_time()

    replace_services(plain + changes)
    text = wait_for(lambda text: f"Outages ({days})" in text)
    editing = screen.cpu_time() - starting
    assert editing < 3 * starting, f"the edit took {editing:.2f} s, and starting {starting:.2f} s"
    assert f"down {days // 6}h {days % 6 * 10:02}m 00s · planned 0s · unknown 0s" in text, text
    assert f"Enough to cause it: web{days - 1}" in text, text

    # A named pipe in its place mustn't freeze the board.
    os.mkfifo("services.new")
    os.replace("services.new", "services.txt")
    text = wait_for(lambda text: "Services file not applied: it's a pipe" in text)
    assert f"Outages ({days})" in text, text

    replace_services(plain)
    text = wait_for(lambda text: "None in this month." in text)
    assert "not applied" not in text, text
