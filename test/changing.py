#!/usr/bin/env python3
"""Edits the services under a running board, which has a month of two million checks.

The edit gives each of 20 services a change on each day. Costs are CPU time, and are compared with
that of starting, so a slow or busy machine gives the same result.
"""
import os

from probers import DAY, DAYS, START, check_line, stamp, write_services
from screen import LEFT, Screen

SERVERS = [f"web{number}" for number in range(45)]

# On each day, the server that has that day's number is down for the first ten minutes.
with open("checks.log", "w") as checks:
    for minute in range(DAYS * 1440):
        failed = SERVERS[minute // 1440] if minute % 1440 < 10 else None
        for part in ["db"] + SERVERS:
            checks.write(check_line(START + 60 * minute, part, "down" if part == failed else "up"))

names = [f"s{number}" for number in range(20)]
needs = f"db and 14 of ({', '.join(SERVERS[:15])})"
plain = [f"service {name} promises 99% needs {needs}" for name in names]
changes = [
    f"change {name} at {stamp(START + day * DAY)}"
    f" needs db and {' and '.join(SERVERS[day:day + 15])}"
    for name in names
    for day in range(DAYS)
]


def replace_services(lines):
    """The board never sees the file half written."""
    write_services(lines, "services.new")
    os.replace("services.new", "services.txt")


replace_services(plain)
with Screen() as screen:
    screen.press("", "lines skipped", "quit")
    screen.press(LEFT + "\r", "None in this month.")
    starting = screen.cpu_time()

    replace_services(plain + changes)
    text = screen.page_after("", f"Outages ({DAYS})")
    editing = screen.cpu_time() - starting
    assert editing < 3 * starting, f"the edit took {editing:.2f} s, and starting {starting:.2f} s"
    assert f"down {DAYS // 6}h {DAYS % 6 * 10:02}m 00s · planned 0s · unknown 0s" in text, text
    assert f"Enough to cause it: web{DAYS - 1}" in text, text

    # A named pipe in its place mustn't freeze the board.
    os.mkfifo("services.new")
    os.replace("services.new", "services.txt")
    text = screen.page_after("", "Services file not applied: it's a pipe")
    assert f"Outages ({DAYS})" in text, text

    replace_services(plain)
    text = screen.page_after("", "None in this month.")
    assert "not applied" not in text, text
