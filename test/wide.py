#!/usr/bin/env python3
"""Checks that every page is cheap to keep up, for services of 100 parts that are often checked late.

Costs are CPU time, and are compared with that of working out a month, so a slow or busy machine
gives the same result.
"""
import random
import time
from datetime import datetime, timedelta, timezone

from screen import Screen

UP, DOWN, RIGHT, LEFT, ESCAPE, REDRAW = "\x1b[A", "\x1b[B", "\x1b[C", "\x1b[D", "\x1b", "\x0c"
SERVERS = [f"web{number}" for number in range(100)]

now = datetime.now(timezone.utc).replace(microsecond=0)
start = (now.replace(day=1) - timedelta(days=1)).replace(day=1, hour=0, minute=0, second=0)

# Nothing checks db, so each month is one stretch of unknown time for shop, and one outage for old.
with open("services.txt", "w") as services:
    for name, part in [("shop", "db"), ("old", "dead")]:
        services.write(f"service {name} promises 99% needs {part} and 60 of ({', '.join(SERVERS)})\n")

# The checks come every five minutes, give or take, so about half expire before they're renewed.
rng = random.Random(1)
length = int((now - start).total_seconds())
lines = [f"{(start + timedelta(seconds=at)).isoformat()} dead down\n" for at in range(0, length, 60)]
for server in SERVERS:
    for second in range(rng.randrange(300), length, 300):
        moment = start + timedelta(seconds=second + rng.randrange(4))
        lines.append(f"{moment.isoformat()} {server} up\n")
with open("checks.log", "w") as checks:
    checks.writelines(lines)


def cost_of(keys, expected):
    """Presses the keys, and waits until they've been handled and the screen has this text."""
    used, deadline = screen.cpu_time(), time.monotonic() + 60
    while expected not in screen.press(keys + REDRAW, "quit"):
        assert time.monotonic() < deadline, f"it didn't show {expected!r}"
        keys = ""
        time.sleep(0.5)
    return screen.cpu_time() - used


def visit(keys, expected):
    """Opening a page may take a while, but keys, new checks and the clock then mustn't."""
    cost_of(keys, expected)
    cost = cost_of((DOWN + UP) * 5, expected)
    for _ in range(2):
        lines.append(f"{datetime.now(timezone.utc).isoformat()} dead down\n")
        with open("checks.log", "a") as checks:
            checks.write(lines[-1])
        cost += cost_of("", f"{len(lines):,} checks")
    assert cost < one_month, f"{expected!r} took {cost:.2f} s, and a month {one_month:.2f} s"


with Screen() as screen:
    screen.press("", "quit")
    one_month = cost_of(LEFT, f"{start:%B %Y}")
    for _ in ["last month", "this month"]:
        visit("", "▶ shop")
        visit("d", "00       03")
        visit("u", "No usable check: db")
        screen.press(ESCAPE, "old")
        visit(DOWN + "\r", "Enough to cause it: dead")
        screen.press(ESCAPE, "shop")
        cost_of(UP + RIGHT, "▶ shop")
