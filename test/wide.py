#!/usr/bin/env python3
"""Checks that every page is cheap to keep up, for services of 100 parts that are often checked late.

Costs are CPU time, and are compared with that of working out a month, so a slow or busy machine
gives the same result.
"""
import random
import time

from probers import MONTH, START, add_check, check_line, write_services
from screen import DOWN, ESCAPE, LEFT, RIGHT, UP, Screen

SERVERS = [f"web{number}" for number in range(100)]

# Nothing checks db, so each month is one stretch of unknown time for shop, and one outage for old.
write_services(
    f"service {name} promises 99% needs {part} and 60 of ({', '.join(SERVERS)})"
    for name, part in [("shop", "db"), ("old", "dead")]
)

# The checks come every five minutes, give or take, so about half expire before they're renewed.
# They run up to now, since this month's pages are opened too.
rng, now = random.Random(1), int(time.time())
lines = [check_line(second, "dead", "down") for second in range(START, now, 60)]
for server in SERVERS:
    for second in range(START + rng.randrange(300), now, 300):
        lines.append(check_line(second + rng.randrange(4), server, "up"))
with open("checks.log", "w") as checks:
    checks.writelines(lines)
check_count = len(lines)


def cost_of(keys, expected):
    used = screen.cpu_time()
    screen.page_after(keys, expected)
    return screen.cpu_time() - used


def visit(keys, expected):
    """Opening a page may take a while, but keys, new checks and the clock then mustn't."""
    global check_count
    cost_of(keys, expected)
    cost = cost_of((DOWN + UP) * 5, expected)
    for _ in range(2):
        add_check(time.time(), "dead", "down")
        check_count += 1
        cost += cost_of("", f"{check_count:,} checks")
    assert cost < one_month, f"{expected!r} took {cost:.2f} s, and a month {one_month:.2f} s"


with Screen() as screen:
    screen.press("", "quit")
    one_month = cost_of(LEFT, MONTH)
    for _ in ["last month", "this month"]:
        visit("", "▶ shop")
        visit("d", "00       03")
        visit("u", "No usable check: db")
        screen.press(ESCAPE, "old")
        visit(DOWN + "\r", "Enough to cause it: dead")
        screen.press(ESCAPE, "shop")
        cost_of(UP + RIGHT, "▶ shop")
