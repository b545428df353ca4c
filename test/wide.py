#!/usr/bin/env python3
"""Checks that keys stay cheap for a service of 100 parts, each of which is often checked late.

Costs are CPU time, and are compared with that of working out a month, so a slow or busy machine
gives the same result.
"""
import random
from datetime import datetime, timedelta, timezone

from screen import Screen

DOWN, LEFT = "\x1b[B", "\x1b[D"
HOURS = "00       03"  # the ruler of the days page
SERVERS = [f"web{number}" for number in range(100)]

now = datetime.now(timezone.utc).replace(microsecond=0)
start = (now.replace(day=1) - timedelta(days=1)).replace(day=1, hour=0, minute=0, second=0)

# Nothing checks db, so each month is one stretch of unknown time.
with open("services.txt", "w") as services:
    services.write(f"service shop promises 99% needs db and 60 of ({', '.join(SERVERS)})\n")

# The checks come every five minutes, give or take, so about half expire before they're renewed.
rng = random.Random(1)
with open("checks.log", "w") as checks:
    for server in SERVERS:
        for second in range(rng.randrange(300), int((now - start).total_seconds()), 300):
            moment = start + timedelta(seconds=second + rng.randrange(4))
            checks.write(f"{moment.isoformat()} {server} up\n")

with Screen() as screen:
    screen.press("", "checks")
    one_month = screen.press(LEFT, f"{start:%B %Y}")
    screen.press("u", "No usable check: db")
    cost = screen.press("\t" + DOWN * 20 + "d", HOURS)
    assert cost < one_month, f"20 keys took {cost:.2f} s, and a month {one_month:.2f} s"
