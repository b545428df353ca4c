#!/usr/bin/env python3
"""Shows the built program a month of checks, newest first, in which parts fail every minute."""
from datetime import datetime, timedelta, timezone

from screen import Screen

PARTS = ["db", "web1", "web2", "web3", "dead", "cache", "queue", "smtp"]

end = datetime.now(timezone.utc).replace(day=1, hour=0, minute=0, second=0, microsecond=0)
start = (end - timedelta(days=1)).replace(day=1)
days = (end - start).days

with open("services.txt", "w") as services:
    services.write("service shop promises 50% needs db and 2 of (web1, web2, web3)\n")
    services.write("service doomed promises 99% needs dead and db\n")
    for number in range(18):
        services.write(f"service s{number} promises 99% needs db and cache and (queue or smtp)\n")

# In each minute, db is down from 0 to 20 seconds, and two web servers are from 10 to 30.
failures = {"db": (0, 10), "web1": (10, 20), "web2": (10, 20), "dead": range(60)}
with open("checks.log", "w") as checks:
    for second in reversed(range(0, days * 86400, 10)):
        stamp = (start + timedelta(seconds=second)).isoformat()
        for part in PARTS:
            result = "down" if second % 60 in failures.get(part, ()) else "up"
            checks.write(f"{stamp} {part} {result}\n")

with Screen() as screen:
    screen.press("", f"{days * 8640 * len(PARTS):,} checks")
    half = f"{days // 2}d {days % 2 * 12:02}h 00m 00s"
    screen.press("\x1b[D", f" 0s left of {half}", f"down {half} · planned 0s · unknown 0s")
    screen.press("\x0c", "unknown 0s · 50.000% available", "unknown 0s · 0.000% available", "quit")
    screen.press("\r", f"Outages ({days * 1440})", "db or (web1 and web2)")
    screen.press("d", "12h 00m 00s down")
    screen.press("\x1b", "doomed")
    screen.press("\x1b[B\r", "Outages (1)", "dead or db")
    screen.press("d", "1d 00h 00m 00s down")
    screen.press("q", "\x1b[?1049l")
    assert screen.program.wait(10) == 0
