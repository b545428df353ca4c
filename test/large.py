#!/usr/bin/env python3
"""Shows the built program a month of checks, newest first, in which parts fail every minute."""
from probers import DAYS, END, START, check_line, write_services
from screen import DOWN, ESCAPE, LEFT, REDRAW, Screen

PARTS = ["db", "web1", "web2", "web3", "dead", "cache", "queue", "smtp"]

services = [
    "service shop promises 50% needs db and 2 of (web1, web2, web3)",
    "service doomed promises 99% needs dead and db",
]
for number in range(18):
    services.append(f"service s{number} promises 99% needs db and cache and (queue or smtp)")
write_services(services)

# In each minute, db is down from 0 to 20 seconds, and two web servers are from 10 to 30.
failures = {"db": (0, 10), "web1": (10, 20), "web2": (10, 20), "dead": range(60)}
with open("checks.log", "w") as checks:
    for second in reversed(range(START, END, 10)):
        for part in PARTS:
            result = "down" if second % 60 in failures.get(part, ()) else "up"
            checks.write(check_line(second, part, result))

with Screen() as screen:
    screen.press("", f"{DAYS * 8640 * len(PARTS):,} checks")
    half = f"{DAYS // 2}d {DAYS % 2 * 12:02}h 00m 00s"
    screen.press(LEFT, f" 0s left of {half}", f"down {half} · planned 0s · unknown 0s")
    screen.press(REDRAW, "unknown 0s · 50.000% available", "unknown 0s · 0.000% available", "quit")
    screen.press("\r", f"Outages ({DAYS * 1440})", "db or (web1 and web2)")
    screen.press("d", "12h 00m 00s down")
    screen.press(ESCAPE, "doomed")
    screen.press(DOWN + "\r", "Outages (1)", "dead or db")
    screen.press("d", "1d 00h 00m 00s down")
    screen.quit()
