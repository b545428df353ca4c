"""Writes services.txt and checks.log for a made-up team into the folder that's given.

The checks cover last month and this one, and run on for two hours, so the board has
something new to show as their times come. The shop is down when the demo starts.
"""
import random
import sys
from datetime import datetime, timedelta, timezone
from pathlib import Path

PARTS = ["db", "web1", "web2", "web3", "index1", "index2", "smtp", "queue"]
SERVICES = """\
trust checks for 3m

service shop promises 99.9% needs db and 2 of (web1, web2, web3)
service search promises 99.5% needs (index1 or index2) and (web1 or web2 or web3)
service billing promises 99.99% needs db and queue
service mail promises 99% needs smtp and queue
"""

if len(sys.argv) != 2:
    sys.exit("usage: python3 demo/make.py FOLDER")

# Times are counted in minutes from the start of last month.
today = datetime.now(timezone.utc).replace(second=0, microsecond=0)
origin = (today.replace(day=1) - timedelta(days=1)).replace(day=1, hour=0, minute=0)
now = (today - origin) // timedelta(minutes=1)
results = {}
maintenance = []


def stamp(minute):
    return (origin + timedelta(minutes=minute)).strftime("%Y-%m-%dT%H:%M:%SZ")


def mark(part, start, minutes, result="down"):
    """A result of None leaves the checks out."""
    for minute in range(start, start + minutes):
        results[part, minute] = result


rng = random.Random(1)
for day in range(now // 1440 + 1):
    at = day * 1440 + rng.randrange(240, 1300)
    mark(rng.choice(["web1", "web2", "web3", "index1"]), at - 20, 90)
    if day % 7 == 1:
        start = day * 1440 + 120
        maintenance.append(f"maintenance of part db from {stamp(start)} to {stamp(start + 60)}\n")
        mark("db", start + 5, rng.choice([40, 57]))
    if day % 11 == 0:
        mark("db", at, 3)
        mark("web1", at + 2, 6)
        mark("web2", at - 4, 11)
    if day % 9 == 7:
        mark("smtp", at, 150, None)
    if day % 6 == 5:
        mark("smtp", at, rng.randrange(10, 50))
mark("web3", now - 30, 45)
mark("web1", now - 1, 4)

folder = Path(sys.argv[1])
folder.mkdir(parents=True, exist_ok=True)
(folder / "services.txt").write_text(SERVICES + "\n" + "".join(maintenance))
with open(folder / "checks.log", "w") as checks:
    for minute in range(now + 120):
        time = stamp(minute)
        for part in PARTS:
            if result := results.get((part, minute), "up"):
                checks.write(f"{time} {part} {result}\n")
