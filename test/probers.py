"""Last month, and the program's two files, for the scripts beside this one.

Times are seconds since 1970.
"""
import functools
import random
import time
from datetime import datetime, timedelta, timezone

DAY = 86400

_end = datetime.now(timezone.utc).replace(day=1, hour=0, minute=0, second=0, microsecond=0)
_start = (_end - timedelta(days=1)).replace(day=1)
START, END = int(_start.timestamp()), int(_end.timestamp())
DAYS, MONTH = (END - START) // DAY, f"{_start:%B %Y}"


@functools.lru_cache(maxsize=1)  # Many parts are often checked in the same second.
def stamp(second):
    return time.strftime("%FT%TZ", time.gmtime(second))


def check_line(second, part, result):
    return f"{stamp(second)} {part} {result}\n"


def add_check(second, part, result):
    with open("checks.log", "a") as checks:
        checks.write(check_line(second, part, result))


def write_checks(parts, every, result="up"):
    """Checks each part on its own schedule, 0 to 3 seconds late, and returns each one's times."""
    rng, times = random.Random(1), {}
    with open("checks.log", "w") as checks:
        for part in parts:
            due = range(START - 4 - rng.randrange(every), END + 5 * DAY, every)
            times[part] = [second + rng.randrange(4) for second in due]
            checks.writelines(check_line(second, part, result) for second in times[part])
    return times


def write_services(lines, path="services.txt"):
    with open(path, "w") as services:
        services.writelines(f"{line}\n" for line in lines)
