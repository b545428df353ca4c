#!/usr/bin/env python3
"""Opens every page of months whose explanation names many parts, and changes every few seconds.

Whatever kind of time is explained, the board may take a megabyte for each part.
"""
import time

from probers import DAYS, END, MONTH, START, stamp, write_checks, write_services
from screen import ESCAPE, LEFT, PAGE_UP, TO_END, Screen


def servers(count):
    return [f"web-{number:03}.eu-west-1.example.internal" for number in range(count)]


def last_stage(checks):
    """Its heading. It begins when a check last ran out in the month, or was renewed after that."""
    edges = (
        edge
        for times in checks.values()
        for check, renewal in zip(times, times[1:])
        if check + 300 < renewal
        for edge in (check + 300, renewal)
    )
    start = max(edge for edge in edges if edge < END)
    return time.strftime(f"%a %d %T for {END - start}s", time.gmtime(start))


def explain(kind, count):
    """Half of the parts are checked, which is too few to be up, and enough to be down."""
    parts = servers(count)
    lines = [f"service s promises 99% needs {count * 3 // 4} of ({', '.join(parts)})"]
    if kind == "planned":
        lines.append(f"maintenance of service s from {stamp(START)} to {stamp(END)}")
    write_services(lines)
    is_unknown = kind == "unknown"
    checks = write_checks(parts[: count // 2], every=300, result="up" if is_unknown else "down")

    with Screen() as screen:
        screen.press("", "quit")
        screen.page_after(LEFT, MONTH)
        key, words = ("u", "No usable check: web-") if is_unknown else ("\r", "Enough to cause it: ")
        screen.page_after(key, " (1) ", f"{kind} {DAYS}d 00h 00m 00s", words)
        screen.page_after("\t" + TO_END, f"││{parts[-1]}")
        heading = last_stage(checks)
        assert any(heading in screen.page_after(PAGE_UP) for _ in parts), f"can't reach {heading}"
        screen.page_after("\rud", "00       03")
        screen.press(ESCAPE, "▶ s")
        used = screen.peak_megabytes()
        print(f"{kind} time of {count} parts took {used} MB")
        assert used < count


explain("down", 200)
explain("planned", 200)
explain("unknown", 200)
explain("unknown", 500)
