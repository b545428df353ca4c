#!/usr/bin/env python3
"""Explains a month whose explanation names many parts, and changes every few seconds."""
import time

from probers import DAYS, END, MONTH, write_checks, write_services
from screen import ESCAPE, LEFT, PAGE_UP, TO_END, Screen


def servers(count):
    return [f"web-{number:03}.eu-west-1.example.internal" for number in range(count)]


def last_stage(checks):
    """Its heading. It begins when a check last ran out in the month, or was renewed after that."""
    edges = (
        edge
        for times in checks.values()
        for check, renewal in zip(times, times[1:])
        if check + 300 < renewal
        for edge in (check + 300, renewal)
    )
    start = max(edge for edge in edges if edge < END)
    return time.strftime(f"%a %d %T for {END - start}s", time.gmtime(start))


parts = servers(200)
write_services([f"service s promises 99% needs 150 of ({', '.join(parts)})"])
checks = write_checks(parts[:100], every=300)
with Screen() as screen:
    screen.press("", "quit")
    screen.page_after(LEFT, MONTH)
    screen.page_after("u", "Unknown time (1)", f"{DAYS}d 00h 00m 00s", "No usable check: web-")
    screen.page_after("\t" + TO_END, f"││{parts[-1]}")
    heading = last_stage(checks)
    assert any(heading in screen.page_after(PAGE_UP) for _ in parts), f"{heading} is out of reach"
    screen.press(ESCAPE, "▶ s")
    assert screen.peak_megabytes() < 200, f"it took {screen.peak_megabytes()} MB"
