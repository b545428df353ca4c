#!/usr/bin/env python3
"""Types while the built program is busy, which mustn't change what the keys do."""
import time

from probers import MONTH, write_checks, write_services
from screen import DOWN, ESCAPE, LEFT, RIGHT, Screen

SERVERS = [f"web{number}" for number in range(100)]
NEEDS = f"60 of ({', '.join(SERVERS)})"

write_services(f"service s{number} promises 99% needs {NEEDS}" for number in range(4))
write_checks(SERVERS, every=300)


def type_apart(*keys):
    for key in keys:
        screen.type(key)
        time.sleep(0.2)


with Screen() as screen:
    screen.press("", "quit")
    screen.page_after("\r", "Outages", "  s0  ●")
    type_apart(LEFT, ESCAPE, DOWN, "\r")
    screen.page_after("", MONTH, "Outages", "  s1  ●")

    type_apart(LEFT, RIGHT, ESCAPE)
    screen.quit()

with Screen() as screen:
    # By the time that it has read a megabyte, it's working on its first month.
    while screen.bytes_read() < 1_000_000:
        time.sleep(0.01)
    screen.type(DOWN + "\r")
    screen.press("", "quit")
    screen.page_after("", "Outages", "  s1  ●")
