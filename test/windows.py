#!/usr/bin/env python3
"""Gives the services three years of nightly windows, which mustn't slow a month that has none.

Costs are CPU time, and are compared with those without the windows, so a slow or busy machine gives
the same result.
"""
import re

from probers import DAY, MONTH, START, stamp, write_checks, write_services
from screen import LEFT, Screen

NIGHTS_BEFORE = range(START - 1095 * DAY, START, DAY)


def nightly(targets, nights):
    return [
        f"maintenance of {target} from {stamp(night)} to {stamp(night + 600)}"
        for target in targets
        for night in nights
    ]


def turn_month(lines):
    """Returns the cards' totals, and what they cost."""
    write_services(["trust checks for 1m"] + lines)
    with Screen() as screen:
        screen.press("", "quit")
        used = screen.cpu_time()
        page = screen.page_after(LEFT, MONTH)
        return re.findall(r"down \d.*? available", page), screen.cpu_time() - used


services = [f"service s{number} promises 99.9% needs a{number} or b{number}" for number in range(20)]
write_checks([f"{letter}{number}" for letter in "ab" for number in range(20)], every=60)
figures, plain = turn_month(services)
found, cost = turn_month(services + nightly([f"service s{n}" for n in range(20)], NIGHTS_BEFORE))
assert found == figures != [], found
assert cost < 2 * plain + 0.1, f"it took {cost:.2f} s, and {plain:.2f} s without the windows"
