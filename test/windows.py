#!/usr/bin/env python3
"""Adds three years of nightly windows, before a month or after it, which mustn't slow its pages.

Costs are CPU time, and are compared with those without the windows, so a slow or busy machine gives
the same result.
"""
import re

from probers import DAY, END, MONTH, START, stamp, write_checks, write_services
from screen import LEFT, Screen

NIGHTS_BEFORE = range(START - 1095 * DAY, START, DAY)
NIGHTS_AFTER = range(END, END + 1095 * DAY, DAY)


def nightly(targets, nights):
    return [
        f"maintenance of {target} from {stamp(night)} to {stamp(night + 600)}"
        for target in targets
        for night in nights
    ]


def visit_month(lines):
    """Turns to it, and explains the first service. Returns the cards' totals, and the cost."""
    write_services(["trust checks for 1m"] + lines)
    with Screen() as screen:
        screen.press("", "quit")
        used = screen.cpu_time()
        wall = screen.page_after(LEFT, MONTH)
        screen.page_after("u", "Unknown time (1)", "No usable check: web-")
        return re.findall(r"down \d.*? available", wall), screen.cpu_time() - used


servers = [f"web-{number:03}.eu-west-1.example.internal" for number in range(500)]
needs = {"wide": f"375 of ({', '.join(servers)})"} | {f"s{n}": f"a{n} or b{n}" for n in range(20)}
services = [f"service {name} promises 99.9% needs {needs[name]}" for name in needs]
parts = [f"{letter}{number}" for letter in "ab" for number in range(20)]
write_checks(parts, every=60)

figures, plain = visit_month(services)
for targets in [f"service {name}" for name in needs], [f"part {name}" for name in parts]:
    for nights in NIGHTS_BEFORE, NIGHTS_AFTER:
        found, cost = visit_month(services + nightly(targets, nights))
        print(f"windows of {targets[0]} and others: {cost:.2f} s, and {plain:.2f} s without")
        assert found == figures != [], found
        assert cost < 2 * plain + 0.1
