#!/usr/bin/env python3
"""Adds late checks of a part that 20 wide services don't need, which mustn't hold them up.

Costs are CPU time, and are compared with that of working out the month, so a slow or busy machine
gives the same result.
"""
import time

from probers import DAYS, MONTH, START, stamp, write_checks, write_services
from screen import DOWN, LEFT, Screen

SERVERS = [f"web{number}" for number in range(100)]
NEEDS = f"60 of ({', '.join(SERVERS)})"

write_services(
    ["service mail promises 99% needs smtp"]
    + [f"service s{number} promises 99% needs {NEEDS}" for number in range(20)]
)
write_checks(SERVERS, every=300)


def add(*lines):
    with open("checks.log", "a") as checks:
        checks.write("".join(f"{stamp(second)} {rest}\n" for second, rest in lines))


def wide_cards(page):
    return page.partition("  s0  ●")[2].partition("▄ up")[0]


with Screen() as screen:
    screen.press("", "quit")
    used = screen.cpu_time()
    before = screen.page_after(LEFT, MONTH, f"unknown {DAYS}d 00h 00m 00s")
    one_month = screen.cpu_time() - used

    used = screen.cpu_time()
    add((START, "smtp up"))
    after = screen.page_after("", f"unknown {DAYS - 1}d 23h 55m 00s")
    assert wide_cards(after) == wide_cards(before) != "", after
    for number in range(3):
        add((START + 300 * (number + 1), "smtp up"))
        time.sleep(1)
        screen.page_after(DOWN, f"▶ s{number} ", f"unknown {DAYS - 1}d 23h {50 - 5 * number}m 00s")
    cost = screen.cpu_time() - used
    assert cost < one_month / 10, f"four checks took {cost:.2f} s, and the month {one_month:.2f} s"
