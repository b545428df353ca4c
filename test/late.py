#!/usr/bin/env python3
"""Adds late checks that can't change the month of 20 wide services, and so mustn't hold them up.

Costs are CPU time, and are compared with that of working out the month, so a slow or busy machine
gives the same result.
"""
from probers import DAY, DAYS, END, MONTH, START, stamp, write_checks, write_services
from screen import DOWN, LEFT, TO_END, Screen

SERVERS = [f"web{number}" for number in range(100)]
NEEDS = f"60 of ({', '.join(SERVERS)})"

# Half of them are unknown all month, and need some parts only before it, early in it or after it.
services = ["service mail promises 99% needs smtp"]
for number in range(10):
    services.append(f"service s{number} promises 99% needs {NEEDS}")
for number in range(10):
    services.append(f"service t{number} promises 99% needs past and {NEEDS}")
    for second, part in [(START, "early"), (START + DAY, "db"), (END, "future")]:
        services.append(f"change t{number} at {stamp(second)} needs {part} and {NEEDS}")
write_services(services)
check_count = sum(len(times) for times in write_checks(SERVERS, every=300).values())


def add(*lines):
    """Waits until they've been taken in, which has to be cheap, and returns the screen."""
    global check_count
    check_count += sum(rest.endswith((" up", " down")) for _, rest in lines)
    used = screen.cpu_time()
    with open("checks.log", "a") as checks:
        checks.write("".join(f"{stamp(second)} {rest}\n" for second, rest in lines))
    page = screen.page_after("", f"{check_count:,} checks")
    cost = screen.cpu_time() - used
    assert cost < one_month / 20, f"{lines} took {cost:.2f} s, and the month {one_month:.2f} s"
    return page


def add_each_kind():
    add((START + DAY, "smtp down"))
    add((START, "past down"))
    add((START + DAY, "early down"))
    add((START, "future down"))

    # Each line counts only from its own time, and only for its own part.
    add((START + DAY, "smtp DOWN"), (END + DAY, "web0 up"))
    add((START - DAY, "smtp up"), (END - 10, "web0 down"))


def wide_cards(page):
    return page.partition("  s0  ●")[2].partition("▄ up")[0]


with Screen() as screen:
    screen.press("", "quit")
    used = screen.cpu_time()
    before = screen.page_after(LEFT, MONTH, f"unknown {DAYS}d 00h 00m 00s")
    one_month = screen.cpu_time() - used

    after = add((START, "smtp up"))
    assert f"unknown {DAYS - 1}d 23h 55m 00s" in after, after
    assert wide_cards(after) == wide_cards(before) != "", after
    for number in range(3):
        add((START + 300 * (number + 1), "smtp up"))
        screen.page_after(DOWN, f"▶ s{number} ", f"unknown {DAYS - 1}d 23h {50 - 5 * number}m 00s")
    add_each_kind()

    # An explanation that's open is kept too.
    screen.page_after(TO_END + "u", "  t9  ●", "No usable check: early")
    add_each_kind()
