# Reviews

## 2027-01-06, at 2fb8698
I found no wrong figure and no panic. There are three bugs of memory and speed, which all take services with many parts.

### What I tried
All of it was on the built program, in a terminal.
- 300 random services, with changes, launches, retirements, overlapping windows and tied checks, against a separate model that tries every state of the unchecked parts. The totals, countdown, standing and availability all agreed. Causes were only read by eye, in a few examples.
- Odd promises, times and trust periods, tabs, CRLF, escape codes, and needs nested 499 and 5,000 deep.
- Checks that were cut short, doubled, corrected in place, rotated, removed and put back while the board ran. Both files behind links, replaced by a pipe or a folder, and given in each other's place.
- The selection through edits, new outages and turns of the month, back to the year 0. Every page from 1 by 1 to 300 by 100, and an explanation that's taller than the screen.
- Up to 500 parts and 2.6 million checks.

### Bugs
The checks for each come from `python3 gen.py PART…`. It checks each part about every five minutes, from just before December 2026 until now, so about half the checks expire a moment before they're renewed, as in test/wide.py.

    import random, sys, time
    random.seed(1)
    for name in sys.argv[1:]:
        for at in range(1796082900 + random.randrange(300), int(time.time()), 300):
            print(time.strftime("%FT%TZ", time.gmtime(at + random.randrange(4))), name, "up")

1. **Pressing `u` can take gigabytes of memory.**
   - Input: `service s promises 99% needs 150 of (…)`, with 200 parts named `web-000.eu-west-1.example.internal` and so on. Only the first 100 are checked, as if one prober were missing. That's a million checks, or 62 MB. Turn to December, and press `u`.
   - Right: one screen of explanation, in memory like the rest of the board's. README.md speaks of services of 200 parts, and gives 70 MB for two million checks.
   - Seen: resident memory went from 17 MB to 2.6 GB, and stayed there after Esc. With `375 of` 500 parts, and 250 checked, it went from 37 MB to 13.4 GB and took 19 seconds. Many machines don't have that much.
2. **One late check of an unrelated part freezes the whole board.**
   - Input: 20 services, `s0` to `s19`, that each promise 99% and need `60 of (web0, …, web99)`, with all 100 parts checked, and `service mail promises 99% needs smtp`. Turn to December, and append `2026-12-01T00:00:00Z smtp up`.
   - Right: it shows within half a second, as NOTES.md says of new lines. Only mail's figures can change, and that's its only check.
   - Seen: it took 13 seconds, and keys waited too. A check dated now took half a second. While smtp's December was being filled in at one line a second, each press of Down took 17 to 26 seconds. With January on show, on its sixth day, the one late line took 2.6 seconds.
3. **An edit of the services takes longer than promised when an earlier month is on show.**
   - Input: the files of bug 2. Turn to December, and change the promise of `s0` to 98%.
   - Right: it shows within five seconds plus the time that starting takes, as README.md and NOTES.md say. Starting took 2.6 seconds.
   - Seen: 13.7 seconds.

### For the owner to decide
Each follows a rule in README.md or NOTES.md, but could mislead someone. Unless it says otherwise, the service is `shop promises 99.9% needs db`, checked every minute of December 2026.
- **Should skipped lines put a promise in doubt?** If db fails for four minutes in every hour, and those lines read `db down timeout`, the earlier `up` is believed instead. The card says `kept`, `unknown 0s` and `100.000% available`. Only the foot says `2,976 lines skipped`.
- **Should a window excuse missing checks for any length of time?** Mistype the year, so that db's window runs from 2026-12-02 to 2027-12-02, and stop its checks as it opens. The card says `unknown 29d 13h 56m 00s`, but also `kept` and `100.000% available`, without `at best`.
- **Should a window excuse a failure that began before it?** With db down 10:00–12:00, and the service in maintenance 10:10–12:00, only ten minutes are charged, and the promise is kept. Rule 4 says that maintenance never "hides a failure that would have been an outage anyway".
- **Should a choice that's repeated in another order be refused?** `2 of (a and b, b and a, c)` is up all month with c down, since the pair counts as its own spare.
- **Should one stray check hide the warning after a rotation?** Rotating away an hour's outage drops it from the totals, and the foot says `Checks begin …`. Append `0001-01-01T00:00:00Z db up`, and that warning goes. The time is still unknown.
- **Should the later of two checks in one second win?** An hour in which each minute has `up` at .1 seconds and `down` at .9 is unknown, so the promise is in doubt rather than broken.
- **Should there be a warning when `needs` names a service?** `service site promises 99.9% needs shop` is unknown all month, beside a shop that's fully checked.
- **Should a half-written services file be applied?** If the selected service's line hasn't been written yet, the board goes back to the wall's first card, and stays there once the file is whole.

## 2027-01-06, at 5ae19cc
This looks where the review above didn't. The code is the same, so its three bugs are still open. I found no wrong figure, no wrong cause and no panic. There are four small bugs.

### What I tried
All of it was on the built program, in a terminal.
- Explanations and strips, read off the screen, for 100 random services with nested needs, changes, windows and tied checks. Each was read at the start, after late checks and after a live edit. All 1,556 outages and stretches of unknown time agreed with a separate model: their stages, each cause on every combination of failures, and the parts' strips and order. So did the daily strips, which were read after the edit.
- 3,000 random keys, clicks and turns of the wheel, with resizes. Keys held down, and typed while the board was busy.
- Ctrl-Z and `fg`, signals, a closed terminal, redirected input and output, another time zone, and a leap second.
- A launch, a window, an expiry and a retirement, as the real clock passed them. I didn't see a month end by the clock.
- A year of checks (23.7 million: 3 seconds and 300 MB), 5,000 services, 119,000 stretches of unknown time in a month, and years of windows.
- Checks emptied under a writer that keeps its place, which leaves 657 MB of zero bytes. The next line is skipped, and the foot says so.

### Bugs
`python3 gen.py` writes both files for the first two. It has 20 services of two parts, and two million checks. Each service had a window every night for three years, and the last was in November 2026.

    import random, time
    random.seed(1)
    DEC, iso = 1796083200, lambda at: time.strftime("%FT%TZ", time.gmtime(at))
    with open("services.txt", "w") as plan, open("checks.log", "w") as log:
        print("trust checks for 1m", file=plan)
        for n in range(20):
            print(f"service s{n} promises 99.9% needs a{n} or b{n}", file=plan)
            for at in range(DEC - 1095 * 86400, DEC, 86400):
                print(f"maintenance of service s{n} from {iso(at)} to {iso(at + 600)}", file=plan)
            for part in f"a{n}", f"b{n}":
                for at in range(DEC - random.randrange(60), int(time.time()), 60):
                    print(iso(at + random.randrange(4)), part, "up", file=log)

1. **While the board is busy, Esc and the key after it are both lost.**
   - Input: press Enter. Then press Left to turn to December, and Esc, Down and Enter, a second apart, while it works.
   - Right: the outages of `s1`, which the same keys give when the board isn't busy. README.md says that Esc goes back to the wall, and that keys wait while the file is read again.
   - Seen: the outages of `s0`. After Left, Esc and `q`, a second apart, it neither went back to the wall nor quit. On any files, sending Esc and Up in one write loses both.
2. **Windows that ended before a month make it 20 times slower to show.**
   - Input: turn to December.
   - Right: about the 0.2 seconds that it takes without the `maintenance` lines, since none of them touches December. README.md gives about a second for 20 services and two million checks. The old lines can't be deleted without changing their own months' figures.
   - Seen: keys waited for 4.9 seconds. With four parts to a service, and half as many checks, it was 10.4 seconds, against 3.5 with one year of windows and 0.4 with none.
3. **The services can't be piped in on standard input.**
   - Input: `cat services.txt | tmp/main /dev/stdin checks.log`, in a terminal, with any good files.
   - Right: the wall. NOTES.md says that services from a pipe are read once, at the start, and `<(cat services.txt)` works.
   - Seen: exit code 1, and `uptime: can't use the terminal: the path or the operation is invalid`.
4. **A card's standing can be cut short at 80 columns.**
   - Input: `service s promises 95.125% needs db`, `retire s at 2027-01-02T00:00:00Z`, five more services so that the wall scrolls, and no checks. Turn to December, at 80 by 24.
   - Right: `in doubt`, whole, since NOTES.md says that the pages are laid out for that size.
   - Seen: `● not in service now  95.125% in dou… 1d 12h 16m 12s left of 1d 12h 16m 12s`.

### For the owner to decide
- **Should the wall say when a service that's out of sight is down?** At 80 by 24 it holds five cards. If those are up, and a sixth has been down all month, all that shows is `up now` and `kept`, with a scrollbar. Nobody scrolls a wall that's left on display.
- **Should unreadable lines be counted apart from those of parts that aren't needed?** If the file also checks a printer, the foot always says something like `8,310 lines skipped. Line 16346: no service needs that part`. That hides an hourly `db DOWN`, which is skipped for its capitals, while the card says `kept` and `100.000% available`. So the one warning in the first question of the review above can look harmless.
- **Should a comma be accepted before a fraction of a second?** `date -Ins` writes times such as `2027-01-02T10:00:00,123456789+01:00`, and a check with one is skipped, with a warning.
