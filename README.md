# Uptime Allowance Board

This is a status wall for a team that has promised to keep its services available for nearly all of each month. It reads a description of the services and a growing file of health checks, and counts down how much downtime each service may still have. It allows for redundant parts and planned maintenance, draws a strip for each day, and shows which failed parts were enough to cause each outage.

## Try it

Run these commands in a terminal, from the top of the project. The second writes a made-up team's services and checks, and the third opens the board on those two files.

    stet build
    python3 demo/make.py tmp/demo
    tmp/main tmp/demo/services.txt tmp/demo/checks.log

The wall has a card for each service, and the demo starts with `shop` down. Press Enter to see why.

| Key | What it does |
|-|-|
| Up, Down | select a service or an outage |
| Enter | list the service's outages, and explain the selected one |
| Tab | move between that list and the explanation, to scroll it |
| d | show each day as a strip of 24 hours |
| u | list the unknown time, with the parts that lacked checks |
| Left, Right | turn the month |
| Esc | go back to the wall |
| q | quit |

## The two files

The first describes the services. In both files, `#` starts a comment.

    trust checks for 3m    # how long a check is believed. The default is 5m

    service shop promises 99.9% needs db and 2 of (web1, web2, web3)
    service search promises 99.5% needs (index1 or index2) and db

    maintenance of part db from 2027-01-03T02:00:00Z to 2027-01-03T03:00:00Z
    maintenance of service search from 2027-01-09T22:00:00+01:00 to 2027-01-09T23:00:00+01:00

    launch shop at 2026-12-10T00:00:00Z
    change shop at 2026-12-15T00:00:00Z needs db2 and 2 of (web1, web2, web3)
    retire search at 2027-03-01T00:00:00Z

To replace a part, add a `change`, since editing the service's own line would judge its past by the new needs too. A change is in force from its own second until the next one. Times may be past or future, and the statements may be in any order. Mixing `and` with `or` takes parentheses.

You can edit this file while the board runs. If an edit has a mistake, the board keeps the last good file, and says why at the foot of the screen.

The second file has the health checks, in any order. The board reads new lines as they're added, and notices a correction anywhere in the file.

    2027-01-06T05:00:00Z db up
    2027-01-06T05:00:00Z web1 down

If a result is anything but `up` or `down`, as in `db DOWN` or `db down timeout`, the board doesn't guess. The part is unknown from that second until its next good check in a later second. The foot of the screen counts unreadable lines apart from those of parts that no service needs.

## How a second is counted

Only the seconds from a service's launch up to its retirement are counted, and its allowance is a share of those that are in the month. Each is judged by the needs that were in force then.

- **Up:** the parts that are known to work meet the service's needs.
- **Planned:** the parts that are down in maintenance are enough to break it by themselves, and the failures outside maintenance aren't.
- **Down:** it's broken in any other way, such as by a failure while the spare is in maintenance. Only these seconds are charged.
- **Unknown:** the answer depends on a part that has no recent check, or none since an unreadable result.

A promise is **kept** until its allowance is overspent, and then it's **broken**. It's **in doubt** if there's more unknown time than allowance left, leaving out the time when every part outside maintenance was known to be up.

After its totals, a card gives the service's **availability**: the share of the month's seconds in service so far that weren't charged. It's rounded down to three decimal places, or to as many as the promise shows if that's more.

    down 30m 00s · planned 0s · unknown 0s · 99.932% available

Neither planned nor unknown time lowers it. So if there's any unknown time of the kind that can put a promise in doubt, it reads `99.932% available at best`.

Months and days are those of UTC. NOTES.md has the finer rules.

## Limits and costs

The times here are from one machine, so take them as a guide. Keys that you type while the board is busy wait their turn.

- **The board knows only what the checks file holds.** Rotating the file loses that history, and the foot of the screen then warns that the checks begin late. One early check of any part is enough to stop the warning, so history can be missing without one.
- **New checks show within half a second,** plus the time to judge again the services that need their parts. Those are judged from the check's time, or from the start of the month on show if that's later. So if many wide services need the part, an old check can take as long as turning to the month: about 8 seconds for 20 services of 100 parts that are often checked late. Lines that are added together pay that once, and the other services pay nothing.
- **A correction shows within a minute.** The board looks for one every 20 seconds, which takes about 25 ms for two million checks, and reads the whole file again if it finds one. An edit that leaves no other sign is found by a 64-bit hash, which someone could fool on purpose.
- **An edit of the services shows within five seconds,** plus the time that it takes to start and to turn to the month on show, since the checks are read again. Giving 20 services a change on each day of a month of two million checks takes under a second. A file that's caught half written is taken as it is until the next look, half a second later.
- **A month of two million checks for 20 services takes about a second and 70 MB.** Maintenance in other months adds next to nothing, even if there are three years of nightly windows.
- **Wide services take longer.** Turning to a month, or opening an outage that lasts one, takes about 1.5 seconds for a service of 200 parts that are often checked late. Once a page is open, keys and fresh checks stay cheap. Explaining such a month takes about 40 MB for 200 parts, and 80 MB for 500.
- **A retirement shrinks its month's allowance,** so earlier downtime may then break the promise.
- **The pages are laid out for 80 columns by 24 rows, or more.** At 80 columns, a wall that scrolls can cut a standing short, as in `in dou…`.
- **The checks can't come from a pipe.** The services can, and are then read just once, but not from standard input, which is where the keys come from.
- **Names are made of ASCII letters, digits and `- _ . : / +`,** and parentheses can nest about 500 deep.

## What's proved, and what's only tested

The proofs hold for any needs, changes, checks and maintenance. They start from the two files as they were parsed, and they stop short of the screen. They take each check as true until it expires, or another contradicts it or can't be read. They prove these things:

- **The figures match the checks that have been read,** whatever their order and whenever they arrived. After late checks, a jump of the clock, a turn of the month or an edit of the services, they're what judging each second afresh would give. No check is lost, except when the board forgets them all to read the file again.
- **Each second in service so far is counted exactly once,** and no other second is. The board has figures for just the services that are in service during the month.
- **Up, down, planned and unknown mean what the list above says.** The first three are right whatever the unchecked parts were doing, and a second is unknown only if those parts could change how it's counted. Maintenance by itself is never charged, for a service that works when all its parts do.
- **After an unreadable result, it takes a later check to call its part up or down.**
- **A change or a retirement never alters how an earlier second is counted or explained,** and a part that isn't needed in a second can't affect how it's counted, or raise doubt over it.
- **The allowance, the standing and the availability are exactly as described above.** A promise that's called kept has held so far, whatever the unchecked parts were doing. The availability is below 100% just when some time was charged. A broken promise's figure is always below what was promised, and once the month is over, any other's reaches it.
- **Every second of an outage has a true explanation.** It names only parts that had failed, and gives exactly the combinations of them that were enough. Unknown time names just the parts that had no usable check. An outage has a strip for just the parts that were needed during it.
- **A cell of a strip stands for the worst of its seconds in service,** and no second falls between two cells.
- **The board knows when the checks begin late,** and when the services or the month change, the selection stays with its service if that's still on the wall.

These things are only tested:

- **Parsing the two files** is tested by examples and on made-up teams, including which lines are skipped or taken as unreadable results. The whole board is compared with a separate model that judges one second at a time.
- **Following the two files** is tested as they're edited, replaced or can't be read, and as the checks grow or are cut short.
- **The calendar and the keys** are tested, including that keys, edits and the clock all keep the selection in that way, and that keys do the same however close together they arrive.
- **All that's drawn** is tested against the model or by examples. That includes the words of needs and causes, the period that each strip covers, what a part's strip shows, and the order of the parts.
- **Speed and memory** are tested by scripts that run the built program on large files. They allow a wide service a megabyte for each part.

Nothing proves that the program can't panic. Indexes and arithmetic are checked as it runs.
