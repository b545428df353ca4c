# Uptime Allowance Board

A full-screen status wall that counts down how much downtime each service may still have this month, and shows the availability that it has reached. It allows for redundant parts and planned maintenance, draws a strip for each day, and shows which failed parts were enough to cause each outage.

## Try it

    stet build
    python3 demo/make.py tmp/demo
    tmp/main tmp/demo/services.txt tmp/demo/checks.log

| Key | What it does |
|-|-|
| Up, Down | select a service or an outage |
| Enter | list the service's outages, and explain the selected one |
| Tab | move between that list and the explanation, to scroll it |
| d | show each day as a strip of 24 hours |
| u | list the unknown time, with the parts that lacked checks |
| Left, Right | turn the month |
| Esc | go back to the wall |
| q | quit |

## The two files

The first describes the services. In both files, `#` starts a comment.

    trust checks for 3m    # how long a check is believed. The default is 5m

    service shop promises 99.9% needs db and 2 of (web1, web2, web3)
    service search promises 99.5% needs (index1 or index2) and db

    maintenance of part db from 2027-01-03T02:00:00Z to 2027-01-03T03:00:00Z
    maintenance of service search from 2027-01-09T22:00:00+01:00 to 2027-01-09T23:00:00+01:00

    launch shop at 2026-12-10T00:00:00Z
    change shop at 2026-12-15T00:00:00Z needs db2 and 2 of (web1, web2, web3)
    retire search at 2027-03-01T00:00:00Z

To replace a part, add a `change`, since editing the service's own line would judge its past by the new needs too. Times may be past or future, and the statements may be in any order. Edits show within five seconds, plus the time that it takes to start and to turn to the month on show. If one has a mistake, the board keeps the last good file, and says why at the foot of the screen. The services can't be piped in on standard input, which is where the keys come from.

The second has the health checks, in any order. The board reads new lines as they're added, and sees a correction anywhere in the file within a minute. It goes only by what the file holds, so the foot of the screen warns if the checks begin late in the month, as they do once the file is rotated.

    2027-01-06T05:00:00Z db up
    2027-01-06T05:00:00Z web1 down

A late check costs nothing to the services that don't need its part. Each one that does is judged again from the check's time, or from the start of the month on show if that's later, and keys wait meanwhile. So if many wide services need the part, an old check can take as long as turning to the month: about 8 seconds for 20 services of 100 parts that are often checked late. Lines that are added together pay that once.

If a result is anything but `up` or `down`, as in `db DOWN` or `db down timeout`, the board doesn't guess. The part is unknown from that second until its next good check in a later second. The foot of the screen counts unreadable lines apart from those of parts that no service needs.

## How a second is counted

Only the seconds from a service's launch up to its retirement are counted, and its allowance is a share of those that are in the month. Each is judged by the needs that were in force then.

- **Up:** the parts that are known to work meet the service's needs.
- **Planned:** the parts that are down in maintenance are enough to break it by themselves, and the failures outside maintenance aren't.
- **Down:** it's broken in any other way, such as by a failure while the spare is in maintenance. Only these seconds are charged.
- **Unknown:** the answer depends on a part that has no recent check, or none since an unreadable result.

A promise is **kept** until its allowance is overspent, and then it's **broken**. It's **in doubt** if there's more unknown time than allowance left, leaving out the time when every part outside maintenance was known to be up.

After its totals, a card gives the service's **availability**: the share of the month's seconds in service so far that weren't charged. It's rounded down to three decimal places, or to as many as the promise shows if that's more.

    down 30m 00s · planned 0s · unknown 0s · 99.932% available

Neither planned nor unknown time lowers it. So if there's any unknown time of the kind that can put a promise in doubt, it reads `99.932% available at best`.

Months and days are those of UTC. NOTES.md has the finer rules.

## What's proved, and what's only tested

These are proved for any needs, changes, checks and maintenance. The proofs start from the services and checks as they were parsed, so they know nothing of a skipped line, unless it's an unreadable result. They take each check as true until it expires, or another contradicts it or can't be read. They stop short of the screen: its words, digits, shapes and colors are only tested. Below, *doubtful time* is the unknown time, leaving out that when every part outside maintenance was known to be up.
- **The figures match the checks that have been read.** After late checks, a jump of the clock, a turn of the month or a switch to edited services, each service's outages, totals and present state are what judging each second afresh would give. Each update takes in all those checks. None is lost, except when the board forgets them all to read the file again. How soon a new line shows, and that a late one holds up no other service, are only tested.
- **After an unreadable result, it takes a later check to call its part up or down.** Which lines are read as such results is only tested.
- **No second is counted twice or left out.** Up, down, planned and unknown each total just the seconds in service of that kind, and the four add up to the month's seconds in service so far. No second outside those is in an outage. The board has figures for just the services that are in service at some time in the month.
- **A change or a retirement never alters how an earlier second is counted or explained.** A retirement does shrink its month's allowance, so earlier downtime may then break the promise. A change is in force from its own second until the next change, in whatever order they're added. The checks of a part that isn't needed in a second can't affect how it's counted, or make it doubtful.
- **Up, down, planned and unknown mean what the list above says.** The first three are right whatever the unchecked parts were really doing. A second is unknown only if those parts really could change how it's counted. Maintenance by itself is never charged, for a service that works when all its parts do, and it never excuses an outage that it wasn't enough to cause.
- **The order of checks doesn't matter,** and nor does when they arrived. The same checks give the same outages and totals.
- **The allowance and what remains of it are exact** to the second, for the month's time in service, and only down time is charged. A promise is broken just when the down time exceeds the allowance. It's kept just when the down and doubtful time together fit in the allowance. So a promise that's called kept has held so far, whatever the unchecked parts were doing.
- **The availability is the uncharged share of the time in service so far, rounded down** to three decimal places, or to more if the promise has more. There's a figure as soon as one second in service has passed. It's below 100% just when some time was charged, and it's "at best" just when there's doubtful time. A broken promise's figure is always below what was promised. Once the month is over, the figure of a promise that's kept or in doubt is at least what was promised.
- **Every second that's down or planned has a cause.** It names only parts that had failed, and gives exactly the combinations of them that were enough. Charged time is blamed on a part in maintenance only if the known failures outside it weren't enough.
- **An outage's stages cover all of it,** and a stage's explanation holds for every second in it, even after late checks. Of the parts that were needed, an outage lists as down for maintenance just those that were. Unknown time names just those that had no usable check, and says whether it's doubtful. There's a strip for just the parts that were needed at some time in the outage. What a part's strip shows, and the order of the parts, are only tested.
- **The board knows when the checks begin late:** just when it has none, or the earliest comes more than the trust period after the month's first second in service, of any service. One early check of any part is enough to stop the warning, so history can be missing without one.
- **The selection follows its service's name** when the board's services or month change, and the page stays. If the service is gone, the board goes back to the wall and selects the first. That keys, edits and the clock all go this way is only tested.
- **A cell of a strip stands for the worst of its seconds in service,** so a cell with unknown time is never up. Each cell covers its own share of the strip's time, with no second left out. Which period a page's strip covers is only tested.

These are only tested:
- **Reading both files,** from made-up teams and by examples. The whole board is compared with a second-by-second model that shares no code with it, as checks arrive in any order and the clock jumps.
- **Following the checks file** as it grows, is edited anywhere, is cut short or replaced, or can't be read. An edit that leaves no other sign is found by a 64-bit hash of the file, which someone could fool on purpose.
- **Following the services file:** noticing an edit, keeping the last good file, and reading the checks again so that the figures come to those of a restart. A file that's caught half written is taken as it is until the next look, half a second later.
- **The calendar:** where months and days begin and end, and which month is shown.
- **The words of needs and causes,** which are read back and tried on every combination of failures, for made-up teams.
- **All that's drawn.** The wall's cards and the list of outages are compared with the model, and the rest with examples, which include the `needs` line, and services with many parts and long names.
- **Keys** that arrive together, or while a month loads, lead to the same screen as keys that are each drawn before the next.
- **Speed.** One script runs a month of two million checks for 20 services through the built program, which takes about a second and 70 MB. Another checks that keys and new checks stay cheap on every page, for services of 100 parts. A third corrects a growing file of two million checks in place. Looking for such edits takes about 25 ms every 20 seconds, and once one is found, keys wait while the file is read again, as at the start. They do after an edit of the services too. A fourth script gives 20 services a change on each day of a month of two million checks, while the board runs, which takes under a second. A fifth adds late checks beside 20 services of 100 parts that don't need them. A sixth adds three years of nightly windows before a month or after it, which add next to nothing to its time. Turning to a month, or opening an outage that lasts one, takes about 1.5 seconds for a service of 200 parts that are often checked late.
- **Memory.** A script opens every page of a month whose explanation changes every few seconds, and allows a megabyte for each part. It takes about 40 MB for a service of 200 parts, and 80 MB for one of 500.

Nothing proves that the program can't panic. Indexes and arithmetic are checked as it runs, such as that a need refers only to the parts that it named.
