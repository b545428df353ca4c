# Notes

## Open questions about the spec
None.

## Rules that must always hold
1. No second is charged twice, however many failures overlap, and every second in service so far is counted exactly once. No other second is.
2. A service is down only when its working parts can't meet its stated needs.
3. Time without enough checks to decide is reported as unknown. It's never charged, and never passed off as up.
4. Maintenance by itself never costs allowance. It never excuses an outage that it wasn't enough to cause, or hides failures of parts outside maintenance that were enough by themselves. A window excuses the seconds inside it, even of a failure that began earlier.
5. The parts that are blamed for an outage really had failed, and really were enough to cause it.
6. The figures and explanations depend on which checks the file holds, and not on their order or on when they arrived. They come to what a restart on the same files would show, after any good edit of the services file too.
7. A promise is never called kept if the unknown time could hide enough charged time to break it.
8. Adding a change, or a retirement, never alters how any earlier second is counted or explained.
9. A service with any charged time in the month never shows 100% available.
10. Once a month is over, a broken promise never shows an availability that reaches what was promised.
11. The availability reads `available at best` whenever any unknown second counts toward "in doubt".
12. A part is never taken to be up, or down, on the word of a check that's no later than an unreadable result for it, once that result's time has come.
13. The same keys lead to the same page, whether or not the board is busy.

## Other rules
These are the ones that neither SPEC.md nor README.md gives.

### Counting
- Times are cut to whole seconds. A check says nothing about the time before it, so one that's dated in the future waits for its time. Two checks of a part that disagree in the same second leave it unknown until its next check.
- A service is already out of service in the second of its retirement. Time out of service is in no list, and raises no doubt, but a change may be dated in it.
- The allowance is rounded down. The seconds that it's a share of include those still to come, and those in maintenance.
- Checks count, and maintenance may be given, for any part that any needs name, past or future. A service's window covers whatever it needs in each second, and doesn't excuse other services that use those parts.
- A window doesn't stand in for checks, so unchecked time in it is unknown. A service that keeps working through one is up.

### Outages and their explanations
- An outage that overruns its window is listed as two, one planned and one charged. One that crosses the end of a month is shared between the months. One that runs across a change stays one, with a new stage only if the explanation differs.
- An explanation names only the parts that were needed in its seconds, in the order of those needs. For unknown time it names each that had no usable check, even one that couldn't have changed the verdict. If that time raises no doubt, it's still unknown in every total, strip and list, and the explanation adds `In maintenance, so not held against the promise`.
- Charged time is blamed only on the known failures outside maintenance, if those were enough by themselves. Otherwise its cause names the parts in maintenance too, as that of planned time does.
- A cause can list a part twice, as in `2 of (power, power, spare)`, if it broke two of the choices. It counts once for each.
- The parts' strips are in the order that they were first needed, and each shows how its part really was all through the outage. So a failure while the part isn't needed is drawn as down, even in the service's window, unless the part has a window of its own.

### The screen
- In a strip, down is worst, then unknown, then planned, then up. A cell is `·` if all its seconds are out of service or still to come.
- The availability is on the wall and on the service's own pages, once one of the month's seconds in service has passed. It keeps its trailing zeros, and gets a row of its own if it doesn't fit after the totals.
- The `needs` line gives those of the service's latest second in service so far in the month on show, which may be this second, or before its launch, those that it will launch with. It gets at most a fifth of the page, and ends in `…` if it's longer.
- A card says `● not in service now` when that's so, whichever month is on show. If no service is in service during that month, the wall says `No services in this month.`, and no other page opens.
- An edit of the services keeps the month, and neither that nor a turn of the month changes the page. But if the selected service is no longer on the wall, the board shows the wall and selects the first. If a late check does away with the selected outage, the next one in time is selected.
- Keys act in order, even those typed while the first month loads. Alt and a key count as Esc and that key. Only `[` or `O` straight after Esc is taken to begin a key such as an arrow.
- Each warning has a row of its own at the foot of every page, and hides no other.

### The checks file
- A line counts once its newline is written. It's an unreadable result only if it begins with a good time and a part that some service ever needs. Any other line that can't be read has no effect on the figures, and nor does one of an unneeded part, until an edit makes that part needed.
- All of those are reported as skipped, and none adds to the number of checks or counts as the earliest. The row for unreadable lines comes before that for unneeded parts, and each has its own count and last line. A line that's both, such as `printer DOWN` after a time, is counted only as unreadable.
- The checks begin late if the earliest, of any part, is more than the trust period after the first second of the month on show in which any service is in service. The foot then says `Checks begin 2026-12-20 08:00:00 UTC. Earlier time is unknown.`, with that check's time, even if it's in the future. It doesn't in a month with no service. If no line counts as a check, it says `No checks yet.`
- If the file becomes unreadable, the board warns, keeps what it has and tries again. Meanwhile, an edit of the services applies to the checks that it has.

### The services file
- If it has a mistake or can't be read, the last good one stays in force, and the foot says `Services file not applied: ` and the reason, until that's put right. At the start, a mistake in it is an error, as is either file that can't be read.
- These are mistakes, reported with their line: a change, launch or retirement of no known service, two changes of one service in the same second, a second launch or retirement, and a retirement that isn't after the launch. The last is reported at the retirement's line.
- A name after `needs` is always a part, even if a service has the same name.
- `N of (…)` can't list the same choice twice, though `a and b` and `b and a` count as two.
