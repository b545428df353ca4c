# Notes

## Open questions about the spec
None.

## Rules that must always hold
1. No second is charged twice, however many failures overlap, and every second in service so far is counted exactly once. No other second is.
2. A service is down only when its working parts can't meet its stated needs.
3. Time without enough checks to decide is reported as unknown. It's never charged, and never passed off as up.
4. Maintenance by itself never costs allowance. It never excuses an outage that it wasn't enough to cause, or hides failures of parts outside maintenance that were enough by themselves. A window excuses the seconds inside it, even of a failure that began earlier.
5. The parts that are blamed for an outage really had failed, and really were enough to cause it.
6. The figures and explanations depend on which checks the file holds, and not on their order or on when they arrived. They come to what a restart on the same files would show, after any good edit of the services file too.
7. A promise is never called kept if the unknown time could hide enough charged time to break it.
8. Adding a change, or a retirement, never alters how any earlier second is counted or explained.
9. A service with any charged time in the month never shows 100% available.
10. Once a month is over, a broken promise never shows an availability that reaches what was promised.
11. The availability reads `available at best` whenever any unknown second counts toward "in doubt".
12. A part is never taken to be up, or down, on the word of a check that's no later than an unreadable result for it, once that result's time has come.
13. The same keys lead to the same page, whether or not the board is busy.

## Other rules
- Each second is judged by the needs in force: those of the latest change at or before it, or else those of the service's line. Only the parts that they name can be in its explanation, in their order, or decide whether it raises doubt.
- Checks count, and maintenance may be given, for any part that any needs name, past or future. A service's window covers whatever it needs in each second.
- An outage that runs across a change stays one outage, with a new stage only if the explanation differs. It has a strip for each part that was needed at some time during it, in the order that they were first needed.
- A part's strip shows how it really was all through the outage. The service's window doesn't cover it while it isn't needed, so a failure then is drawn as down, unless the part has a window of its own.
- The `needs` line gives those in force in the service's latest second in service so far, in the month on show. While it's in service in the present month, that's this second. Before its launch, the line gives those that it will launch with.
- A service is in service from its launch, up to but not including its retirement. Other seconds are in no total or list, and raise no doubt. A change may be dated outside that time.
- The allowance is the promise's share of all the month's seconds in service, past and to come, rounded down. Maintenance doesn't shorten them.
- A card's availability is the share of the month's seconds in service so far that weren't charged. It's rounded down to three decimal places, or to as many as the card's promise shows if that's more, and trailing zeros stay. There's no figure until one such second has passed.
- The availability follows the totals, on the wall and on the service's own pages. If it doesn't fit there, it gets a row of its own.
- A card says `● not in service now` when that's so, whichever month is on show. A service with no second in service in that month is left off the wall. If none remains, the wall says `No services in this month.`, and no other page opens.
- The selection follows the service's name, through an edit or a turn of the month. If that service isn't on the wall any more, the board shows the wall and selects the first.
- Keys act in order, however close together they arrive, even those typed while the first month loads. So Alt and a key count as Esc and that key. Only `[` or `O` straight after Esc is taken to begin a key such as an arrow.
- Times are cut to whole seconds. Two checks of a part that disagree in the same second leave it unknown until its next check.
- A check says nothing about the time before it, so a month is unknown until its checks begin. A check that's dated in the future takes effect when its time comes.
- Maintenance doesn't stand in for checks: unchecked time in a window is still unknown, and a service that keeps working through one is up.
- A second in which a service is broken is planned only if the parts that are down in maintenance are enough to break it by themselves, and the failures outside maintenance aren't. Otherwise it's down. It's unknown just when the unchecked parts could change how it's counted.
- Charged time is blamed only on the known failures outside maintenance, if those were enough by themselves. Otherwise its cause names the parts in maintenance too, as that of planned time does.
- An unknown second doesn't count toward "in doubt" if every part of the service that's outside maintenance is known to be up. It's still unknown in every total, strip and list, and its explanation adds `In maintenance, so not held against the promise`.
- An outage that overruns its window is listed as two, one planned and one charged. One that crosses the end of a month is shared between the months.
- A service's maintenance doesn't excuse other services that use the same parts.
- Unknown time is explained by every part of the service that had no usable check, even one that couldn't have changed the verdict.
- A cause can list a part twice, as in `2 of (power, power, spare)`, if it broke two of the choices. It counts once for each.
- A cell of a strip shows the worst second in it: down, then unknown, then planned, then up. It ignores seconds that are out of service or still to come, and is `·` if it has no others.
- The pages are laid out for 80 by 24 or more. The line that says what a service needs gets at most a fifth of the page, and ends in `…` if it's longer.
- A line of checks counts once its newline is written. One that can't be read, or that names a part which no service ever needs, is skipped, and the foot of the screen says so. It counts once an edit makes that part needed.
- A line that begins with a good time and a part that some service ever needs, but whose rest, without any comment, isn't just `up` or `down`, is an unreadable result. It's still reported as skipped, and it doesn't add to the number of checks, or count for `Checks begin` or `No checks yet.`
- The foot has a row for unreadable lines, and then one for lines of unneeded parts, each with its own count and last line. A line that's both, such as `printer DOWN` after a time, is counted only as unreadable.
- If the earliest check that counts, of any part, is more than the trust period after the first second of the month on show in which any service is in service, the foot of every page says `Checks begin 2026-12-20 08:00:00 UTC. Earlier time is unknown.`, with that check's time, even if it's in the future. It doesn't in a month with no service. If no check counts, it says `No checks yet.` Each warning has a row of its own.
- If the checks file is replaced, cut short or rewritten, the board forgets its checks and reads it again, so rotating the file loses that history. New lines show within half a second, plus the time to judge again the services that need their parts at or after their times, in the month on show. Any other change shows within a minute, even while the file grows, since the board compares the whole file with what it has read every 20 seconds.
- If the checks file becomes unreadable, the board warns, keeps what it has and tries again. At the start, that's an error, as is any mistake in the services file. The checks can't come from a pipe.
- Any edit or replacement of the services file shows within five seconds, plus the time that starting and turning to the month on show take, and the month and page stay. If the checks can't be read just then, the edit applies to the checks that the board has, until they can.
- If the services file has a mistake or can't be read, the board keeps the last good one, and the foot of every page says `Services file not applied: ` and the reason, until that's put right. It hides no other warning. Services that came from a pipe are read once, at the start, and that pipe can't be standard input.
- These are mistakes, reported with their line: a change, launch or retirement of no known service, two changes of one service in the same second, a second launch or retirement, and a retirement that isn't after the launch. The last is reported at the retirement's line.
- Names are made of ASCII letters, digits and `- _ . : / +`. A name after `needs` is always a part, even if a service has the same name.
- Mixing `and` with `or` takes parentheses, which can nest about 500 deep. `N of (…)` can't list the same choice twice, though `a and b` and `b and a` count as two.
