# Notes

## Open questions about the spec
- **Does a check that's dated in the future count as where the checks begin?** For now it does, as it does in the count at the foot. So a file with only such checks says `Checks begin` with that time, and not `No checks yet.`

## Rules that must always hold
1. No second is charged twice, however many failures overlap, and no second goes uncounted.
2. A service is down only when its working parts can't meet its stated needs.
3. Time without enough checks to decide is reported as unknown. It's never charged, and never passed off as up.
4. Maintenance by itself never costs allowance. It never excuses an outage that it wasn't enough to cause, or hides a failure that would have been an outage anyway.
5. The parts that are blamed for an outage really had failed, and really were enough to cause it.
6. The figures depend on which checks the file holds, and not on their order or on when they arrived. They come to what a restart on the same files would show.
7. A promise is never called kept if the unknown time could hide enough charged time to break it.

## Other rules
- Maintenance doesn't shorten the month: the allowance is a share of all of it.
- Times are cut to whole seconds. Two checks of a part that disagree in the same second leave it unknown until its next check.
- A check says nothing about the time before it, so a month is unknown until its checks begin. A check that's dated in the future takes effect when its time comes.
- Maintenance doesn't stand in for checks: unchecked time in a window is still unknown, and a service that keeps working through one is up.
- A second in which a service is broken is planned only if the parts that are down in maintenance are enough to break it by themselves, and the failures outside maintenance aren't. Otherwise it's down. It's unknown just when the unchecked parts could change how it's counted.
- Charged time is blamed only on the known failures outside maintenance, if those were enough by themselves. Otherwise its cause names the parts in maintenance too, as that of planned time does.
- An unknown second doesn't count toward "in doubt" if every part of the service that's outside maintenance is known to be up. It's still unknown in every total, strip and list, and its explanation adds `In maintenance, so not held against the promise`.
- An outage that overruns its window is listed as two, one planned and one charged. One that crosses the end of a month is shared between the months.
- A service's maintenance doesn't excuse other services that use the same parts.
- Unknown time is explained by every part of the service that had no usable check, even one that couldn't have changed the verdict.
- A cause can list a part twice, as in `2 of (power, power, spare)`, if it broke two of the choices. It counts once for each.
- A cell of a strip shows the worst second in it: down, then unknown, then planned, then up.
- The pages are laid out for 80 by 24 or more. The line that says what a service needs gets at most a fifth of the page, and ends in `…` if it's longer.
- A line of checks counts once its newline is written. One that can't be read, or that names a part which no service needs, is skipped, and the foot of the screen says so.
- If the earliest check that counts, of any part, is more than the trust period after the start of the month on show, the foot of every page says `Checks begin 2026-12-20 08:00:00 UTC. Earlier time is unknown.`, with that check's time. If no check counts, it says `No checks yet.` Each warning has a row of its own.
- If the checks file is replaced, cut short or rewritten, the board forgets its checks and reads it again, so rotating the file loses that history. New lines show within half a second. Any other change shows within a minute, even while the file grows, since the board compares the whole file with what it has read every 20 seconds.
- If the checks file becomes unreadable, the board warns, keeps what it has and tries again. At the start, that's an error, as is any mistake in the services file. The checks can't come from a pipe.
- The services file is read once, at the start.
- Names are made of ASCII letters, digits and `- _ . : / +`. A name after `needs` is always a part, even if a service has the same name.
- Mixing `and` with `or` takes parentheses, which can nest about 500 deep. `N of (…)` can't list the same choice twice, though `a and b` and `b and a` count as two.
