# Notes

## Open questions about the spec
- **Is an outage charged if maintenance took away the spare?** Say two of three web servers are needed, one is off for planned work, and a second fails. For now that's planned time: a second is charged only if the unplanned failures would have been enough by themselves.
- **Whose month is it?** For now, months and days are those of UTC.
- **Does maintenance shorten the month?** For now it doesn't: the allowance is a share of the whole calendar month.
- **Should checks that are paused for maintenance put a promise in doubt?** For now they do. Three unchecked hours in a service's own window leave a 99.9% promise "in doubt" all month, though they could never be charged. The standing could leave such time out.
- **Should rotating the checks file give the allowance back?** For now it does, with no warning: a promise that was "broken" becomes "in doubt", with its whole allowance left. The board could keep the old checks until it's restarted, or read rotated files too.
- **Are checks ever corrected in place?** For now the file is taken to grow or be replaced. A correction of the same length, far from the end of a busy file, is missed until a restart, which breaks rule 6. Seeing it would mean reading the whole file again from time to time.

## Rules that must always hold
1. No second is charged twice, however many failures overlap, and no second goes uncounted.
2. A service is down only when its working parts can't meet its stated needs.
3. Time without enough checks to decide is reported as unknown. It's never charged, and never passed off as up.
4. Planned maintenance costs no allowance, and never hides a failure that would have been an outage anyway.
5. The parts that are blamed for an outage really had failed, and really were enough to cause it.
6. The figures depend on which checks the file holds, and not on their order or on when they arrived.

## Other rules
- Times are cut to whole seconds. Two checks of a part that disagree in the same second leave it unknown until its next check.
- A check says nothing about the time before it, so a month is unknown until its checks begin. A check that's dated in the future takes effect when its time comes.
- Maintenance doesn't stand in for checks: unchecked time in a window is still unknown, and a service that keeps working through one is up.
- If a service is broken by maintenance, and unchecked parts would decide whether it would have been broken anyway, that time is unknown.
- An outage that overruns its window is listed as two, one planned and one charged. One that crosses the end of a month is shared between the months.
- A service's maintenance doesn't excuse other services that use the same parts.
- Unknown time is explained by every part of the service that had no usable check, even one that couldn't have changed the verdict.
- A cause can list a part twice, as in `2 of (power, power, spare)`, if it broke two of the choices. It counts once for each.
- A cell of a strip shows the worst second in it: down, then unknown, then planned, then up.
- The pages are laid out for 80 by 24 or more. The line that says what a service needs gets at most a fifth of the page, and ends in `…` if it's longer.
- A line of checks counts once its newline is written. One that can't be read, or that names a part which no service needs, is skipped, and the foot of the screen says so.
- If the checks file is replaced, cut short or rewritten, the board forgets its checks and reads it again, so rotating the file loses that history. An edit in place is missed only if it leaves the last 4 KB where they were and lines are added before the board next looks, which it does every half second.
- If the checks file becomes unreadable, the board warns, keeps what it has and tries again. At the start, that's an error, as is any mistake in the services file. The checks can't come from a pipe.
- The services file is read once, at the start.
- Names are made of ASCII letters, digits and `- _ . : / +`. A name after `needs` is always a part, even if a service has the same name.
- Mixing `and` with `or` takes parentheses, which can nest about 500 deep. `N of (…)` can't list the same choice twice, though `a and b` and `b and a` count as two.
