# Notes

## Open questions about the spec
- **Is an outage charged if maintenance took away the spare?** Say two of three web servers are needed, one is off for planned work, and a second fails. For now that's planned time: a second is charged only if the unplanned failures would have been enough by themselves.
- **Whose month is it?** For now, months and days are those of UTC.
- **Does maintenance shorten the month?** For now it doesn't: the allowance is a share of the whole calendar month.

## Rules that must always hold
1. No second is charged twice, however many failures overlap, and no second goes uncounted.
2. A service is down only when its working parts can't meet its stated needs.
3. Time without enough checks to decide is reported as unknown. It's never charged, and never passed off as up.
4. Planned maintenance costs no allowance, and never hides a failure that would have been an outage anyway.
5. The parts that are blamed for an outage really had failed, and really were enough to cause it.
6. The figures depend on which checks the file holds, and not on their order or on when they arrived.
