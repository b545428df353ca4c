# Uptime Allowance Board

A full-screen status wall that counts down how much downtime each service may still have this month. It allows for redundant parts and planned maintenance, draws a strip for each day, and shows which failed parts were enough to cause each outage.

## Try it

    stet build
    python3 demo/make.py tmp/demo
    tmp/main tmp/demo/services.txt tmp/demo/checks.log

| Key | What it does |
|-|-|
| Up, Down | select a service or an outage |
| Enter | list the service's outages, and explain the selected one |
| Tab | move between that list and the explanation, to scroll it |
| d | show each day as a strip of 24 hours |
| u | list the unknown time, with the parts that lacked checks |
| Left, Right | turn the month |
| Esc | go back to the wall |
| q | quit |

## The two files

The first describes the services. In both files, `#` starts a comment.

    trust checks for 3m    # how long a check is believed. The default is 5m

    service shop promises 99.9% needs db and 2 of (web1, web2, web3)
    service search promises 99.5% needs (index1 or index2) and db

    maintenance of part db from 2027-01-03T02:00:00Z to 2027-01-03T03:00:00Z
    maintenance of service search from 2027-01-09T22:00:00+01:00 to 2027-01-09T23:00:00+01:00

The second has the health checks, in any order. The board reads new lines as they're added.

    2027-01-06T05:00:00Z db up
    2027-01-06T05:00:00Z web1 down

## How a second is counted

- **Up:** the parts that are known to work meet the service's needs.
- **Down:** failures outside maintenance are enough to break it. Only these seconds are charged.
- **Planned:** it's broken, but would work if it had the parts that are in maintenance.
- **Unknown:** the answer depends on a part that has no recent check.

A promise is **kept** until its allowance is overspent, and then it's **broken**. It's **in doubt** if there's more unknown time than allowance left. Months and days are those of UTC. NOTES.md has the finer rules.

## What's proved, and what's only tested

These are proved of the calculation, for any needs, checks and maintenance:
- No second is counted twice or left out. When a period is judged from a set of checks, each total is the number of seconds with that verdict, and the four add up to the period.
- A verdict of up, down or planned means what the list above says, whatever the unchecked parts were really doing. Nothing is unknown while every part has a check to go by.
- A part's health depends only on which checks it has, and not on their order.
- Every second that's down or planned has a cause. It names only parts that had failed, and gives exactly the combinations of them that were enough. Charged time is never blamed on a part in maintenance.
- The allowance is the most whole seconds of downtime that keep the promise.

These are only tested: reading both files, following the checks as they grow, judging the right seconds again after a late check or a clock change (against a second-by-second model), where months begin and end, the remaining allowance and the promise's standing, and all that's drawn, including the wording of causes. One script runs a month of two million checks for 20 services through the built program, which takes about a second and 70 MB.
