# Balanced Sales Territories

A command that draws compact sales territories with even workloads. It gives each representative a
distance handicap, and raises or lowers it until the workloads fit. Then it rounds to whole accounts
and repairs the result with moves and swaps. It prints the territories, travel totals, the accounts
that change hands and any imbalance that remains.

    stet build
    tmp/main examples/accounts.csv examples/reps.csv
    tmp/main examples/accounts.csv examples/reps.csv --band 10 --out tmp/plan.csv

The first run's report begins:

    Balanced: every workload is within 5% of its share.
    14 accounts (1 locked), 3 representatives.

    Territories
    Rep   Accounts  Capacity  Workload  Off share  Handicap km  Travel km
    Ann          5       400       355      -3.5%        +54.8      657.8
    Bob          6       400       380      +3.3%        -45.7     1162.9
    Cleo         3       200       185      +0.5%          0.0      356.9

- A **share** is all the work, divided in proportion to capacity. `--band` is how far a workload may
  be from it, in percent. A wider band means less travel.
- A **handicap** is added to every distance from that base. Ann is near too much work, so accounts
  count as 54.8 km farther from her than they are.
- **Travel** is the great-circle distance from the base to each account, one way. The plan tries to
  minimize its average weighted by workload, since more work means more visits.
- `--out` saves a CSV with each account's `id`, `rep`, `previous_rep` and `km`.
- The exit code is 0 for a balanced plan, 1 for one that isn't, 2 for bad input and 3 if output
  couldn't be written.

On four cores, 20,000 accounts and 100 representatives take about 2 seconds. 100,000 and 500 take
15 to 25 seconds, and 560 MB.

## Input
Both files are UTF-8 CSV with a header row, and the columns may be in any order.

| File | Column | Holds |
|-|-|-|
| both | `id` | a unique name |
| both | `lat`, `lon` | the account's location or the representative's base, in degrees |
| representatives | `capacity` | how much work they can take, in the same unit as workloads |
| accounts | `workload` | hours, visits or any other measure of work |
| accounts | `customer` (optional) | accounts with the same customer are branches, and stay together |
| accounts | `rep` (optional) | who has the account today |
| accounts | `locked` (optional) | `yes` if it has to stay with `rep` |

## What's proved, and what's tested
These are proved of every plan, for the accounts and representatives as they were read:
- Every account has exactly one representative.
- A locked account never moves, and the branches of one customer stay together.
- A customer with no work, wholly with one representative who has capacity, never leaves for a base
  that's no nearer, on average over its branches. Working out that distance is only tested, and so is
  the margin that a move has to save.
- Nor does a customer with work, wholly with one representative, if both representatives would be
  within the band without that move. Its distance is weighted by its branches' work, and again the
  distance and the margin are only tested.
- A plan is judged balanced exactly when every workload is within the band, in exact arithmetic. The
  representatives who are found to be outside it are exactly those who are.
- The accounts that are found to change hands are exactly those whose representative changes.

It's also proved that the planner refuses a list exactly when two branches of one customer are
locked to different representatives.

Two rules are checked on every run: each chosen representative is on the team, and someone with a
capacity of 0 gets only the customers that are locked to them. It's proved that no plan breaks
either, since the program would stop first. That the search never makes it stop is only tested.

The rest is only tested: reading the files, printing the report and `--out`, the exit code, that an
input is never replaced, distances, and that the search ends with a good plan. The search is a
heuristic, so "NOT balanced" means that it found no balanced plan, and not that there's none. The
tests require it to:
- balance at least 98% of small random cases that can be balanced, as found by trying every plan
- come within 1% of a lower bound on weighted travel, on maps of 1,000 accounts
- give a balanced plan with no more weighted travel, if today's is balanced and keeps branches
  together
