# Balanced Sales Territories

This command helps sales operations staff redraw who covers which customers. You give it your
accounts and your representatives, and it draws compact territories with even workloads. It prints
the territories, the travel, the accounts that change hands and any imbalance that remains.

It gives each representative a distance handicap, and raises or lowers it until the workloads fit.
Then it rounds to whole accounts, and repairs the result with moves and swaps.

## An example
Build the program and run it on the two sample files, from the top of this project:

    stet build
    tmp/main examples/accounts.csv examples/reps.csv

The report begins:

    Balanced: every workload is within 5% of its share.
    14 accounts (1 locked), 3 representatives.

    Territories
    Rep   Accounts  Capacity  Workload  Off share  Handicap km  Travel km
    Ann          5       400       355      -3.5%        +54.8      657.8
    Bob          6       400       380      +3.3%        -45.7     1162.9
    Cleo         3       200       185      +0.5%          0.0      356.9

A **share** is all the work, divided in proportion to capacity. A **handicap** is added to every
distance from that base: Ann is near too much work, so accounts count as 54.8 km farther from her
than they are. **Travel** is the great-circle distance from the base to each account, one way. The
plan tries to keep its average low, weighted by workload, since more work means more visits.

If the plan isn't balanced, the report's last table says how far each person is "Outside by". The
exit code is 0 for a balanced plan, 1 for one that isn't, 2 for bad input and 3 if output couldn't
be written.

## The input files
The first file lists the accounts, and the second the representatives. Both are UTF-8 CSV with a
header row, and the columns may be in any order.

| File | Column | What it holds |
|-|-|-|
| both | `id` | a unique name |
| both | `lat`, `lon` | the account's location or the representative's base, in degrees |
| accounts | `workload` | hours, visits or any other measure of work |
| accounts | `customer` (optional) | a name that the branches of one customer share, so that they stay together |
| accounts | `rep` (optional) | who has the account today |
| accounts | `locked` (optional) | `yes` if the account has to stay with `rep` |
| representatives | `capacity` | how much work they can take, in the same unit as workloads |

Customers' and representatives' names match in any case, and any run of white space inside one
counts as a single space. Turkish `i`, `ı`, `I` and `İ` are one letter, but other accents count.
Account ids have to match exactly.

## Options
    tmp/main examples/accounts.csv examples/reps.csv --band 10 --out tmp/plan.csv
    tmp/main examples/accounts.csv examples/reps.csv --max-moves 4 --protect 70

**`--band 10`** lets a workload be 10% from its share, in place of 5%. A wider band usually means
less travel.

**`--out FILE`** also saves the plan, balanced or not, as a CSV with each account's `id`, `rep`,
`previous_rep` and `km`.

**`--max-moves 20`** lets at most 20 accounts change hands, and `--max-moves 7.5%` that part of all
the accounts, rounded down. Some moves are *forced*, to gather a customer's branches or to cover
accounts that nobody can keep, and a limit below those is refused. If the usual plan is within the
limit, you get that plan. Otherwise the limit outranks balance. The report gains two tables, which
compare the plan with the usual one and give each representative's gains and losses.

**`--protect 70`** treats every account whose own workload is 70 or more as locked to whoever has it
today, unless they've departed or have a capacity of 0. So protection outranks balance too. A
cut-off that would hold branches of one customer with different people is refused, and the message
names two of them. Raise the cut-off, or give those branches the same `rep`.

## Known limits
- **A misspelled `rep` counts as departed,** so `Anne` for `Ann` takes away a key account's
  protection. The same slip on a locked account is refused.
- **Names that look alike can be two customers,** with no warning: `Acme` with and without an
  invisible character, `Macy's` and `Macy’s`, or `Οδός` and `ΟΔΟΣ`, whose capitals drop the accent.
- **Any text in `customer` is a name,** so all the accounts marked `N/A` go to one representative.
  Leave the cell blank instead.
- **Two stray quotes in one column swallow the rows between them,** even locked ones, as one
  account. Only the report's count of accounts shows it.
- **If every account is at a base,** as with places looked up by city, the margin that keeps
  accounts from changing hands for a trifle is next to nothing. Many may move for no gain, unless
  you set `--max-moves`.
- **A very long list takes time and memory.** On four cores, 100,000 accounts and 500
  representatives take 15 to 50 seconds and up to 900 MB. A limit on moves, or large customers that
  compete for room, can make a run take a few times as long.

## When the search may miss a plan
The search is a heuristic, so **"NOT balanced" means that it found no balanced plan, and not that
there's none.** It may miss one when each representative has only a few customers of very uneven
size, when many large customers compete for little room, when the band is very narrow, or when
`--max-moves` barely allows one. Then try another band or limit, or lock a large account to someone
who has room for it.

Of 300 test lists that can be balanced, it misses 1 at a band of 5% and 19 at 2%. All of those have
three very uneven accounts for each person. With 30 such people, it misses most plans at 2%.

A plan may not have the least imbalance or the least travel either, and there's no bound on the
excess. At least 90% of the tests' short lists get the least travel, but a rare short list gets
twice as much. A higher limit on moves doesn't always give a better plan.

## What's proved, and what's only tested
The proofs start from the lists as they were read, and cover the runs that finish. **It's proved
that:**
- Every account has exactly one representative, locked and protected accounts never move, and the
  branches of one customer stay together.
- A plan's report says "Balanced" exactly when every workload is within the band, and the exit code
  agrees unless output fails. Everyone outside the band is listed.
- The report and `--out` are about the same plan. The tables give each representative's true
  workload, gains and losses add up to it, and the accounts listed as changing hands are exactly
  those that do. The CSV has a row for each account, with its representative.
- A customer goes to someone who has none of it only if they're nearer than everyone with capacity
  who has a branch, or if giving it back would leave one of the two outside the band. The second
  reason never moves a customer with no work.
- `--protect` protects just the accounts described above. If no account reaches the cut-off, the
  plan is drawn from the same lists as without it.
- Once the files are read, a list is refused only for locks or protection that would split a
  customer, which are always refused, or for a limit on moves that no plan could meet.
- Nothing is saved but `--out`, and only after the system has said that it's neither input file.

**Three rules are checked on every run.** Everyone who gets an account is on the team, and gets only
locked customers if their capacity is 0. No more accounts change hands than the limit. If no move is
forced, the total of "Outside by" is no more than today's. It's proved that the program would stop
rather than break one of these, and only tested that it never has to.

**Everything else is only tested.** That includes:
- reading the files and the command line, and matching names, which decides who has an account today
  and which accounts are branches
- distances, handicaps, writing figures as digits, the rest of the report, the wording of refusals,
  and that `--out` reaches the disk whole
- that you get the usual plan if it's within the limit, and that protecting accounts gives the same
  plan as locking them
- the finer rules in [NOTES.md](NOTES.md), such as the 2% that a move has to save, and how a shared
  office or a shortfall is divided
- how good the plan is, how long it takes, and that the program never crashes or hangs

`stet prove` checks the proofs, and `stet test --scripts` runs the tests.
