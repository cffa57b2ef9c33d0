# Balanced Sales Territories

A command that draws compact sales territories with even workloads. It gives each representative a
distance handicap, and raises or lowers it until the workloads fit. Then it rounds to whole accounts
and repairs the result with moves and swaps. It prints the territories, travel totals, the accounts
that change hands and any imbalance that remains.

    stet build
    tmp/main examples/accounts.csv examples/reps.csv
    tmp/main examples/accounts.csv examples/reps.csv --band 10 --out tmp/plan.csv
    tmp/main examples/accounts.csv examples/reps.csv --max-moves 4
    tmp/main examples/accounts.csv examples/reps.csv --protect 70

The first run's report begins:

    Balanced: every workload is within 5% of its share.
    14 accounts (1 locked), 3 representatives.

    Territories
    Rep   Accounts  Capacity  Workload  Off share  Handicap km  Travel km
    Ann          5       400       355      -3.5%        +54.8      657.8
    Bob          6       400       380      +3.3%        -45.7     1162.9
    Cleo         3       200       185      +0.5%          0.0      356.9

- A **share** is all the work, divided in proportion to capacity. `--band` is how far a workload may
  be from it, in percent. A wider band means less travel.
- A **handicap** is added to every distance from that base. Ann is near too much work, so accounts
  count as 54.8 km farther from her than they are.
- **Travel** is the great-circle distance from the base to each account, one way. The plan tries to
  minimize its average weighted by workload, since more work means more visits.
- If no move is forced, **a plan is never less balanced than today's,** by the total of "Outside by"
  in the report's last table. That outranks travel, wedges and the even spread of a shortfall.
- `--max-moves` limits how many accounts change hands, as the next section describes.
- `--protect` keeps the largest accounts where they are, as the section after that describes.
- `--out` saves a CSV with each account's `id`, `rep`, `previous_rep` and `km`.
- The exit code is 0 for a balanced plan, 1 for one that isn't, 2 for bad input and 3 if output
  couldn't be written.

On four cores, 20,000 accounts and 100 representatives take 2 to 8 seconds. 100,000 and 500 take
15 to 50 seconds, and 560 to 900 MB, depending on the map.

## Limiting the changes of hands
`--max-moves 20` lets at most 20 accounts change hands, and `--max-moves 7.5%` that part of all the
accounts, rounded down. Every branch counts, as do dormant accounts and those whose representative
is blank or departed.

Some moves are **forced**, to gather a customer's branches or to cover accounts that nobody can
keep. A limit below those is refused with exit code 2, and the message says how many there are.

If the usual plan is within the limit, you get that plan. Otherwise a second search looks within the
limit for balance, or else for the least total of "Outside by", and then for the least weighted
travel. **The limit outranks balance,** so the plan may exit with 1. It spends no move on a dormant
customer, and may leave a shared office mixed. The handicaps are still the usual plan's.

The report gains two tables after Travel. "Limit on moves" compares the plan with the usual one, and
"Gains and losses" gives each representative's workload today, and what comes in and goes out.

## Protecting key accounts
`--protect 70` keeps every account whose own workload is 70 or more with the representative who has
it today, and plans the rest around them. The cut-off is written like a workload, and may be 0. An
account isn't protected if its representative is blank, departed or has a capacity of 0.

The plan is the one that you'd get by locking those accounts in the file. So:
- **Protection outranks balance,** and the plan may exit with 1. Protected work counts as locked for
  the handicaps, and in the table of imbalance.
- A protected branch holds its whole customer, and the other branches move to join it.
- With `--max-moves`, those moves are forced, and key accounts are protected in both plans.
- **A cut-off that would split a customer is refused** with exit code 2. That's when a protected
  branch and another that's protected or locked have different representatives. The message names
  two of them. Raise the cut-off, or give those branches the same `rep`.

The report's second line counts the protected accounts. One that's locked counts only as locked.

    14 accounts (1 locked, 5 protected), 3 representatives.

## Input
Both files are UTF-8 CSV with a header row, and the columns may be in any order.

| File | Column | Holds |
|-|-|-|
| both | `id` | a unique name |
| both | `lat`, `lon` | the account's location or the representative's base, in degrees |
| representatives | `capacity` | how much work they can take, in the same unit as workloads |
| accounts | `workload` | hours, visits or any other measure of work |
| accounts | `customer` (optional) | accounts with the same customer are branches, and stay together |
| accounts | `rep` (optional) | who has the account today |
| accounts | `locked` (optional) | `yes` if it has to stay with `rep` |

Customers' and representatives' names match in any case, and any run of white space inside one
counts as a single space. Turkish `i`, `ı`, `I` and `İ` are one letter, but other accents count.
Account ids have to match exactly.

## Known limits
- **A misspelled `rep` counts as departed,** so `Anne` for `Ann` takes away a key account's
  protection. The same slip on a locked account is refused.
- **Names that look alike can be two customers,** with no warning: `Acme` with and without an
  invisible character, `Macy's` and `Macy’s`, or `Οδός` and `ΟΔΟΣ`, whose capitals drop the accent.
- **Any text in `customer` is a name,** so all the accounts marked `N/A` go to one representative.
  Leave the cell blank instead.
- **Two stray quotes in one column swallow the rows between them,** even locked ones, as one
  account. Only the report's count of accounts shows it.
- **If every account is at a base,** as with places looked up by city, the margin that keeps
  accounts from changing hands for a trifle is next to nothing. Many may move for no gain, unless
  you set `--max-moves`.

## What's proved, and what's tested
The proofs start from the accounts and representatives as they were read. They cover the runs that
finish, so that the program never crashes or hangs is only tested.

**Proved of every plan:**
- Every account has exactly one representative.
- A locked or protected account never moves, and the branches of one customer stay together.
- A customer with no work goes to someone new only if they're nearer than everyone with capacity who
  has a branch of it today. Its distance is the average of its branches'.
- A customer with work goes to someone new only for distance or for balance. Take anyone who has a
  branch of it today: either the new representative is nearer, or giving the customer back would
  leave one of the two outside the band. Its distance is weighted by its branches' work.

**Proved of every run:**
- Once the files are read, a list is refused if two branches of one customer are locked or protected
  with different representatives. The only other refusal is of a limit on moves that no plan could
  meet.
- With `--protect`, an account that's as large as the cut-off stays with its representative, if they
  have capacity. No other account is protected.
- If no account is as large as the cut-off, the plan is drawn from exactly the same lists as without
  the option.
- One plan is drawn, and the exit code, the report and `--out` are all about that plan.
- Unless output fails, the exit code is 0 if every workload is within the band, in exact arithmetic,
  and 1 if not. The report begins with "Balanced" or "NOT balanced" to match. A refusal or lost
  output exits with 2 or 3.
- The table of territories has a row for each representative, with their workload.
- The table of changes has one row for each account whose representative changes, and for no other.
  It names the new representative.
- The table of imbalance has one row for each representative outside the band, and for no other,
  with their workload.
- With a limit, the table of gains and losses has a row for each representative. Their workload
  today, plus the work in, less the work out, is their planned workload.
- The CSV for `--out` reads back as one row for each account, with its id, its representative and
  its previous one, once the `'` is taken off any name that a spreadsheet would run as a formula.
- Nothing is saved but `--out`, and that only after the system has said that it's neither input.

**Checked on every run:** each chosen representative is on the team, someone with a capacity of 0
gets only the customers that are locked to them, and no more accounts change hands than the limit.
If no move is forced, the total of "Outside by" is no more than today's, with or without a limit.
It's proved that the program would stop sooner than give a plan that breaks one of these rules. It's
only tested that it never has to, and so that any limit that covers the forced moves gets a plan.

**Only tested:**
- Reading the files and the command line, and which files are refused. That includes matching names,
  which decides which accounts are branches of one customer, and who has each today. It also
  includes that `--max-moves 20` is taken as 20.
- What a refusal says, such as the number of forced moves and the accounts that it names.
- Writing a workload as digits, lining up the tables, and all of the report that isn't named above,
  such as the lists of accounts, the counts, the shares and the travel.
- That the CSV's text is what reaches the file, whole or not at all.
- Handicaps and distances, including the averages by which the rules above say "nearer".
- That a change of hands saves the full margin of 2%, unless balance needs it. That's tested for one
  customer and for two that change places, on drawn maps with up to 30 representatives, and for one
  customer on a list of 20,000 accounts. For a customer that's split today, it's tested on short
  lists. Nothing rules out a needless ring of three or more moves in a plan that had to change.
- That a customer with no work leaves the people who have it only to save that margin on each of
  them, and which of them gets it otherwise.
- That a shared office is cut into wedges: exactly if the band leaves play, and with a few strays
  for teams of 4 at the edge of the band. A larger team at that edge may stay mixed.
- That you get the usual plan if it's within the limit. It's proved that a first plan is kept if it
  fits, but not that this plan, the row "Without it" or the handicaps are what a run without the
  option gives.
- With a limit: who gets a customer with no work.
- That a shortfall is spread in proportion to capacity, and who gets an account that nobody has room
  for.
- With `--protect`: that the plan and the rest of the report are what locking the same accounts by
  hand gives, and the count of protected accounts.
- That large chains or a very heavy account don't make a run far slower.
- That the search ends with a good plan, as the next two sections describe.

One test runs the command on generated files, with 3 representatives and up to 10 accounts. It
compares the exit code, `--out` and every word of the report but the handicaps with a plain model.
Another does the same with a limit on moves. Both try their lists with and without `--protect`.

## How good the search is
The search is a heuristic, so **"NOT balanced" means that it found no balanced plan, and not that
there's none.** It may miss one when:
- each representative has only a few customers, of very uneven size, and the band is narrow. With up
  to 100 customers free to move, it ends by trying plans one by one, but stops after a million
  steps. That covers every plan for 3 representatives and 12 customers, or 5 and 8.
- many large customers compete for little room. One that's too large for its representative is given
  the nearest room, and the list is solved again, up to four times. The room may be the wrong one if
  there are too few small accounts to give in return. Such a list takes a few times as long.
- the band is so narrow, for some or all of the team, that workloads have to add up almost exactly.

Then try another band, or lock a large account to someone who has room for it. If a plan isn't
balanced, its total of "Outside by" may not be the least, since a sliver of balance isn't worth any
amount of travel, and a shortfall is spread only to within half the band.

`test/balanced.py` requires balance of 100 drawn lists with two large offices, and of 700 in which
half-timers have accounts that only others have room for. 200 of those are also run at limits of
1.25 and 2 times the moves that are known to be enough.

The tests plant a balanced plan in lists with 3 to 30 representatives. Of 50 such lists, the search
misses this many, and the tests require that it miss no more:

| Workloads | Accounts for each representative | At a band of 5% | At 2% |
|-|-:|-:|-:|
| 1 to 30 | 3, 5 or 10 | 0 | 0 |
| 1 to 730, most of them small | 3 | 1 | 19 |
| 1 to 730, most of them small | 5 or 10 | 0 | 0 |

Other lists give other figures, and a larger team can do much worse. Measured by hand, 30
representatives with 3 of the uneven accounts each had 9 of 100 plans missed at 5%, and 75 at 2%.

**A balanced plan may not have the least travel, and there's no limit on the excess.** One test
compares the search with trying every plan, on about 200 lists that can be balanced at 5%. They have
only 2 or 3 representatives and 5 to 8 accounts. It requires that:
- all are balanced, and at least 90% get the least weighted travel
- the excess averages under 1%, is above 5% for at most 4% of them, and is always under 26%

That last limit holds only of those lists. Of 2,375 like them, measured by hand, all were
balanced, 97 had more than 5% of extra travel, and the worst had 109%.

The tests also require the search to:
- come within 1% of a lower bound on weighted travel, on three maps of 1,000 accounts and 12
  representatives
- give a balanced plan with no more weighted travel, if today's is balanced and keeps branches
  together, on the small lists above

## How good the search is with a limit
This search is a heuristic too. It may miss a balanced plan for the reasons above, or when the limit
barely allows one. For an account that's too large for its representative, it tries only the nearest
room and the one with most to spare, which can take three times as long. A higher limit can give
more travel than a lower one, and now and then less balance.

`test/limit.py` draws a plan, and then lets the workloads drift, or has one representative leave or
join. It plans again with **half the usual moves**, at a band of 5%. Measured on four cores, every
such plan was balanced:

| Accounts | Team | Lists | Change | Usual moves | More weighted travel | At worst | Time |
|-:|-:|-:|-|-:|-:|-:|-:|
| 2,000 | 25 | 40 | drift | 154 | 0.6% | 1.2% | 1.7× |
| 2,000 | 25 | 40 | leaver | 288 | 1.3% | 3.9% | 1.7× |
| 2,000 | 25 | 40 | joiner | 306 | 1.1% | 3.8% | 1.7× |
| 20,000 | 100 | 4 | drift | 1,202 | 0.7% | 1.0% | 2.0× |
| 20,000 | 100 | 4 | leaver | 1,333 | 0.5% | 1.3% | 2.1× |
| 20,000 | 100 | 4 | joiner | 1,048 | 0.4% | 0.8% | 2.1× |
| 100,000 | 500 | 1 | drift | 7,402 | 1.3% | 1.3% | 1.7× |
| 100,000 | 500 | 1 | leaver | 3,139 | 0.1% | 0.1% | 1.5× |
| 100,000 | 500 | 1 | joiner | 3,367 | 0.2% | 0.2% | 1.4× |

The moves, the travel and the time are medians, and the last two are against a run without the
option. The test requires balance and at most 5% more travel of 12 of the smallest lists of each
kind, and a median of at most 3 times the processor's time.

A small team has less room, and half the usual moves can be fewer than a leaver forces. Measured by
hand with 5 representatives, the worst plan had 49% more travel on 50,000 accounts, and 121% on 40.
With 10,000 accounts and 4 representatives, a run took 3 times as long. On a short list, the limit
adds a few milliseconds.

Another test tries every plan for 100 lists with 2 or 3 representatives and 7 to 9 accounts. At each
limit below the usual moves, it requires the least total of "Outside by", and then the least
weighted travel, give or take the 2% margin.
