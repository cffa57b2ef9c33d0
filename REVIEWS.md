# Reviews

## 2027-01-07, at f766ede
### What I tried
- 12,000 drawn lists of up to 400 accounts, against a separate checker of the verdict, the forced
  moves and the refusals. They had ties, shared offices, chains, dormant accounts, capacities of 0,
  bands from 0 to 100, `--max-moves` and `--protect`. None crashed, hung or got a wrong verdict.
- 1,500 lists of up to 3,200 accounts, planned again from their own plan, and at three limits.
- 28 odd maps of up to 100,000 accounts or 1,000 representatives. The slowest took 13 seconds.
- Odd numbers, names, quotes and line ends, input from a pipe, a full disk, and `--out` on an input
  through a symbolic link, a hard link and `/dev/stdin`. No input was changed.

### Bug 1: a limit with plenty of room gives "NOT balanced"
Cy works half time, and has one account that's too large for her but fits either of the others.

    printf 'id,lat,lon,capacity\nAnn,40,-90,200\nBob,40,-86,200\nCy,41,-88,100\n' > r.csv
    awk 'BEGIN { print "id,lat,lon,workload,rep,locked\nBig,41,-88,130,Cy,"
      for (i = 0; i < 380; i++)
        print "a" i "," 39 + i % 10 / 5 "," (int(i / 10) / 10 - 89.85) ",1," (i % 2 ? "Ann," : "Bob,")
    }' > a.csv
    tmp/main a.csv r.csv --max-moves 240

**Right answer:** a balanced plan. One has 108 moves: Big goes to Ann, and 107 small accounts move.
The program finds those 107 itself, with Big locked to Ann and `--max-moves 107`. NOTES.md puts
balance before travel, and README.md warns of a miss only "when the limit barely allows one". This
limit is more than twice what's needed.

**What it did:** "NOT balanced: 3 workloads are more than 5% off share", and exit code 1. Big stays
with Cy. It makes 190 moves that leave every workload as it is today, and leaves 50 unspent. Limits
of 110, 150, 180, 200 and 220 aren't balanced either. With no limit it's balanced, in 244 moves.

A drawn list of 3,200 accounts and 40 representatives did the same with a large customer. It was
balanced at a limit of 1,377, but not at 1,510, 1,776 or 2,176.

### Bug 2: Turkish names don't match in any case
With the same r.csv:

    id,lat,lon,workload,customer,rep
    a,40,-90,40,Yılmaz,Ann
    b,40,-86,40,YILMAZ,Bob
    c,41,-88,20,,Cy

**Right answer:** a and b have one representative, as they do with `Yilmaz`. `YILMAZ` is `Yılmaz` in
capitals, and README.md and NOTES.md say that names match in any case, with no exception.

**What it did:** it leaves a with Ann and b with Bob, says "Balanced", and gives no warning.
Likewise, if the team has `Yılmaz` and an account's `rep` is `YILMAZ`, he's shown as departed, and
`--protect` lets his key account change hands.

### Known gaps, for the owner to decide
1. **The search misses easy plans without a limit too, and a wider band can make it worse.** Change
   Big's workload to 120 in bug 1's list, and give no limit. It's balanced at `--band 2`, but NOT
   balanced at 5, 10 or 15, though the plan for 2 fits them all. README.md allows a miss, but
   expects it with a few customers each and a narrow band, and advises a wider one. This list has
   127 accounts each. Locking Big to Ann gets around it. It didn't happen on 40 lists with 25
   representatives and one such account.
2. **`--protect` refuses a cut-off that would split a customer,** as NOTES.md's open question says.
   examples/accounts.csv is refused at 35, and runs at 36. The message is clear, but it names one
   customer at a time, and the ticket wanted to try cut-offs without editing the file.
3. **A misspelled `rep` takes away an account's protection.** `Anne` for `Ann` counts as departed,
   so the key account may move. The same slip on a locked account is refused. The ticket asks for
   this, and the table of changes does say "(departed)", but nothing points out a key account.
4. **An invisible character splits a customer,** with no warning, as NOTES.md says. `Acme` with a
   zero-width space after it, as text pasted from the web can have, isn't `Acme`.

## 2027-01-07, second review, at 823083f
The code hasn't changed, so the findings above still stand. The numbers here go on from theirs.

### What I tried
- 3,000 drawn lists of up to 1,000 accounts, with and without `--max-moves` and `--protect`. A
  separate checker worked out the tables of territories, travel and imbalance, and `--out`'s km, and
  checked the 2% margin for moves, swaps and dormant customers. No figure or margin was wrong.
- The same lists with their rows shuffled, with a wider band, and planned again from their own plan.
- 1,500 lists with one to three very large accounts, against today's imbalance and a limited plan's.
- 3,100 lists of up to 6,000 accounts, most with large offices, islands or accounts at city centers.
- 300 shared offices. Newcomers always got exact wedges. Where one person had every account, a few
  accounts often strayed.
- 13 awkward runs of up to 100,000 accounts, such as 100 people in one office at a band of 0. The
  slowest took 19 seconds. Two lists gave the same report on 1, 2 and 4 cores.
- Files that were cut short, joined together, swapped, in Latin-1, or parted by semicolons, and
  `--out` on standard output. Nothing crashed or hung.

### Bug 3: a very large account makes the plan far less balanced than today's
Big is a little too large even for Ann, who has it and has the most capacity. It's at Bob's base.

    printf 'id,lat,lon,capacity\nAnn,40,-90,110\nBob,40,-80,90\nCy,41,-85,100\n' > r.csv
    awk 'BEGIN { print "id,lat,lon,workload,rep\nBig,40,-80,118,Ann"
      for (i = 0; i < 182; i++) print "a" i ",40," (i / 30 - 86) ",1," (i < 96 ? "Cy" : "Bob")
    }' > a.csv
    tmp/main a.csv r.csv --max-moves 200

**Right answer:** Big stays with Ann. Today she alone is outside the band, by 2.5, and no plan does
better. No move is forced, and README.md says that with a limit, the total of "Outside by" is then
"never above today's". NOTES.md promises that only when the usual plan is over the limit. But
neither says that the usual plan gives up balance for travel, and SPEC.md's aim is even workloads.

**What it did:** it moves 179 of the 183 accounts, and leaves all three outside the band, by 41 in
all. Bob gets Big and is 31% over his share, and Ann is 16% under. The weighted average travel falls
from 414 km to 242, and the total km triple. It does the same with no limit. At a limit of 178 it
moves nothing, so one more allowed move gives 16 times the imbalance.

Of the 1,500 drawn lists with very large accounts, 8 ended less balanced than today, 6 of them only
slightly. The worst went from 344 to 614, in 238 moves.

### Bug 4: a shortfall that should be spread falls on one person
Everyone has 30 of locked work, so whoever has Big is over the band, and the others fall short.

    printf 'id,lat,lon,capacity\nAnn,40,-90,100\nBob,40,-88,100\nCy,40,-86,100\nDi,40,-84,100\n' > r.csv
    awk 'BEGIN { print "id,lat,lon,workload,rep,locked\nBig,40,-90,100,Ann,"; split("Ann Bob Cy Di", r)
      for (k = 1; k <= 4; k++) print "L" k ",40," 2 * k - 92 ",30," r[k] ",yes"
      for (k = 2; k <= 4; k++) for (i = 0; i < 60; i++)
        print "a" k "-" i "," 39.5 + i % 6 / 5 "," (2 * k - 92.9 + int(i / 6) / 5) ",1," r[k] ","
    }' > a.csv
    tmp/main a.csv r.csv

**Right answer:** Ann has 130 and the others about 90 each, as they do today. NOTES.md says that if
locks or very large customers leave too little work, "the shortfall is spread over the others in
proportion to capacity". With Big locked to Ann, the program gives that plan, and moves nothing.

**What it did:** Bob and Di get 95, and Cy gets 80, which is 20% under her share. Ten accounts change
hands for that. Travel goes up, and the total of "Outside by" is 40, as it is today.

### Known gaps, for the owner to decide
5. **The search can miss a plan that a few plain moves would reach, with no large account.** With
   two large offices, and accounts placed at the cities' centers:

       awk 'BEGIN { print "id,lat,lon,capacity"
         for (i = 0; i < 35; i++) print "R" i ",40," (i < 20 ? -90 : -80) ",100" }' > r.csv
       awk 'BEGIN { print "id,lat,lon,workload"
         for (i = 0; i < 465; i++) print "a" i ",40," (i < 240 ? -90 : -80) "," 1 + i % 30 }' > a.csv

   It's NOT balanced, with R21 at 32% over his share. Moving five of his accounts to the other office
   balances it, and so does a band of 1, 2, 3, 4, 6 or 10. NOTES.md allows a miss. This happened on 4
   of 504 such lists.
6. **The 2% margin is nothing when every account is at a base,** as with places looked up by city.
   Make gap 5's lists with 3 representatives in each office, and 300 and 200 accounts. Plan them,
   take that plan as today's, and raise a0's workload to 61. Then 47 accounts change hands, though
   `--max-moves 10` gives a balanced plan with the same travel. A drawn list of 2,400 had 1,098
   moves where 115 did as well.
7. **More ways to get a customer wrong, with no warning.** `Macy's` and `Macy’s`, with a curly
   apostrophe, are two customers. So are `Οδός` and `ΟΔΟΣ`, since Greek capitals drop the accent. The
   other way round, all accounts whose `customer` is `N/A` go to one representative.
8. **Two stray quotes in one column swallow the rows between them.** With `"Acme` as one row's
   customer and `Pipe 12"` as a later one's, those rows and all between are read as one account, even
   if some are locked. That's valid CSV, and takes editing by hand. Only the count of accounts shows it.
