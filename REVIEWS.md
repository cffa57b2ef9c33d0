# Reviews

## 2027-01-07, at f766ede
### What I tried
- 12,000 drawn lists of up to 400 accounts, against a separate checker of the verdict, the forced
  moves and the refusals. They had ties, shared offices, chains, dormant accounts, capacities of 0,
  bands from 0 to 100, `--max-moves` and `--protect`. None crashed, hung or got a wrong verdict.
- 1,500 lists of up to 3,200 accounts, planned again from their own plan, and at three limits.
- 28 odd maps of up to 100,000 accounts or 1,000 representatives. The slowest took 13 seconds.
- Odd numbers, names, quotes and line ends, input from a pipe, a full disk, and `--out` on an input
  through a symbolic link, a hard link and `/dev/stdin`. No input was changed.

### Bug 1: a limit with plenty of room gives "NOT balanced"
Cy works half time, and has one account that's too large for her but fits either of the others.

    printf 'id,lat,lon,capacity\nAnn,40,-90,200\nBob,40,-86,200\nCy,41,-88,100\n' > r.csv
    awk 'BEGIN { print "id,lat,lon,workload,rep,locked\nBig,41,-88,130,Cy,"
      for (i = 0; i < 380; i++)
        print "a" i "," 39 + i % 10 / 5 "," (int(i / 10) / 10 - 89.85) ",1," (i % 2 ? "Ann," : "Bob,")
    }' > a.csv
    tmp/main a.csv r.csv --max-moves 240

**Right answer:** a balanced plan. One has 108 moves: Big goes to Ann, and 107 small accounts move.
The program finds those 107 itself, with Big locked to Ann and `--max-moves 107`. NOTES.md puts
balance before travel, and README.md warns of a miss only "when the limit barely allows one". This
limit is more than twice what's needed.

**What it did:** "NOT balanced: 3 workloads are more than 5% off share", and exit code 1. Big stays
with Cy. It makes 190 moves that leave every workload as it is today, and leaves 50 unspent. Limits
of 110, 150, 180, 200 and 220 aren't balanced either. With no limit it's balanced, in 244 moves.

A drawn list of 3,200 accounts and 40 representatives did the same with a large customer. It was
balanced at a limit of 1,377, but not at 1,510, 1,776 or 2,176.

### Bug 2: Turkish names don't match in any case
With the same r.csv:

    id,lat,lon,workload,customer,rep
    a,40,-90,40,Yılmaz,Ann
    b,40,-86,40,YILMAZ,Bob
    c,41,-88,20,,Cy

**Right answer:** a and b have one representative, as they do with `Yilmaz`. `YILMAZ` is `Yılmaz` in
capitals, and README.md and NOTES.md say that names match in any case, with no exception.

**What it did:** it leaves a with Ann and b with Bob, says "Balanced", and gives no warning.
Likewise, if the team has `Yılmaz` and an account's `rep` is `YILMAZ`, he's shown as departed, and
`--protect` lets his key account change hands.

### Known gaps, for the owner to decide
1. **The search misses easy plans without a limit too, and a wider band can make it worse.** Change
   Big's workload to 120 in bug 1's list, and give no limit. It's balanced at `--band 2`, but NOT
   balanced at 5, 10 or 15, though the plan for 2 fits them all. README.md allows a miss, but
   expects it with a few customers each and a narrow band, and advises a wider one. This list has
   127 accounts each. Locking Big to Ann gets around it. It didn't happen on 40 lists with 25
   representatives and one such account.
2. **`--protect` refuses a cut-off that would split a customer,** as NOTES.md's open question says.
   examples/accounts.csv is refused at 35, and runs at 36. The message is clear, but it names one
   customer at a time, and the ticket wanted to try cut-offs without editing the file.
3. **A misspelled `rep` takes away an account's protection.** `Anne` for `Ann` counts as departed,
   so the key account may move. The same slip on a locked account is refused. The ticket asks for
   this, and the table of changes does say "(departed)", but nothing points out a key account.
4. **An invisible character splits a customer,** with no warning, as NOTES.md says. `Acme` with a
   zero-width space after it, as text pasted from the web can have, isn't `Acme`.
