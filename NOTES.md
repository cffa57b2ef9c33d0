# Notes

## Rules that must always hold
1. Every account has exactly one representative, who is on the team.
2. A locked or protected account never changes hands.
3. The branches of one customer have the same representative, in whichever of the matching ways its
   name was typed.
4. A plan is called balanced only if every workload, in whole accounts, is within the allowed band.
   Otherwise everyone who is outside it is named.
5. The accounts that are listed as changing hands are exactly those whose representative changes.
6. My input files are never changed.
7. No customer changes hands for a trifle. To go to someone who has none of it, it has to be really
   nearer to them than to everyone who has a branch, by the *margin*: about 2% of the average
   distance from an account to its nearest base.
   - For a customer with work, the distance is weighted by its branches' workloads, and a move that
     balance needs is exempt. Balance doesn't need a move, or a swap of two customers, if undoing it
     leaves neither representative farther outside the band. A needless ring of three or more moves
     may remain.
   - For a *dormant* customer, whose accounts all have a workload of 0, the distance is the plain
     average of its branches'. Only its *holders* count: those with capacity who have a branch.
8. A plan never has more accounts changing hands than my limit, and a limit is refused as too low
   only if no plan that keeps the rules could meet it.
9. For every representative, today's workload, plus the work in, less the work out, is the planned
   workload.
10. If no account is as large as `--protect`'s cut-off, the plan is the one that I'd get without the
    option.
11. If no move is forced, a plan is never less balanced than today's, by the total of "Outside by".
    That outranks travel, wedges and the even spread of a shortfall.

## Other rules
### Input
- Workloads and capacities have at most 4 decimals, and each column adds up to at most a trillion.
  Anything else is refused, and never rounded. `--protect`'s cut-off is read as a workload is.
- `--max-moves` takes a whole number of any size, or a percentage from 0 to 100 with at most 2
  decimals. Either is written in digits, with no sign.
- Column names match in any case. An unknown column is ignored, and named on standard error in case
  it's a misspelling. So is one with no name, if it holds anything. A known one is refused if it's
  there twice.
- Rows of blank cells are skipped, even above the header. Any other row is refused unless it has a
  cell for each column. Spaces around a value don't count, though one outside its quotes is refused.
- White space in a name includes tabs, line breaks and non-breaking spaces, but `AcmeCorp` isn't
  `Acme Corp`. Two representatives whose names match are refused as listed twice.
- `locked` also accepts `y`, `true` and `1`, and `no`, `n`, `false`, `0` or a blank, in any case.
- An account whose `rep` isn't on the team gets a new one, and the old one is shown as departed. A
  locked account with no `rep` is refused.
- A team with no capacity is refused, and so are branches of one customer that are locked to
  different representatives. A refused run saves nothing.

### The plan
- A capacity sets a share, and isn't a ceiling. So a team with too much work can be balanced with
  everyone over capacity. The report warns when anyone is over.
- The band's edges are inside it.
- One locked or protected branch holds its whole customer, and the other branches move to join it.
- A customer with work that's split today may be gathered under anyone who has a branch, whatever
  that saves. A branch with no work follows its customer's working ones.
- An unlocked dormant customer goes to the nearest handicapped base that has capacity, if it has no
  holder, or if that base is really nearer than every holder's by the margin. Otherwise it goes to
  the nearest holder. Those who are farther by less than the margin are tied with the nearest, and a
  tie goes to whoever has most of its branches, and then to the first in the representatives' file.
- Representatives who share a base get a wedge each, unless they already have most of their work.
  Those who do get the incoming accounts that lie in the direction of their own. Someone who divides
  their accounts with nobody but newcomers keeps a wedge of them.
- Balance comes before wedges, and no work is sent to another office for their sake. So if an
  office's whole team is at the edge of the band, a few accounts stray from each wedge, and a large
  team may stay mixed.
- To or from a shared office, the search may pass up a saving of as much as three times the margin.
- A customer that nobody has room for, beside their locked work, doesn't go where it would do more
  harm to balance than where it is today. Short of that, a sliver of balance isn't worth any amount
  of travel.
- If locks or very large customers leave too little work to bring everyone up to the band, the
  shortfall is spread over the others in proportion to capacity, to within half the band.
- If some moves are forced, the usual plan is no less balanced than today's would be with only those
  customers moved, to where one of the search's tries put them.
- The same input always gives the same plan.

### A limit on moves
- Every account that changes hands counts, in the report and against the limit: each branch, dormant
  accounts, and those whose representative is blank or departed.
- A locked customer's forced moves are its accounts that aren't with the representative it's locked
  to. Any other's are all its accounts, less the most that one representative with capacity has
  today. A limit below the N forced moves is refused with "at least N".
- If the usual plan is over the limit, the search looks for a balanced plan, or failing that for the
  least total of "Outside by", and then for the least weighted travel. So an account may go a long
  way for a little balance. The limit also outranks wedges and the even spread of a shortfall.
- In that search, an unlocked dormant customer goes to the holder with most of its branches. A tie
  goes to the nearest, to within a millimeter, and then to the first in the representatives' file.
  With no holder, it goes where it does in the usual plan.

### The report and `--out`
- Someone on the team is printed and saved as the representatives' file spells them.
- The handicaps are the transport problem's, so an account that repair traded, that stayed where it
  is today, or that went to a shared office, may not be with its nearest handicapped base. Someone
  with no room for more work has none. If the search had to place large customers first, the
  handicaps are those of locking them there. With a limit, they're the usual plan's.
- An account that nobody on the team has today is a gain for someone, and nobody's loss.
- With `--protect`, the report's second line counts the protected accounts, even if there are none.
  It leaves out their smaller branches, and accounts that are locked anyway. Everywhere else,
  protected work counts as locked, including in both of the plans that a limit compares.
- In `--out`, a cell that a spreadsheet would run as a formula gets a `'` before it. An id such
  as `007` is written as it is, though a spreadsheet may open it as 7.
