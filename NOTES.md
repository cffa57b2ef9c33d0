# Notes

## Rules that must always hold
1. Every account has exactly one representative, who is on the team.
2. A locked account never moves.
3. The branches of one customer have the same representative, however the spaces inside its name
   were typed, and whichever of `i`, `ı`, `I` and `İ` it was typed with.
4. A plan is called balanced only if every workload, in whole accounts, is within the allowed band.
   Otherwise everyone who is outside it is named.
5. The accounts that are listed as changing hands are exactly those whose representative changes.
6. My input files are never changed.
7. A customer with no work never goes to someone who has none of it and is no nearer than someone
   with capacity who has a branch.
8. A customer with work never goes to someone who has none of it and is no nearer than someone who
   has a branch, if both representatives would be within the band without that move.
9. A plan never has more accounts changing hands than my limit.
10. A limit is refused as too low only if no plan that keeps the rules could meet it.
11. For every representative, today's workload, plus the work in, less the work out, is the planned
    workload.
12. A protected account never changes hands.
13. If no account is as large as `--protect`'s cut-off, the plan is the one that I'd get without the
    option.
14. If no move is forced, a plan is never less balanced than today's, by the total of "Outside by".
    That outranks travel, wedges and the even spread of a shortfall.

## Other rules
- A capacity sets a share, and isn't a ceiling. So a team with too much work can be balanced with
  everyone over capacity. The report warns when anyone is over.
- The band is 5% either side of a share, unless `--band` says otherwise. Its edges are inside it.
- Workloads and capacities have at most 4 decimals, and each column adds up to at most a trillion.
  Anything else is refused, and never rounded.
- Column names, customers and representatives match in any case. Account ids have to match exactly.
  Spaces around a value don't count, though one outside its quotes is refused.
- Inside a customer's or a representative's name, any run of white space matches one space. That
  includes tabs, line breaks and non-breaking spaces, but not characters of no width. `AcmeCorp`
  isn't `Acme Corp`. Two representatives whose names match are refused as listed twice.
- In those names, `i`, `ı`, `I` and `İ` are one letter. Other accents count, so `Göl` isn't `Gol`.
- Someone on the team is printed and saved as the representatives' file spells them.
- Rows of blank cells are skipped, even above the header. Any other row is refused unless it has a
  cell for each column.
- An unknown column is ignored, and named on standard error in case it's a misspelling. So is one
  with no name, if it holds anything. A known one is refused if it's there twice.
- `locked` also accepts `y`, `true` and `1`, and `no`, `n`, `false`, `0` or a blank, in any case.
- One locked branch holds its whole customer. Its other branches move to join it.
- If branches of one customer are locked to different representatives, the input is refused.
- An account whose `rep` isn't among the representatives gets a new one, and the old one is shown as
  departed. If that account is locked, or a locked account has no `rep`, the input is refused.
- An account that nobody had counts as changing hands.
- Someone with a capacity of 0 gets only locked customers. A team with no capacity is refused.
- Unless balance needs it, an account doesn't change hands to save less than about 2% of the average
  distance from an account to its nearest base. To or from a shared office, the search may pass up a
  saving of as much as 6%.
- For a customer with work, that saving is weighted by its branches' workloads. Balance doesn't need
  a move, or a swap of two customers, if undoing it leaves neither representative farther outside
  the band. The margin is promised for single moves and swaps, so a needless ring of three or more
  moves may remain.
- A customer with work that's split today may be gathered under anyone who has a branch, whatever
  that saves. To go to anyone else, it has to save the 2% on each of them.
- A dormant customer is one whose accounts all have a workload of 0. Its holders are the
  representatives with capacity who have a branch of it today. Unless it's locked:
  - It goes to the nearest handicapped base that has capacity, if it has no holder, or if that base
    is really nearer than every holder's by that 2%: without handicaps, and averaged over all its
    branches.
  - Otherwise it goes to the nearest holder. Those who are farther by less than the 2% are tied with
    the nearest. A tie goes to whoever has most of its branches, and then to whoever is first in the
    representatives' file.
- A dormant branch follows its customer's working or locked branches.
- Representatives who share a base get a wedge each, unless they already have most of their work.
  Those who do get the incoming accounts that lie in the direction of their own. Someone who divides
  their accounts with nobody but newcomers keeps a wedge of them. Balance comes before wedges.
- No work is sent to another office for the sake of wedges. So if an office's whole team is at the
  edge of the band, a few accounts stray from each wedge, and a large team may stay mixed.
- A customer that nobody has room for, beside their locked work, is placed first, and the handicaps
  are those of locking it there. It doesn't go where it would do more harm to balance than where it
  is today. Short of that, a sliver of balance isn't worth any amount of travel.
- If locks or very large customers leave too little work to bring everyone up to the band, the
  shortfall is spread over the others in proportion to capacity.
- If some moves are forced, the usual plan is no less balanced than today's would be with only those
  customers moved, to where one of the search's tries put them.
- The search may miss a balanced plan, above all on a short, uneven list. README.md has its limits.
- A plan that isn't balanced is still printed and saved.
- The handicaps are the transport problem's, so an account that repair traded, that stayed where it
  is today, or that went to a shared office, may not be with its nearest handicapped base. Someone
  with no room for more work has none. If the search had to place large customers first, to make
  room for them, the handicaps are those of locking them there.
- The same input always gives the same plan.
- In `--out`, a cell that a spreadsheet would run as a formula gets a `'` before it. An id such
  as `007` is written as it is, though a spreadsheet may open it as 7.

## With `--max-moves`
- The limit is a whole number of any size, or a percentage of all accounts from 0 to 100, rounded
  down. It's written in digits, with no sign, and a percentage has at most 2 after its point.
- It caps the report's count of accounts that change hands. So every branch counts, as do dormant
  accounts and those whose representative is blank or departed.
- A locked customer's forced moves are its accounts that aren't with the representative it's locked
  to. Any other's are all its accounts, less the most that one representative with capacity has
  today. A limit below the N forced moves is refused with "at least N", and nothing is saved.
- If the plan without the option is within the limit, that's the plan. Otherwise:
  - The search looks for a balanced plan, or failing that for the least total of "Outside by", and
    then for the least weighted travel. So an account may go a long way for a little balance.
  - The limit outranks balance, wedges and the even spread of a shortfall. Locks, branches,
    capacity 0 and the rules against needless changes of hands still hold.
  - An unlocked dormant customer goes to the holder with most of its branches, in place of the rule
    above. A tie goes to the nearest, to within a millimeter and not the 2%, and then to the first
    in the representatives' file. With no holder, it goes where it would without the option.
  - The search may miss the best plan, so a higher limit doesn't always give a better one.
- The handicaps are always those of the plan without the option.
- After Travel, the report compares the plan with the one without the option, and gives each
  representative's gains and losses. An account that nobody on the team has today is a gain for
  someone, and nobody's loss.

## With `--protect`
- The cut-off is read as a workload is: from 0 to a trillion, with at most 4 decimals.
- A key account is one whose own workload, and not its customer's, is the cut-off or more. At 0,
  that includes dormant accounts.
- A key account is protected, unless it's locked, or its representative is blank, departed or has a
  capacity of 0. The report's second line counts the protected accounts, even if there are none.
- Wherever these notes speak of a locked account or customer, a protected one is treated alike. So:
  - Protection outranks balance, and holds in both of the plans that `--max-moves` compares.
  - A protected branch holds its whole customer. Its other branches move to join it, and those
    moves are forced. The report counts only the key branches as protected.
  - Protected work counts as locked for the handicaps, and in the table of imbalance.
- If a protected branch and another that's protected or locked have different representatives, the
  run is refused with exit code 2, and nothing is saved.
