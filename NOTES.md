# Notes

## Open questions
- **Is a capacity a share or a ceiling?** The spec doesn't say what the band is centered on. Here
  capacities divide up the work that there is, so a team with too much work can be balanced with
  everyone over capacity. The report warns when anyone is over.
- **How wide is the band?** The spec gives no width. It's 5% either side of a share, unless `--band`
  says otherwise.
- **What if two branches of one customer are locked to different representatives?** No plan can keep
  both rules, so the input is refused.

## Rules that must always hold
1. Every account has exactly one representative, who is on the team.
2. A locked account never moves.
3. The branches of one customer have the same representative.
4. A plan is called balanced only if every workload, in whole accounts, is within the allowed band.
   Otherwise everyone who is outside it is named.
5. The accounts that are listed as changing hands are exactly those whose representative changes.
6. My input files are never changed.
