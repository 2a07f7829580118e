# Notes

## Open questions
- **Must every inconsistent comparison be refused?** The spec's promises about equal and better entries can't be kept for one, and it doesn't say what to do. Today a call is refused only if a few checks on each entry or newcomer show a contradiction, so some break those promises silently. Three teams that beat each other in a circle get 1, 2 and 3. If "within one" is a tie, [2, 1, 3] all come first, and [0, 1, 2, 0] parts the 1 from the 2. The alternative is to try every pair in a group, always or when the caller asks. That would catch them all, but its time grows with the square of the group's size.
- **Which percentile?** The spec doesn't say how ties count. The caller chooses, and by default half of a tie counts as beaten, so a lone entry is at 50.
- **Which tiers get the spare entries?** When a group doesn't divide evenly, the best tiers are the larger ones, as with SQL's NTILE.
- **Do newcomers compete with each other?** No. Each is ranked as if it alone had been added after the last entry.
- **What makes an entry unrankable?** The comparison can't compare it with itself, as with a missing score or a NaN.

## Rules that must always hold
These hold for any comparison that's consistent within each group.
1. Every entry gets its own answer, in the place where I passed it, and only the unrankable ones go without.
2. Equal entries get equal ranks, under every convention except ordinal.
3. A better entry never ranks behind a worse one, and never lands in a worse tier.
4. Fractional ranks are exact, and add up to the same total as ordinal ones.
5. Tiers that respect ties never split one.
6. My rank depends only on the rankable entries of my own group.
7. A newcomer is told the rank that it would really get.

## Other rules
- A group key of none is a group like any other.
- With more tiers than entries, the entries fill the best tiers and the rest stay empty.
- A newcomer whose group has no entries is first in it.
- An inconsistent comparison that's noticed fails the whole call, even if only one group shows it. For newcomers, only the groups that they join are looked at.
- Under an inconsistent comparison, a newcomer may be refused though `ranks` would take it, or the other way round.
