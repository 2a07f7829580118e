# Notes

## Open questions
- **Which percentile?** The spec doesn't say how ties count. The caller chooses, and by default half of a tie counts as beaten, so a lone entry is at 50.
- **Which tiers get the spare entries?** When a group doesn't divide evenly, the best tiers are the larger ones, as with SQL's NTILE.
- **Do newcomers compete with each other?** No. Each is ranked as if it alone had been added after the last entry.
- **What makes an entry unrankable?** The comparison can't compare it with itself, as with a missing score or a NaN.
- **What if the comparison is inconsistent?** The spec doesn't say. Trying every pair would be too slow, so a call is refused only if a few checks on each entry show a contradiction. If "within one" is a tie, [2, 1, 3] passes as one tie, though 1 beats 3.

## Rules that must always hold
These hold for any comparison that's consistent within each group.
1. Every entry gets its own answer, in the place where I passed it, and only the unrankable ones go without.
2. Equal entries get equal ranks, under every convention except ordinal.
3. A better entry never ranks behind a worse one, and never lands in a worse tier.
4. Fractional ranks are exact, and add up to the same total as ordinal ones.
5. Tiers that respect ties never split one.
6. My rank depends only on the rankable entries of my own group.
7. A newcomer is told the rank that it would really get.

## Other rules
- A group key of none is a group like any other.
- With more tiers than entries, the entries fill the best tiers and the rest stay empty.
- A newcomer whose group has no entries is first in it.
- An inconsistent comparison that's noticed fails the whole call, even if only one group shows it. For newcomers, only the groups that they join are looked at.
