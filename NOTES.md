# Notes

## Open questions
None.

## Rules that must always hold
These hold for any comparison that's consistent within each group.
1. Every entry gets its own answer, in the place where I passed it, and only the unrankable ones go without.
2. Equal entries get equal ranks, under every convention except ordinal.
3. A better entry never ranks behind a worse one, and never lands in a worse tier.
4. Fractional ranks are exact, and add up to the same total as ordinal ones.
5. Tiers that respect ties never split one.
6. My rank depends only on the rankable entries of my own group.
7. A newcomer is told the rank that it would really get.
8. My comparison is never refused, and never asked about entries of two groups.

These hold for any comparison that gives the same answer each time.

9. In a group of up to 64 rankable entries, if I get ranks at all, equal entries have equal ones, except under ordinal, and a better entry is never behind a worse one.
10. If `check_consistent` passes, the same is true of groups of any size.
11. A refusal names rankable entries of one inconsistent group.
12. A group that's only inconsistent through one entry that ties with everything is never ranked or paid, at any size, and nor is a newcomer to it.

These hold for any comparison that's consistent within each group, and good prize lists.

13. In each group, what's paid and what's unpaid add up to exactly its list's total, and none of those amounts is negative.
14. Among a group's eligible entries, a better one is never paid less than a worse one. Equal ones are paid the same under `:equal` and `:coin`, and within one unit under `:spread`.
15. A newcomer is told the amount that it would really get.
16. If my score gets better and nothing else changes, I'm never paid less, under any rule for odd units.

## Other rules
- A group key of none is a group like any other.
- With more tiers than entries, the entries fill the best tiers and the rest stay empty.
- A newcomer whose group has no entries is first in it.
- An inconsistent comparison that's noticed fails the whole call, even if only one group shows it. For newcomers, only the groups that they join are looked at.
- If a newcomer's group is inconsistent and has more than 64 rankable entries with it added, the newcomer may be refused though `ranks` would take it, or the other way round.
- For rule 12, a newcomer counts as one of its group. Above 64, an entry of a group that's all one tie is only sure to be noticed if it also ties with every newcomer that joins the group in that call.
- A group's prize list is asked for once in a call, and is checked even if none of its entries or newcomers is eligible.
- A newcomer is the last of its tie, so it never gets an odd unit, and is told the same under `:equal` and `:spread`.
