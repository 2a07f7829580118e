# Notes

## Rules that must always hold
These hold for any comparison that's consistent within each group, and any good prize lists.
1. Every entry gets its own answer, in the place where I passed it, and only the unrankable ones go without.
2. Equal entries get equal ranks, under every convention except ordinal. A better entry never ranks behind a worse one, and never lands in a worse tier.
3. Fractional ranks are exact, and add up to the same total as ordinal ones.
4. Tiers that respect ties never split one.
5. My rank depends only on the rankable entries of my own group.
6. A newcomer is told the rank and the amount that it would really get.
7. My comparison is never refused, and never asked about entries of two groups.
8. In each group, what's paid and what's unpaid add up to exactly its list's total, and none of those amounts is negative.
9. Among a group's eligible entries, a better one is never paid less than a worse one. Equal ones are paid the same under `:equal` and `:coin`, and within one unit under `:spread`.
10. If my score gets better and nothing else changes, I'm never paid less, under any rule for odd units.

These hold for any comparison that gives the same answer each time.

11. An inconsistent group of up to 64 rankable entries is never ranked, and one of any size never passes `check_consistent`. So if I get ranks in a small group, or that call passes, they keep rule 2.
12. A group that's only inconsistent through one entry that ties with everything is never ranked or paid, at any size, and nor is a newcomer to it. A newcomer counts as one of its group. But above 64, an entry of a group that's all one tie is only sure to be noticed if it also ties with every newcomer that joins the group in that call.
13. A refusal names rankable entries of one inconsistent group.

## Other rules
- A group key of none is a group like any other.
- With more tiers than entries, the entries fill the best tiers and the rest stay empty.
- A newcomer whose group has no entries is first in it.
- A group's prize list is checked even if none of its entries or newcomers is eligible.
- A newcomer is the last of its tie, so it never gets an odd unit, and is told the same under `:equal` and `:spread`.
