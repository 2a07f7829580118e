# Reviews

## 2027-01-07, at 2e9187c
**No bug found.**

### For the owner to decide
README.md or NOTES.md describes each of these, and I saw each happen. Lower scores win.

1. **A tie can be due a sum that can't be made from the coin.** The scores 70, 70, 71 playing for 1000, 750, 625 with `:coin(500)` get 625 each. The ticket's point 2 gives 500, 500, 625, which pays the winners less than the third. The program keeps the order instead, and nothing in its answer marks the share as unrounded. This is the open question in NOTES.md, and it only comes up if some prize isn't a multiple of the coin.
2. **In a group of more than 64, an inconsistent comparison can hand out money wrongly, with no warning.** `check_consistent` finds this, and takes 0.1 s for 10,000 entries, but the caller has to ask for it. Should a call that pays money try every pair in larger groups too?
   - Three teams beat each other in a circle, ahead of 62 others, and play for 100, 50, 10. Whichever of the three is listed first gets the 100. Among 64, a circle is refused.
   - If "within one" is a tie, the scores 1, 0, 2, 1, 1, 0, followed by 65 that are far apart, play for 100, 50, 11. `:spread` pays them 27, 27, 27, 27, 27, 26, so the last 0 gets less than the 2 that it beat.
   - With that comparison and list, and 3, 2, 3 ahead of the same 65, a newcomer with 1 is told 100. Once it's added, `prizes` refuses the whole field.

### What I tried
All of it was from a separate program that imports the package.
- **12,000 random fields against a model of my own,** with no difference. That covered every convention, percentile rule, tie rule and rule for odd units, the unpaid amounts, and newcomers' ranks, tiers and prizes against really adding them. Fields had up to 130 entries, including 62 to 66, with groups, many ties, missing scores and ineligible entries. Lists ran from empty to totals near 10^18, and scores, coins and tier counts up to the largest Int.
- **Odd but allowed values:** NaNs, infinities and signed zeros, also inside tuples and lists; texts and decimals as scores; entries that can't be copied, or that borrow; and none and "" as group keys.
- **Bad lists** that rise, are negative, pass 10^18 by one or would overflow, and a fault at place 1,000,001 in the last of 1,000 groups. Each was refused at the right place.
- **60,000 large fields of near misses.** `prizes` refused just what `ranks` did, with the same indexes, and no newcomer was told one amount and then paid another.
- **A million entries** in seven shapes, under each rule for odd units, took 0.03 to 0.2 s. Adding a million newcomers took up to 2.4 s. Coins cost about what the other rules do. A million groups took under a second.
- **Three slips planted in a copy,** in the two calls for newcomers that `stet prove` says have an "empty" claim. Each broke a proof in proved.stet's run, which covers any comparison.
