# Reviews

## 2027-01-07, at 2e9187c
**No bug found.**

### For the owner to decide
README.md or NOTES.md describes each of these, and I saw each happen. Lower scores win.

1. **A tie can be due a sum that can't be made from the coin.** The scores 70, 70, 71 playing for 1000, 750, 625 with `:coin(500)` get 625 each. The ticket's point 2 gives 500, 500, 625, which pays the winners less than the third. The program keeps the order instead, and nothing in its answer marks the share as unrounded. This is the open question in NOTES.md, and it only comes up if some prize isn't a multiple of the coin.
2. **In a group of more than 64, an inconsistent comparison can hand out money wrongly, with no warning.** `check_consistent` finds this, and takes 0.1 s for 10,000 entries, but the caller has to ask for it. Should a call that pays money try every pair in larger groups too?
   - Three teams beat each other in a circle, ahead of 62 others, and play for 100, 50, 10. Whichever of the three is listed first gets the 100. Among 64, a circle is refused.
   - If "within one" is a tie, the scores 1, 0, 2, 1, 1, 0, followed by 65 that are far apart, play for 100, 50, 11. `:spread` pays them 27, 27, 27, 27, 27, 26, so the last 0 gets less than the 2 that it beat.
   - With that comparison and list, and 3, 2, 3 ahead of the same 65, a newcomer with 1 is told 100. Once it's added, `prizes` refuses the whole field.

### What I tried
All of it was from a separate program that imports the package.
- **12,000 random fields against a model of my own,** with no difference. That covered every convention, percentile rule, tie rule and rule for odd units, the unpaid amounts, and newcomers' ranks, tiers and prizes against really adding them. Fields had up to 130 entries, including 62 to 66, with groups, many ties, missing scores and ineligible entries. Lists ran from empty to totals near 10^18, and scores, coins and tier counts up to the largest Int.
- **Odd but allowed values:** NaNs, infinities and signed zeros, also inside tuples and lists; texts and decimals as scores; entries that can't be copied, or that borrow; and none and "" as group keys.
- **Bad lists** that rise, are negative, pass 10^18 by one or would overflow, and a fault at place 1,000,001 in the last of 1,000 groups. Each was refused at the right place.
- **60,000 large fields of near misses.** `prizes` refused just what `ranks` did, with the same indexes, and no newcomer was told one amount and then paid another.
- **A million entries** in seven shapes, under each rule for odd units, took 0.03 to 0.2 s. Adding a million newcomers took up to 2.4 s. Coins cost about what the other rules do. A million groups took under a second.
- **Three slips planted in a copy,** in the two calls for newcomers that `stet prove` says have an "empty" claim. Each broke a proof in proved.stet's run, which covers any comparison.

## 2027-01-07, a second look, at 166a0c8
**No bug found.**

### For the owner to decide
I saw each of these happen. Lower scores win.

1. **One NaN at the head of a large field can put everybody first, with no warning.** This is the gap above 64 again, but it takes only a common slip, and it hits the whole group, which README.md's examples don't suggest. Compare by hand, with `if a < b { :better } else if a > b { :worse } else { :tied }`, so that a NaN ties with everything.
   - The times NaN, 1, 2, … 64 all get rank 1. Playing for 1000, 500, 250 under `:equal`, all 65 get 26, the NaN too. Among 1,000, shuffled or not, all are still first.
   - The field is refused if the NaN is anywhere else in the list, or if there are only 64 entries. `check_consistent` refuses it too, and `lower_wins` leaves the NaN unranked and pays the first three.
   - Should the quick checks catch this? Here any two neighbors but the first pair contradict the tie.
2. **A program under `must not panic` can't be released if it calls `prizes` or `newcomer_prizes`.** With the scores 1, 2, 2, `lower_wins`, the list 5, 3 and `:equal`, `stet release` says "`prizes` may panic", for an unproved guard at parts/purse.stet:162. `ranks`, `tiers`, `percentiles` and `newcomer_ranks` pass there, and `prizes` passes under `must only panic explicitly`. I saw no panic, and the package doesn't promise this, but README.md's "No call that takes your entries panics" could lead a caller to expect it.
3. **Under `:coin`, a better score can earn an entry less.** For 1000, 750, 625 with `:coin(500)`, the last of the scores 1, 2, 3 gets 625. If it improves to 2, or even to 1, it gets 500. That's just what the ticket asks for, and it can't happen if every prize is a multiple of the coin.

### What I tried
All of it was from a separate program that added the package by `stet add`.
- **README.md's two programs, its table and its other worked examples** give what it says. The package and a caller both pass `stet release`.
- **4,000 random fields in a development build and in a release,** with the same answers. They also held to these rules, which are only tested: no comparison across groups, each needed list asked for once, `unpaid` in order, and `is_eligible` only asked in groups that newcomers join.
- **A comparison, `group` and `is_eligible` that all change their minds,** in 8,000 calls for prizes. None panicked, and the money in each payout added up.
- **300,000 large fields of near misses,** with up to 15 close scores and a margin of 1 to 4. None that was ranked parted equal scores or put a better one behind, or changed the standings or newcomers of a consistent group beside it.
- **Other kinds of score:** durations, times in different zones, Bools, Chars, the largest u64s, ordered records, and ranks themselves. Also ranks summed, printed and written as JSON, every whole `:below` percentile in groups under 3,000, an empty field, and a coin of 0.
- **A million entries** with lists or texts as scores, and with long texts, lists, pairs or multiples of 2^40 as group keys, took up to 1.2 s. A million newcomers took up to 2.8 s, and 1,000 groups that each have a million prizes took 1.6 s.

I didn't run a JavaScript build.
