# ranking
A Stet package that gives entries ranks, percentiles, tiers and prizes when some of them tie. You pass your entries and a comparison, and get back a list with an answer for each entry, at the same index. Your list isn't moved or copied.

Add it to a program with `stet add PATH_TO_THIS_FOLDER local/ranking`.

```stet
import local/ranking { Comparison, lower_wins }

data Runner { name: Text, class: Text, seconds: Int? }

fn faster(a: Runner, b: Runner) -> Comparison { lower_wins(a.seconds, b.seconds) }

fn main() {
  runners = [
    Runner { name: "Ada", class: "adult", seconds: 61 },
    Runner { name: "Ben", class: "junior", seconds: 75 },
    Runner { name: "Cleo", class: "adult", seconds: 58 },
    Runner { name: "Dev", class: "adult", seconds: none },
    Runner { name: "Emi", class: "junior", seconds: 61 },
  ]

  for index, rank in ranking.ranks(runners, faster, :competition) {
    name = runners[index].name
    Console.print(if rank is some(place) { "{name} {place}" } else { "{name} didn't finish" })
  }
}
```

That prints Ada 2, Ben 4, Cleo 1, Dev didn't finish, and Emi 2. With the same runners, and `you` as a runner who took 60 seconds:

| Call | Result |
|-|-|
| `ranking.ranks(runners, faster, :competition)` | `[2, 4, 1, none, 2]` |
| `ranking.ranks(runners, faster, :dense)` | `[2, 3, 1, none, 2]` |
| `ranking.ranks(runners, faster, :ordinal)` | `[2, 4, 1, none, 3]` |
| `ranking.ranks(runners, faster, :fractional)` | `[2.5, 4, 1, none, 2.5]` |
| `ranking.ranks(runners, faster, :competition, group: runner => runner.class)` | `[2, 2, 1, none, 1]` |
| `ranking.percentiles(runners, faster)` | `[50.0, 12.5, 87.5, none, 50.0]` |
| `ranking.tiers(runners, faster, 2, :promote)` | `[1, 2, 1, none, 1]` |
| `ranking.newcomer_ranks(runners, [you], faster, :competition)` | `[2]` |

Every call takes the optional `group`. To show several numbers for each entry, call `standings` or `newcomer_standings` once, and ask each `Standing` for its `rank`, `percentile`, `tier` or `tie_size`. demo/main.stet prints a results page that way.

## The choices
**The comparison** says whether its first entry is `:better`, `:tied`, `:worse` or `:incomparable`. `lower_wins` and `higher_wins` do that for any score with an order, including a tuple such as `(points, goals)`. An entry that's incomparable with itself, as one with a missing score or a NaN is, gets none and isn't counted.

The comparison has to be *consistent*: it puts the rankable entries of each group in one order, with ties, that agrees with what it says of every pair, both ways round, and of each entry with itself. It's never asked about entries of two groups, so one event can have times and another distances. "Within a second is a tie" isn't consistent, so round the scores instead. Nor is "whoever won their match", since three teams can beat each other in a circle.

**An inconsistent comparison** fails the whole call with `InconsistentComparison`, if it's noticed. Its two indexes, which may be the same, name rankable entries of one inconsistent group. Newcomers are numbered on from the last entry.
- **In a group of up to 64 rankable entries, it's always noticed,** since every pair is tried. Unrankable entries and other groups don't count towards the 64. A newcomer counts itself, but no other newcomer.
- **At any size, one entry that ties with everything is noticed,** if the others are consistent without it and don't all tie. A NaN does that if you compare with `<` and `>`, and call the rest a tie. Newcomers count here too, as that entry or as the one that differs. **Two or more such entries can be missed** above 64: NaN, 1, 2, … 63, NaN all come first. `lower_wins` and `higher_wins` leave NaNs unranked instead.
- **Otherwise, in a larger group, it can be missed.** Each entry and newcomer is only checked against a few others, so equal entries can get different ranks, a better one can rank behind a worse one, and a newcomer can be refused or placed elsewhere once it's added. Among 65, a circle of three can be ranked 1, 2, 3, and if "within one" is a tie, 2, 1 and 3 can all come first.
- **To be sure at any size,** call `ranking.check_consistent(runners, faster)`, with the `group` that you rank by. It returns nothing, and fails exactly if some group is inconsistent. To check a newcomer, add it to the entries.

**A rank** is an exact decimal that prints as 2 or 2.5. Ordinal ranks break a tie by the order of your list.

**A percentile** is the share of the group, from 0 to 100, that's worse (`:below`), that's worse or tied, counting the entry itself (`:at_or_below`), or halfway between those (`:midpoint`, the default).

**Tiers** are numbered from 1, the best. Asking for fewer than one panics, so check a count from outside with `TierCount.of`. If a group doesn't divide evenly, the best tiers get one entry more. A tie that straddles a boundary goes by your rule, and keeping it whole may leave tiers uneven or empty.

| Rule | The tie goes |
|-|-|
| `:promote` | To the best tier that it reaches |
| `:demote` | To the worst tier that it reaches |
| `:middle` | To the tier of its middle entry, or of the earlier of its two middle ones |
| `:split` | Entry by entry, by ordinal rank, so the tiers stay even |

**A newcomer** gets the answer that it would have if it alone were added after the last entry.

## Prizes and points
`prizes` shares out a list of whole amounts, such as cents or points, first place first. Places past its end are worth 0.

```stet
import local/ranking { Comparison, lower_wins }

data Golfer { name: Text, strokes: Int?, is_pro: Bool = true }

fn fewer(a: Golfer, b: Golfer) -> Comparison { lower_wins(a.strokes, b.strokes) }

const purse: List<Int> = [1000, 601, 400, 200]

fn main() {
  golfers = [
    Golfer { name: "Ada", strokes: 68, is_pro: false },
    Golfer { name: "Ben", strokes: 70 },
    Golfer { name: "Cleo", strokes: none },
    Golfer { name: "Dev", strokes: 70 },
    Golfer { name: "Emi", strokes: 72 },
  ]

  payout = ranking.prizes(golfers, fewer, _ => purse, :equal, is_eligible: it => it.is_pro)
  for index, amount in payout.amounts {
    if amount is some(won) { Console.print("{golfers[index].name} {won}") }
  }

  for unpaid in payout.unpaid { Console.print("{unpaid.amount} unpaid") }
}
```

That prints Ada 0, Ben 800, Dev 800, Emi 400, and 201 unpaid. Cleo is unrankable, so her amount is none.

**A tie** pools the prizes of the places that it covers, and each of its entries gets an equal share, rounded down. Under `:equal`, the odd units stay unpaid. Under `:spread`, they go one each to the tie's earliest eligible entries in your list, so Ben would get 801. Prizes for places that nobody reaches stay unpaid.

**To pay in cash,** name your smallest coin in the list's units, as in `:coin(250)`. A tie's shares are then rounded down to a multiple of it, and what's cut off stays unpaid. An entry that ties with no other eligible one gets its prize as listed, multiple or not. So Ben and Dev would get 750 and Emi 400, with 301 unpaid. `:coin(1)` pays what `:equal` does. A coin below 1 panics, so check one from outside with `Coin.of`.

Rounding stops at the prize of the last place that the tie covers, so a better entry never gets less than a worse one, and improving a score never costs money. With `:coin(500)` or `:coin(1000)`, Ben and Dev would get second place's 601, and not 500 or 0. That's the only time that a tie's share isn't a multiple of the coin, and it can't happen if every prize is one.

**An ineligible entry** gets 0, takes up no prize place and has no share in a tie. Without `is_eligible`, everyone is eligible. It's only asked about rankable entries.

**Each group pays from a whole list of its own.** The third argument is given a group's key, and returns its list, as in `ranking.prizes(runners, faster, class => if class == "junior" { [30, 15] } else { [100, 60] }, :equal, group: it => it.class)`. It's only asked about groups that have a rankable entry. `payout.unpaid` has each such group's `key` and the `amount` that's left, even if that's 0, in the order of their first rankable entries.

**A bad list** has an amount that's negative, is more than the one before it, or takes the total past 10^18. It fails the whole call with `BadPrizeList`, whose `place` is the first at fault, counting from 1, even if nobody reaches it. An empty list is fine.

**To tell newcomers what they'd get,** call `ranking.newcomer_prizes(golfers, [you], fewer, _ => purse, :equal, is_eligible: it => it.is_pro)`, which gives `[667]` if you're a professional with 70. It only looks at the groups that rankable newcomers join, and at their lists.

Both calls refuse an inconsistent comparison just when ranking the same entries or newcomers would. So ineligible entries are checked too, and count towards the 64.

**Before you pay a group of more than 64 by a comparison that you wrote by hand, call `check_consistent`,** with any newcomer added to the entries. Neither call tries every pair there, so an inconsistent comparison can hand out money wrongly, with no warning.

## What it costs
A call sorts once, and then each newcomer takes a binary search. Ranking a million entries takes about half a second.

Trying every pair of n entries takes n × (n − 1) more comparisons, which is 4,032 for a group of 64. With Int scores, that about doubles the time to rank such a group. A newcomer to a small group takes two more comparisons for each entry there.

`check_consistent` pays that for every group. With Int scores, one group of 10,000 takes about 0.1 s, and one of 100,000 about 14 s. Its memory only grows in step with the number of entries.

In a group of more than 64, looking for an entry that ties with everything takes one more comparison for each entry in first place. If the whole group ties, the first newcomer that doesn't join the tie takes another for each.

Sharing out prizes takes about as long as ranking, under any rule and however large the ties, and a newcomer to a large group still only takes a binary search. On top of that, each group's list is fetched and checked to its end, once in a call, even if other groups have the same list. Ten million prizes add about 0.02 s.

## What's proved
The rules are proved for any grouping and any comparison. To do that, proved.stet uses entries that carry their own table of results.

### If the comparison is consistent in each group
For newcomers, each group that one joins has to stay consistent with that newcomer added. The other groups needn't be consistent.

Ranks, percentiles, tiers and standings:
- No call for these is refused, and each answers none for exactly the unrankable entries.
- Each rank is just what its convention's definition gives, counting only the rankable entries of its own group.
- Equal entries get equal ranks, except under ordinal, where the earlier one is ahead. A better entry always ranks ahead of a worse one.
- In each group, the fractional ranks add up to the same total as the ordinal ones.
- A percentile is within 1e-12 of the share that its rule counts. Equal entries get the very same one, and a better entry gets a higher one.
- `Standing.percentile`, which `percentiles` calls, stays within 0 to 100. It puts the first at exactly 100 under `:at_or_below`, and the last at exactly 0 under `:below`.
- A tier is between 1 and the count, and a better entry never gets a worse one. Only `:split` parts a tie.
- Each entry gets the tier that its tie rule picks, as in the table above.
- Under `:split`, or in a group without ties, the tiers differ in size by at most one, and the best ones are the larger.
- A newcomer is told the rank that `ranks` gives it once it's added. Its standing counts exactly the better, equal and worse entries of its group.

Prizes, if no list is bad:
- Neither call for prizes fails.
- Each entry gets just the share that the rules above give it, counting only the eligible, rankable entries of its own group.
- Among a group's eligible entries, a better one is never paid less than a worse one. Equal ones are paid the same under `:equal` and `:coin`, and within one unit under `:spread`.
- Under `:coin`, an eligible entry that ties with no other eligible one gets its listed prize.
- Under `:coin`, a tie's share is at least the prize of the last place that it covers, and is either that prize or a multiple of the coin. It's never more than under `:equal`, and never a whole coin less.
- If a rankable entry is replaced by a better one, with the same group and eligibility, it isn't paid less, under any rule for odd units. The comparison has to be consistent with either of the two in that place, and with both in the group.
- A newcomer is told the amount that `prizes` gives it once it's added.

### Even if the comparison is inconsistent
- No call that takes your entries panics, given a valid tier count or coin.
- A call that answers gives none for exactly the unrankable entries or newcomers.
- `ranks`, `percentiles`, `tiers`, `standings` and `prizes` fail if a group of up to 64 is inconsistent.
- The three calls for newcomers fail if a newcomer's group, with it alone added, has up to 64 and is inconsistent.
- At any size, `ranks`, `percentiles`, `tiers`, `standings` and `prizes` fail if one entry ties with all of its group both ways round, and the others are consistent but don't all tie. So do the three calls for newcomers, if a rankable newcomer joins such a group.
- `check_consistent` passes exactly if every group is consistent, however large.
- When `standings`, `prizes` or `check_consistent` refuses a comparison, it names rankable entries of one inconsistent group.
- If `ranks` answers, then in each group of up to 64, a better entry ranks ahead of a worse one, and equal entries get equal ranks, except under ordinal.
- If `prizes` answers, it says what's unpaid in each group that has a rankable entry. That and what's paid there add up to exactly the list's total, and none of those amounts is negative.
- `prizes` fails if a rankable entry's group has a bad list, and `newcomer_prizes` if a rankable newcomer's group has one. A `BadPrizeList` gives the first place at fault in such a list.
- The calls for prizes only ask `is_eligible` about rankable entries. `standings`, `newcomer_standings` and `check_consistent` only ask `group` about rankable ones.

### The built-in comparisons
`lower_wins` and `higher_wins` are consistent on Ints and F64s, and point the way that their names say. A missing score or a NaN is unrankable, and no other is.

### Where the proofs stop
- They assume that your comparison, `group`, prize lists and `is_eligible` give the same answer each time, have no effects, and don't panic.
- **If an inconsistent group of more than 64 goes unnoticed, its answers can be unfair.** Its prizes still add up, but a better entry can be ranked behind a worse one, or paid less. That call's percentiles, tiers and newcomers aren't proved right in its other groups either. `check_consistent` rules this out.

## What's only tested
- What else the quick checks refuse in a group of more than 64. Each check has a case that it alone catches.
- That in a large group, a newcomer is refused if it's the one that ties with everything, or if it's the only one that differs in a group with such an entry.
- That a refusal of newcomers names rankable entries or newcomers of one inconsistent group.
- That in a group of more than 64, the two calls for prizes refuse just what ranking does, and that at any size they give the same indexes as ranking.
- That `payout.unpaid` has each group once, in order, and no others. That only the lists which are needed are asked for, once each, and that `newcomer_prizes` only asks who's eligible in the groups that newcomers join.
- That `Coin.of` refuses a coin below 1.
- How many comparisons it takes to try every pair, or to place many newcomers around one large tie.
- That in a large group, near misses, as in "within one is a tie", are either refused or ranked without parting equal scores or putting a better one behind. That's only tried on every list of up to five scores from 0 to 4, followed by 65 that are far apart, with competition ranks. Ordinal ranks and `:split` can put a better score behind inside such a tie.
- That in a large group, a newcomer is refused if it makes a chain of near misses out of distinct scores. That's tried with up to four such scores. A repeated score can hide the chain.
- That a comparison which answers at random causes no panic.
- That a program which declares `must not panic` can be released. test/must_not_panic.sh releases one that pays prizes, and slow/every_call_must_not_panic.sh one that makes every call.
- That the comparison is never asked about entries of two groups.
- That any other whole percentile, such as 7, has no rounding error.
- The defaults for `group`, `is_eligible` and the percentile rule, `lower_wins` and `higher_wins` on tuples, and how a rank prints.

The tests also compare standings and prizes with plain models, and test/large.stet ranks and pays a million entries.
