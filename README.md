# ranking
This Stet package gives entries ranks, percentiles, tiers and prizes when some of them tie. It's meant for results pages, league tables and payouts. You pass your entries and a comparison, and get back a list with an answer for each entry, at the same index. Your list isn't moved or copied.

## Ranking a race
Add the package to a program with `stet add PATH_TO_THIS_FOLDER local/ranking`. Then put this in src/main.stet, and run `stet run`.

```stet
import local/ranking { Comparison, lower_wins }

data Runner { name: Text, class: Text, seconds: Int? }

fn faster(a: Runner, b: Runner) -> Comparison { lower_wins(a.seconds, b.seconds) }

fn main() -> u8 {
  runners = [
    Runner { name: "Ada", class: "adult", seconds: 61 },
    Runner { name: "Ben", class: "junior", seconds: 75 },
    Runner { name: "Cleo", class: "adult", seconds: 58 },
    Runner { name: "Dev", class: "adult", seconds: none },
    Runner { name: "Emi", class: "junior", seconds: 61 },
  ]

  ranks = ranking.ranks(runners, faster, :competition) catch refusal {
    Log.line("can't order {runners[refusal.first].name} and {runners[refusal.second].name}")
    return 1
  }

  for index, rank in ranks {
    name = runners[index].name
    Console.print(if rank is some(place) { "{name} {place}" } else { "{name} didn't finish" })
  }

  0
}
```

It prints:

```text
Ada 2
Ben 4
Cleo 1
Dev didn't finish
Emi 2
```

The `catch` only runs if the comparison contradicts itself, which this one never does (see [Refusals](#refusals)). To see a whole results page, run `stet run demo/main.stet` in this folder.

Here is what other calls give for those runners, where `you` is a runner who took 60 seconds.

| Call | Result |
|-|-|
| `ranking.ranks(runners, faster, :dense)` | `[2, 3, 1, none, 2]` |
| `ranking.ranks(runners, faster, :ordinal)` | `[2, 4, 1, none, 3]` |
| `ranking.ranks(runners, faster, :fractional)` | `[2.5, 4, 1, none, 2.5]` |
| `ranking.ranks(runners, faster, :competition, group: runner => runner.class)` | `[2, 2, 1, none, 1]` |
| `ranking.percentiles(runners, faster)` | `[50.0, 12.5, 87.5, none, 50.0]` |
| `ranking.tiers(runners, faster, 2, :promote)` | `[1, 2, 1, none, 1]` |
| `ranking.newcomer_ranks(runners, [you], faster, :competition)` | `[2]` |

**A rank** is a place, counted from 1, as an exact decimal that prints as 2 or 2.5. When two runners share second place, `:competition` calls the next one fourth, and `:dense` calls it third. `:ordinal` breaks the tie by the order of your list, and `:fractional` gives both the mean of their places.

**A percentile** is the share of the group, from 0 to 100, that's worse (`:below`), that's worse or tied, counting the entry itself (`:at_or_below`), or halfway between those (`:midpoint`, the default).

**Tiers** divide a group into equal parts, such as quarters, and the best is 1. If a group doesn't divide evenly, the best tiers get one entry more. Asking for fewer than one panics, so check a count from outside with `TierCount.of`. A tie that straddles a boundary goes by your rule, and keeping it whole may leave tiers uneven or empty.

| Rule | The tie goes |
|-|-|
| `:promote` | To the best tier that it reaches |
| `:demote` | To the worst tier that it reaches |
| `:middle` | To the tier of its middle entry, or of the earlier of its two middle ones |
| `:split` | Entry by entry, by ordinal rank, so the tiers stay even |

**The comparison** says whether its first entry is `:better`, `:tied`, `:worse` or `:incomparable`. `lower_wins` and `higher_wins` do that for any score with an order, including a tuple such as `(points, goals)`. An entry that's incomparable with itself, as one with a missing score or a NaN is, is *unrankable*. It gets none and isn't counted.

**Groups** are ranked apart. Every call takes an optional `group`, which gives a rankable entry's key. Entries of two groups are never compared, so one event can have times and another distances.

**A newcomer** gets the answer that it would have if it alone were added after the last entry. Only the groups that rankable newcomers join are looked at.

To show several numbers for each entry, call `standings` or `newcomer_standings` once, and ask each `Standing` for its `rank`, `percentile`, `tier` or `tie_size`, as the demo does.

## Paying prizes
`prizes` shares out a list of whole amounts, such as cents or points, first place first.

```stet
import local/ranking { Comparison, lower_wins }

data Golfer { name: Text, strokes: Int?, is_pro: Bool = true }

fn fewer(a: Golfer, b: Golfer) -> Comparison { lower_wins(a.strokes, b.strokes) }

const purse: List<Int> = [1000, 601, 400, 200]

fn main() {
  golfers = [
    Golfer { name: "Ada", strokes: 68, is_pro: false },
    Golfer { name: "Ben", strokes: 70 },
    Golfer { name: "Cleo", strokes: none },
    Golfer { name: "Dev", strokes: 70 },
    Golfer { name: "Emi", strokes: 72 },
  ]

  payout = ranking.prizes(golfers, fewer, _ => purse, :equal, is_eligible: it => it.is_pro)
  for index, amount in payout.amounts {
    if amount is some(won) { Console.print("{golfers[index].name} {won}") }
  }

  for unpaid in payout.unpaid { Console.print("{unpaid.amount} unpaid") }
}
```

Cleo is unrankable, so her amount is none, and it prints:

```text
Ada 0
Ben 800
Dev 800
Emi 400
201 unpaid
```

Places past the end of the list are worth 0, and prizes that nobody reaches stay unpaid. **An ineligible entry** gets 0, takes up no prize place and has no share in a tie. Without `is_eligible`, everyone is eligible.

**A tie** pools the prizes of the places that it covers, and each of its entries gets an equal share, rounded down. Your rule says what happens to the odd units.
- Under `:equal`, they stay unpaid.
- Under `:spread`, they go one each to the tie's earliest eligible entries in your list, so Ben would get 801.
- Under `:coin(250)`, a tie's shares are rounded down to a multiple of 250, so Ben and Dev would get 750, and what's cut off stays unpaid. Rounding stops at the prize of the last place that the tie covers, so with `:coin(500)` they'd get 601. An entry that ties with no other eligible one is paid as listed. A coin below 1 panics, so check one from outside with `Coin.of`.

**Each group pays from a whole list of its own.** The third argument is given a group's key and returns its list. It's asked once for each group that has a rankable entry. `payout.unpaid` has each such group's `key` and the `amount` that's left, even if that's 0, in the order of their first rankable entries.

**To tell newcomers what they'd get,** call `ranking.newcomer_prizes(golfers, [you], fewer, _ => purse, :equal, is_eligible: it => it.is_pro)`. That gives `[667]` if you're a professional with 70.

## Refusals
A call can fail in two ways, and then it answers for none of its groups.

**`BadPrizeList`** means that an amount is negative, is more than the one before it, or takes the total past 10^18. Its `place` is the first at fault, counting from 1, even if nobody reaches it. An empty list is fine.

**`InconsistentComparison`** means that the comparison isn't *consistent*: there's no one order of a group's rankable entries, with ties, that agrees with what it says of every pair, both ways round, and of each entry with itself. "Within a second is a tie" isn't consistent, so round the scores instead. Nor is "whoever won their match", since three teams can beat each other in a circle. The failure's `first` and `second`, which may be the same, are the indexes of rankable entries of one inconsistent group. Newcomers are numbered on from the last entry. The calls for prizes refuse a comparison just when ranking would.

**A group is *small* if it has up to 64 rankable entries,** eligible or not. A newcomer counts itself, but no other newcomer. In a small group, every pair is tried, so an inconsistent comparison is always refused.

A large group only gets quick checks, which can miss a contradiction. Equal entries can then get different ranks, a better one can be ranked behind a worse one or paid less, and a newcomer's answer or refusal may not be what it gets once it's added. The checks do notice one *wildcard*, which is an entry that ties with everything, if the others are consistent and don't all tie. A NaN is a wildcard if you compare with `<` and `>`, and call the rest a tie. Two wildcards can be missed.

**So before you pay a large group by a comparison that you wrote by hand, call `ranking.check_consistent(golfers, fewer)`,** with the `group` that you rank by, and with any newcomer added to the entries. It returns nothing, and fails exactly if some group is inconsistent, at any size.

## What it costs
A call sorts once, and then each newcomer to a large group takes a binary search, so ask about many newcomers in one call. Ranking or paying a million entries takes about half a second. Trying every pair about doubles the time to rank the largest small group. `check_consistent` does that for every group, so with Int scores, it takes about 0.1 s for a group of 10,000, and about 14 s for 100,000.

## What's proved
`stet prove` proves the rules below for any grouping and any comparison. To do that, proved.stet uses entries that carry their own table of results. The proofs assume that the functions which you pass give the same answer each time, have no effects, and don't panic.

**If the comparison is consistent in each group,** and no prize list is bad, then these hold. For newcomers, only the groups that they join have to be consistent, with each newcomer added alone.
- No call is refused.
- Each rank, tier and amount is just what the rules above give it, counting only the entry's own group. A percentile is within 1e-12 of its share.
- Equal entries get equal ranks, except under `:ordinal`, and the very same percentile. Only `:split` parts them into two tiers. They're paid the same if they're eligible, or within one unit under `:spread`.
- A better entry ranks ahead of a worse one, gets a higher percentile, and never gets a worse tier. If both are eligible, it's never paid less.
- In each group, the fractional ranks add up to the same total as the ordinal ones.
- A percentile stays within 0 to 100. The first is at exactly 100 under `:at_or_below`, and the last at exactly 0 under `:below`.
- Under `:split`, or in a group without ties, the tiers differ in size by at most one, and the best ones are the larger.
- Under `:coin`, a share is either a multiple of the coin or the prize of its tie's last place. It's never more than under `:equal`, and never a whole coin less.
- An entry that's replaced by a better one, with the same group and eligibility, isn't paid less. The comparison has to be consistent with either of the two in that place, and with both in the group.
- A newcomer is told the rank and the amount that it gets once it's added. Its standing counts exactly the better, equal and worse entries of its group.

**Even if the comparison is inconsistent,** these hold.
- No call that takes your entries panics, given a valid tier count or coin.
- A call that answers gives none for exactly the unrankable entries or newcomers.
- A call fails if a small group is inconsistent, or if a group of any size has one wildcard among entries that are consistent and don't all tie. The calls for newcomers do so for the groups that they join.
- If `ranks` answers, then in each small group, a better entry ranks ahead of a worse one, and equal ones get equal ranks, except under `:ordinal`.
- `check_consistent` passes exactly if every group is consistent.
- When `standings`, `prizes` or `check_consistent` refuses a comparison, it names rankable entries of one inconsistent group.
- If `prizes` answers, it says what's unpaid in each group that has a rankable entry. That and what's paid there add up to exactly the list's total, and none of those amounts is negative.
- `prizes` fails if a rankable entry's group has a bad list, and `newcomer_prizes` if a rankable newcomer's group has one. A `BadPrizeList` gives the first place at fault in such a list.
- The calls for prizes only ask `is_eligible` about rankable entries. `standings`, `newcomer_standings` and `check_consistent` only ask `group` about rankable ones.

If an inconsistent large group goes unnoticed, that call's percentiles, tiers and newcomers aren't proved right in its other groups either.

**`lower_wins` and `higher_wins`** are proved consistent on Ints and F64s, and point the way that their names say. A missing score or a NaN is unrankable, and no other is.

## What's only tested
`stet test --scripts` compares standings and prizes with plain models, ranks and pays a million entries, and runs the two programs above. It's also all that checks the following.
- In a large group, each quick check has a case that it alone catches. A newcomer is refused there if it's the wildcard, or if it's the only one that differs in a group that has one.
- In a large group under "within one is a tie", up to five close scores are either refused or given competition ranks that keep equal scores together and no better one behind. A newcomer is refused if it makes a chain out of up to four distinct ones.
- A refusal of newcomers names rankable entries or newcomers of one inconsistent group.
- The calls for prizes refuse the same comparisons as ranking does in a large group, and give the same indexes at any size.
- `payout.unpaid` has each group once, in order, and no others. Only the lists that are needed are asked for, once each, and `newcomer_prizes` only asks who's eligible in the groups that newcomers join.
- The comparison is never asked about entries of two groups, and one that answers at random causes no panic. The tests count how often it's asked when every pair is tried, and when many newcomers join one group.
- A program that declares `must not panic` can be released if it pays prizes. slow/every_call_must_not_panic.sh, which you run by hand, releases one that makes every call.
- `TierCount.of` and `Coin.of` refuse a number below 1, a whole percentile such as 7 has no rounding error, and a rank prints as described.
- The defaults are as described, and `lower_wins` and `higher_wins` work on tuples.
