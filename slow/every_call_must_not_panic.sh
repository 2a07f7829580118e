#!/bin/sh
# Releases a program like test/must_not_panic.sh's that makes every public call, on entries, lists
# and rules that the prover can't know. It takes about two minutes. Run it from the package's top.
set -eu

package=$PWD
caller=$(mktemp -d)
trap 'rm -rf "$caller"' EXIT
cd "$caller"
stet new . tool empty
stet add "$package" local/ranking

cat > src/main.stet <<'END'
must not panic

import local/ranking {
  Coin, Comparison, Convention, OddUnitRule, PercentileRule, TierCount, TieRule,
}

data Runner { class: Text, seconds: F64?, points: Int?, is_member: Bool }

fn compare(a: Runner, b: Runner) -> Comparison {
  if a.class == "timed" {
    ranking.lower_wins(a.seconds, b.seconds)
  } else {
    ranking.higher_wins(a.points, b.points)
  }
}

fn class_of(runner: Runner) -> Text { runner.class }

fn show_places(runners: [Runner], newcomers: [Runner], count: TierCount) {
  ranking.check_consistent(runners, compare, class_of)
  for convention in Convention.all {
    ranks = ranking.ranks(runners, compare, convention, class_of)
    told = ranking.newcomer_ranks(runners, newcomers, compare, convention, class_of)
    Console.print("{ranks.filter_map(rank => rank)} {told.filter_map(rank => rank?.text())}")
  }

  for rule in PercentileRule.all {
    Console.print("{ranking.percentiles(runners, compare, rule, class_of).filter_map(it => it)}")
  }

  for ties in TieRule.all {
    Console.print("{ranking.tiers(runners, compare, count, ties, class_of).filter_map(it => it)}")
  }

  found = ranking.standings(runners, compare, class_of)
  told = ranking.newcomer_standings(runners, newcomers, compare, class_of)
  for standing in (found + told).filter_map(it => it) {
    Console.print("{standing.tie_size()} of {standing.group_size()}")
  }
}

fn show_prizes(runners: [Runner], newcomers: [Runner], list: [Int], rule: OddUnitRule) {
  payout = ranking.prizes(runners, compare, _ => list, rule, class_of, it => it.is_member)
  told = ranking.newcomer_prizes(
    runners, newcomers, compare, _ => list, rule, class_of, it => it.is_member,
  )
  Console.print("{(payout.amounts + told).filter_map(it => it)}")
  Console.print("{payout.unpaid.map(it => it.amount)}")
}

fn main() {
  numbers = Env.args().filter_map(arg => arg.to_int())
  runners = numbers.map(n => Runner {
    class: if n < 0 { "timed" } else { "scored" },
    seconds: F64(n),
    points: n,
    is_member: n % 2 == 0,
  })
  newcomers = runners.first_items(3)
  for number in numbers {
    if TierCount.of(number) is some(count) {
      show_places(runners, newcomers, count) catch refusal { Console.print("{refusal}") }
    }

    coin = Coin.of(number) else continue
    for rule in [OddUnitRule.equal, :spread, :coin(coin)] {
      show_prizes(runners, newcomers, numbers, rule) catch refusal { Console.print("{refusal}") }
    }
  }
}
END

stet release
