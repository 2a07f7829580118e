// A slow, plain version of the package, which counts in place of sorting and calls none of its
// code.

import ranking { Comparison, OddUnitRule, Standing }
import ./runners { Heat, Runner, Seconds }

// Returns the times of the runners in a heat who have one.
pub fn times_in(runners: [Runner], heat: Heat) -> List<Seconds> {
  runners.filter(runner => runner.heat == heat).filter_map(runner => runner.seconds)
}

pub fn standing_of(runners: [Runner], index: Size) -> Standing? {
  heat = runners[index].heat
  own = try runners[index].seconds
  faster = times_in(runners, heat).filter(time => time < own)
  Standing {
    ahead: faster.size,
    distinct_ahead: Set.of(faster).size,
    tied_earlier: times_in(runners[..index], heat).count(time => time == own),
    tied_later: times_in(runners[index + 1..], heat).count(time => time == own),
    behind: times_in(runners, heat).count(time => time > own),
  }
}

// Hands out the prizes one place at a time.
pub fn amount_due(runners: [Runner], index: Size, list: [Int], odd_units: OddUnitRule) -> Int? {
  runner = runners[index]
  own_time = try runner.seconds
  if runner.is_guest { return 0 }

  times =
    runners.filter(it => it.heat == runner.heat and not it.is_guest).filter_map(it => it.seconds)
  var pool = 0, last_prize = 0
  for place, time in times.sorted() {
    if time == own_time {
      last_prize = list.get(place) else 0
      pool += last_prize
    }
  }

  tie = List.filled_by(runners.size, other => other).filter(other => runners[other] == runner)
  even = pool / tie.size
  if odd_units is :coin(coin) { return max(last_prize, even - even % coin) }

  lucky = tie.first_items(pool - even * tie.size)
  if odd_units == :spread and lucky.has(index) { even + 1 } else { even }
}

// Tries to put the entries in one order that agrees with every pair, by taking off the unbeaten
// ones as a tie until none are left.
pub fn can_be_ordered(entries: [Int], compare: fn(Int, Int) -> Comparison) -> Bool {
  var left = copy entries
  while not left.is_empty() {
    best = left.filter(entry => left.all(other => compare(other, entry) != :better))
    left.retain(entry => not best.has(entry))
    is_next_tie = not best.is_empty()
      and best.all(a => best.all(b => compare(a, b) == :tied))
      and best.all(a => left.all(b => compare(a, b) == :better and compare(b, a) == :worse))
    if not is_next_tie { return false }
  }

  true
}
