// Inconsistent comparisons that people really write, and what's expected of a refusal.

import ranking { Comparison, InconsistentComparison, lower_wins }

// "Within one is a tie" is the likeliest: 1 ties with 2, and 2 with 3, but 1 beats 3.
pub fn within_one(first: Int?, second: Int?) -> Comparison {
  (some(a), some(b)) = (first, second) else return :incomparable
  if (a - b).abs() <= 1 { :tied } else { lower_wins(a, b) }
}

// Returns 10, 20, 30 and so on, which make a group large and are within one of no small score.
pub fn far_apart(count: Size) -> List<Int?> { List.filled_by(count, i => some(10 * (i + 1))) }

// Returns `count` rankable scores, with a chain that the quick checks miss, and five missing ones.
pub fn hidden_chain(count: Size) -> List<Int?> {
  chain: List<Int?> = [2, 1, 3]
  chain + far_apart(count - 3) + List<Int?>.filled(5, none)
}

// Passes a comparison's answer on, and counts it.
pub fn counted(answer: Comparison, edit asked: Int) -> Comparison {
  asked += 1
  answer
}

// No call answers for these entries.
pub fn expect_refused<Entry>(entries: [Entry], compare: fn(Entry, Entry) -> Comparison) {
  expect ranking.ranks(entries, compare, :competition) fails InconsistentComparison { .. }
  expect ranking.percentiles(entries, compare) fails InconsistentComparison { .. }
  expect ranking.tiers(entries, compare, 2, :promote) fails InconsistentComparison { .. }
  expect ranking.standings(entries, compare) fails InconsistentComparison { .. }
  expect ranking.prizes(
    entries,
    compare,
    _ => [1000, 500, 250],
    :equal,
  ) fails InconsistentComparison { .. }
}

// This also tries every pair, which would be slow for many large groups.
pub fn expect_inconsistent<Entry>(entries: [Entry], compare: fn(Entry, Entry) -> Comparison) {
  expect_refused(entries, compare)
  expect ranking.check_consistent(entries, compare) fails InconsistentComparison { .. }
}
