// "Within one is a tie" is the likeliest inconsistent comparison: 1 ties with 2, and 2 with 3, but
// 1 beats 3.

import ranking { Comparison, InconsistentComparison, lower_wins }

fn within_one(a: Int, b: Int) -> Comparison {
  if (a - b).abs() <= 1 { :tied } else { lower_wins(a, b) }
}

test "a chain of near misses is refused if it's passed in order" {
  expect ranking.standings(each([1, 2, 3], [3, 2, 1]), within_one) fails InconsistentComparison {
    first: 1,
    second: 2,
  }
}

// Finding the one pair that doesn't tie could take a comparison of every pair.
test "near misses pass as one tie if they all tie with the first of them" {
  expect ranking.ranks([2, 1, 3], within_one, :competition) == [1, 1, 1]
}

test "near misses that would part two equal scores are refused" {
  expect ranking.standings([1, 2, 1, 3, 2], within_one) fails InconsistentComparison {
    first: 0,
    second: 4,
  }
}

fn expect_fair_or_refused(scores: [Int]) {
  ranks = ranking.ranks(scores, within_one, :competition) catch _ {
    expect has_a_chain(scores)
    return
  }

  for i, a in scores {
    for j, b in scores {
      (some(a_rank), some(b_rank)) = (ranks[i], ranks[j]) else panic("all are rankable")
      if a == b { expect a_rank == b_rank }
      if a + 1 < b { expect a_rank <= b_rank }
    }
  }
}

// Without a chain, the comparison is consistent on these scores.
fn has_a_chain(scores: [Int]) -> Bool {
  scores.any(score => scores.has(score + 1) and scores.has(score + 2))
}

test "near misses that aren't refused never part equal scores or put a better one behind" {
  // Each number's digits in base 5 are one list of scores.
  size = each(1..=7)
  for number in 0..5.pow(size) {
    scores = List.filled_by(size, place => number / 5.pow(place) % 5)
    expect_fair_or_refused(scores)
  }
}

test "a newcomer that would make a chain of near misses is refused" {
  (scores, newcomer) = each(([1, 2], 0), ([1, 2], 3), ([1, 3], 2), ([2, 1], 0))
  expect ranking.newcomer_ranks(
    scores,
    [newcomer],
    within_one,
    :ordinal,
  ) fails InconsistentComparison { first: 1, second: 2 }
}
