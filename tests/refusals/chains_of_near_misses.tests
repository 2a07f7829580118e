// Near misses are scores that are within one of each other. Three in a row make a chain, for which
// `within_one` is inconsistent.

import ranking { InconsistentComparison }
import ../helpers/comparisons { far_apart, within_one }

test "a chain of near misses is refused if it's passed in order" {
  scores: List<Int?> = each([1, 2, 3], [3, 2, 1])
  expect ranking.standings(
    each(scores, scores + far_apart(65)),
    within_one,
  ) fails InconsistentComparison { first: 1, second: 2 }
}

// Finding the one pair that doesn't tie could take a comparison of every pair.
test "in a large group, near misses pass as one tie if they all tie with the first of them" {
  scores: List<Int?> = [2, 1, 3]
  expect ranking.ranks(scores + far_apart(65), within_one, :competition)[..3] == [1, 1, 1]
}

test "near misses that would part two equal scores are refused" {
  scores: List<Int?> = [1, 2, 1, 3, 2]
  expect ranking.standings(
    each(scores, scores + far_apart(65)),
    within_one,
  ) fails InconsistentComparison { first: 0, second: 4 }
}

fn expect_fair_or_refused(scores: [Int], others: [Int?]) {
  ranks = ranking.ranks(scores.map(it => some(it)) + others, within_one, :competition) catch _ {
    expect has_a_chain(scores)
    return
  }

  for i, a in scores {
    for j, b in scores {
      (some(a_rank), some(b_rank)) = (ranks[i], ranks[j]) else panic("all are rankable")
      if a == b { expect a_rank == b_rank }
      if a + 1 < b { expect a_rank <= b_rank }
    }
  }
}

// Without a chain, the comparison is consistent on these scores.
fn has_a_chain(scores: [Int]) -> Bool {
  scores.any(score => scores.has(score + 1) and scores.has(score + 2))
}

// Returns every list of this many scores from 0 to 4. Each is a number's digits in base 5.
fn every_list(size: Size) -> List<List<Int>> {
  List.filled_by(5.pow(size), number => List.filled_by(size, place => number / 5.pow(place) % 5))
}

test "near misses that aren't refused never part equal scores or put a better one behind" {
  for scores in every_list(each(1..=7)) { expect_fair_or_refused(scores, []) }
}

test "near misses in a large group are refused, or keep equal scores together and better ones ahead" {
  for scores in every_list(each(1..=5)) { expect_fair_or_refused(scores, far_apart(65)) }
}

test "a newcomer that would make a chain of near misses is refused" {
  (scores, newcomer) = each(([1, 2], 0), ([1, 2], 3), ([1, 3], 2), ([2, 1], 0))
  expect ranking.newcomer_ranks(
    scores.map(it => some(it)),
    [some(newcomer)],
    within_one,
    :ordinal,
  ) fails InconsistentComparison { first: 1, second: 2 }
}

fn expect_real_standing_or_refused(scores: [Int], others: [Int?], newcomer: Int) {
  joined = scores + [newcomer]
  entries = scores.map(it => some(it)) + others
  told = ranking.newcomer_standings(entries, [some(newcomer)], within_one) catch _ {
    expect has_a_chain(joined)
    return
  }

  // A repeated score can hide a near miss in the middle of a tie.
  if not has_a_chain(scores) and Set.of(scores).size == scores.size {
    expect not has_a_chain(joined)
  }

  // In a large group, sorting can turn up a chain that the quick checks miss, and move the
  // newcomer.
  if entries.size >= 64 and has_a_chain(joined) { return }

  real = ranking.standings(entries + [some(newcomer)], within_one) catch _ { return }
  expect told[0] == real[entries.size]
}

test "among near misses, a newcomer is never told one standing and then given another" {
  for scores in every_list(each(0..=5)) {
    for newcomer in 0..5 { expect_real_standing_or_refused(scores, [], newcomer) }
  }
}

test "in a large group, a newcomer that makes a chain of distinct scores is refused" {
  for scores in every_list(each(0..=4)) {
    for newcomer in 0..5 {
      expect_real_standing_or_refused(scores, far_apart(65), newcomer)
    }
  }
}
