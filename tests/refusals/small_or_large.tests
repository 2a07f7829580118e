// Which entries count towards the 64 that a small group may have.

import ranking { Comparison, InconsistentComparison, higher_wins, lower_wins }
import ../helpers/comparisons { expect_inconsistent, far_apart, hidden_chain, within_one }

test "every pair is tried among 64 rankable entries, and not among 65" {
  expect_inconsistent(hidden_chain(64), within_one)
  expect ranking.ranks(hidden_chain(65), within_one, :competition)
    == List.filled_by(70, i => if i < 65 {
      some(ranking.Rank(if i < 3 { 1 } else { i + 1 }))
    } else {
      none
    })
}

test "a newcomer counts towards the 64, and the other newcomers don't" {
  expect ranking.newcomer_ranks(
    hidden_chain(63),
    [5, 7],
    within_one,
    :competition,
  ) fails InconsistentComparison { first: 1, second: 2 }
  expect ranking.newcomer_ranks(hidden_chain(64), [5, 7], within_one, :competition) == [4, 4]
}

// The lower wins, except that 99 beats 0.
fn with_an_upset(a: Int, b: Int) -> Comparison {
  if (a, b) is (0, 99) | (99, 0) { higher_wins(a, b) } else { lower_wins(a, b) }
}

test "a newcomer is tried against each of 63 entries, and not each of 64" {
  entries = List.filled_by(64, i => i)
  expect ranking.newcomer_ranks(
    entries[..63],
    [99],
    with_an_upset,
    :competition,
  ) fails InconsistentComparison { first: 0, second: 63 }
  expect ranking.newcomer_ranks(entries, [99], with_an_upset, :competition) == [65]
}

test "other groups don't count towards the 64" {
  scores = far_apart(1000) + [2, 1, 3]
  expect ranking.ranks(
    scores,
    within_one,
    :competition,
    score => score is some(1..=3),
  ) fails InconsistentComparison { first: 1001, second: 1002 }
}

// Only trying every pair finds the near misses among 2, 1 and 3, of which only 2 is eligible.
fn prize_among_near_misses(size: Size) -> Int? {
  scores: List<Int?> = [2, 1, 3, none]
  entries = scores + far_apart(size - 3)
  ranking.prizes(entries, within_one, _ => [100, 50], :equal, is_eligible: it => it == 2).amounts[0]
}

test "ineligible entries count towards the 64" {
  expect prize_among_near_misses(64) fails InconsistentComparison { .. }
  expect prize_among_near_misses(65) == 100
}

fn prize_of_guest_among_near_misses(size_with_guest: Size) -> Int? {
  scores: List<Int?> = [2, 1, 3, none]
  entries = scores + far_apart(size_with_guest - 4)
  ranking.newcomer_prizes(
    entries,
    [9999],
    within_one,
    _ => [100],
    :equal,
    is_eligible: it => it == 2,
  )[0]
}

test "an ineligible newcomer counts towards the 64" {
  expect prize_of_guest_among_near_misses(64) fails InconsistentComparison { .. }
  expect prize_of_guest_among_near_misses(65) == 0
}
