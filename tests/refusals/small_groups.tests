// A group of up to 64 is refused exactly if its comparison is inconsistent, and so is a group of
// any size by `check_consistent`.

import ranking { Comparison, InconsistentComparison, higher_wins, lower_wins }
import ../helpers/comparisons { counted, expect_inconsistent, far_apart, within_one }
import ../helpers/golf

table Team | points: Int {
  a        | 6
  b        | 6
  c        | 6
  d        | 0
}

// Goes by points, and then by who won their match.
fn by_results(first: Team, second: Team, wins: [(Team, Team)]) -> Comparison {
  higher_wins((first.points, wins.has((first, second))), (second.points, wins.has((second, first))))
}

fn league(first: Team, second: Team) -> Comparison {
  by_results(first, second, [(:a, :b), (:b, :c), (:c, :a)])
}

// The test that calls this runs once for each order.
fn each_order<Entry: Copy + Owned>(entries: [Entry]) -> List<Entry> {
  var order = List<Entry>()
  for entry in entries { order.insert(each(0..=order.size), entry) }
  order
}

test "a circle of wins is refused, in whatever order it's passed" {
  expect_inconsistent(each_order(Team.all), league)
}

fn league_that_a_wins(first: Team, second: Team) -> Comparison {
  by_results(first, second, [(:a, :b), (:b, :c), (:a, :c)])
}

test "wins that make no circle are ranked" {
  teams: List<Team> = [:c, :d, :a, :b]
  expect ranking.ranks(teams, league_that_a_wins, :competition) == [3, 4, 1, 2]
  expect ranking.check_consistent(teams, league_that_a_wins) succeeds
}

test "a circle that runs through two groups is no contradiction" {
  expect ranking.ranks(Team.all, league, :competition, team => team is :a | :b) == [1, 2, 1, 2]
}

test "a chain of near misses is refused" {
  scores: List<Int?> = each([2, 1, 3], [0, 1, 2, 0], [1, 2, 1, 0])
  expect_inconsistent(scores, within_one)
}

test "near misses that make no chain are ranked" {
  scores: List<Int?> = [1, 2, 5, 6]
  expect ranking.ranks(scores, within_one, :competition) == [1, 1, 3, 3]
}

test "the best and the worst have to be comparable" {
  expect_inconsistent(each_order([0, 1, 2]), (a, b) => {
    if (a - b).abs() == 2 { :incomparable } else { lower_wins(a, b) }
  })
}

test "a win that's a tie the other way round is refused" {
  expect_inconsistent(each_order([0, 1]), (a, b) => if a < b { :better } else { :tied })
}

test "a newcomer that would close a circle is refused" {
  expect ranking.newcomer_ranks(
    [Team.a, :b, :d],
    [:c],
    league,
    :competition,
  ) fails InconsistentComparison { first: 0, second: 3 }
}

test "newcomers that would only close a circle together are ranked" {
  expect ranking.newcomer_ranks([Team.a, :d], [:b, :c], league, :competition) == [2, 1]
}

test "a circle only fails a newcomer that joins its group" {
  circle = [Team.a, :b, :c]
  expect ranking.newcomer_ranks(circle, [:d], league, :competition, team => team == :d) == [1]
  expect ranking.newcomer_ranks(circle, [:d], league, :competition) fails InconsistentComparison {
    ..,
  }
}

// Returns `count` rankable scores, with a chain that the quick checks miss, and five missing ones.
fn hidden_chain(count: Size) -> List<Int?> {
  chain: List<Int?> = [2, 1, 3]
  chain + far_apart(count - 3) + List<Int?>.filled(5, none)
}

test "every pair is tried among 64 rankable entries, and not among 65" {
  expect_inconsistent(hidden_chain(64), within_one)
  expect ranking.ranks(hidden_chain(65), within_one, :competition)
    == List.filled_by(70, i => if i < 65 {
      some(ranking.Rank(if i < 3 { 1 } else { i + 1 }))
    } else {
      none
    })
}

test "a newcomer counts towards the 64, and the other newcomers don't" {
  expect ranking.newcomer_ranks(
    hidden_chain(63),
    [5, 7],
    within_one,
    :competition,
  ) fails InconsistentComparison { first: 1, second: 2 }
  expect ranking.newcomer_ranks(hidden_chain(64), [5, 7], within_one, :competition) == [4, 4]
}

// The lower wins, except that 99 beats 0.
fn with_an_upset(a: Int, b: Int) -> Comparison {
  if (a, b) is (0, 99) | (99, 0) { higher_wins(a, b) } else { lower_wins(a, b) }
}

test "a newcomer is tried against each of 63 entries, and not each of 64" {
  entries = List.filled_by(64, i => i)
  expect ranking.newcomer_ranks(
    entries[..63],
    [99],
    with_an_upset,
    :competition,
  ) fails InconsistentComparison { first: 0, second: 63 }
  expect ranking.newcomer_ranks(entries, [99], with_an_upset, :competition) == [65]
}

test "other groups don't count towards the 64" {
  scores = far_apart(1000) + [2, 1, 3]
  expect ranking.ranks(
    scores,
    within_one,
    :competition,
    score => score is some(1..=3),
  ) fails InconsistentComparison { first: 1001, second: 1002 }
}

test "`check_consistent` finds what the quick checks miss" {
  refusal = InconsistentComparison { first: 1, second: 2 }
  expect ranking.check_consistent(hidden_chain(65), within_one) fails refusal
}

test "`check_consistent` passes if there's nothing to rank" {
  scores: List<Int?> = each([], [none, none])
  expect ranking.check_consistent(scores, within_one) succeeds
}

test "apart from sorting, `check_consistent` asks about each pair once each way round" {
  distinct = each(1, 20, 400)
  scores = List.filled_by(400, i => i * 7919 % distinct)
  var asked = 0
  ranking.check_consistent(scores, (a, b) => counted(lower_wins(a, b), edit asked))
  expect 400 * 400 <= asked <= 400 * 400 + 400 * 20
}

test "a small group's own pairs are tried once, however many newcomers join it" {
  scores = List.filled_by(63, i => i)
  var asked = 0
  _ = ranking.newcomer_standings(scores, scores, (a, b) => counted(lower_wins(a, b), edit asked))
  expect asked <= 4 * 63 * 63
}

test "a circle of wins gets no prizes, even if one of its teams is ineligible" {
  guest: Team = each(:c, :d)
  odd_units = each(golf.rules)
  expect ranking.prizes(
    [Team.a, :b, :c],
    league,
    _ => [100, 50],
    odd_units,
    is_eligible: team => team != guest,
  ) fails InconsistentComparison { .. }
  expect ranking.newcomer_prizes(
    [Team.a, :b],
    [Team.c],
    league,
    _ => [100, 50],
    odd_units,
    is_eligible: team => team != guest,
  ) fails InconsistentComparison { .. }
}

// Only trying every pair finds the near misses among 2, 1 and 3, of which only 2 is eligible.
fn prize_among_near_misses(size: Size) -> Int? {
  scores: List<Int?> = [2, 1, 3, none]
  entries = scores + far_apart(size - 3)
  ranking.prizes(entries, within_one, _ => [100, 50], :equal, is_eligible: it => it == 2).amounts[0]
}

test "ineligible entries count towards the 64" {
  expect prize_among_near_misses(64) fails InconsistentComparison { .. }
  expect prize_among_near_misses(65) == 100
}

fn prize_of_guest_among_near_misses(size_with_guest: Size) -> Int? {
  scores: List<Int?> = [2, 1, 3, none]
  entries = scores + far_apart(size_with_guest - 4)
  ranking.newcomer_prizes(
    entries,
    [9999],
    within_one,
    _ => [100],
    :equal,
    is_eligible: it => it == 2,
  )[0]
}

test "an ineligible newcomer counts towards the 64" {
  expect prize_of_guest_among_near_misses(64) fails InconsistentComparison { .. }
  expect prize_of_guest_among_near_misses(65) == 0
}
