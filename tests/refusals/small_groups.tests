// A group of up to 64 is refused exactly if its comparison is inconsistent.

import ranking { Comparison, InconsistentComparison, higher_wins, lower_wins }
import ../helpers/comparisons { counted, expect_inconsistent, within_one }
import ../helpers/golf

table Team | points: Int {
  a        | 6
  b        | 6
  c        | 6
  d        | 0
}

// Goes by points, and then by who won their match.
fn by_results(first: Team, second: Team, wins: [(Team, Team)]) -> Comparison {
  higher_wins((first.points, wins.has((first, second))), (second.points, wins.has((second, first))))
}

fn league(first: Team, second: Team) -> Comparison {
  by_results(first, second, [(:a, :b), (:b, :c), (:c, :a)])
}

// The test that calls this runs once for each order.
fn each_order<Entry: Copy + Owned>(entries: [Entry]) -> List<Entry> {
  var order = List<Entry>()
  for entry in entries { order.insert(each(0..=order.size), entry) }
  order
}

test "a circle of wins is refused, in whatever order it's passed" {
  expect_inconsistent(each_order(Team.all), league)
}

fn league_that_a_wins(first: Team, second: Team) -> Comparison {
  by_results(first, second, [(:a, :b), (:b, :c), (:a, :c)])
}

test "wins that make no circle are ranked" {
  teams: List<Team> = [:c, :d, :a, :b]
  expect ranking.ranks(teams, league_that_a_wins, :competition) == [3, 4, 1, 2]
  expect ranking.check_consistent(teams, league_that_a_wins) succeeds
}

test "a circle that runs through two groups is no contradiction" {
  expect ranking.ranks(Team.all, league, :competition, team => team is :a | :b) == [1, 2, 1, 2]
}

test "a chain of near misses is refused" {
  scores: List<Int?> = each([2, 1, 3], [0, 1, 2, 0], [1, 2, 1, 0])
  expect_inconsistent(scores, within_one)
}

test "near misses that make no chain are ranked" {
  scores: List<Int?> = [1, 2, 5, 6]
  expect ranking.ranks(scores, within_one, :competition) == [1, 1, 3, 3]
}

test "the best and the worst have to be comparable" {
  expect_inconsistent(each_order([0, 1, 2]), (a, b) => {
    if (a - b).abs() == 2 { :incomparable } else { lower_wins(a, b) }
  })
}

test "a win that's a tie the other way round is refused" {
  expect_inconsistent(each_order([0, 1]), (a, b) => if a < b { :better } else { :tied })
}

test "a comparison that never ties is refused" {
  expect ranking.standings([5, 5], (a, b) => if a < b {
    :better
  } else {
    :worse
  }) fails InconsistentComparison { first: 0, second: 0 }
}

test "an entry that loses to itself is refused, wherever it stands" {
  expect ranking.standings([1, 2], (a, b) => if a == 2 {
    :worse
  } else {
    lower_wins(a, b)
  }) fails InconsistentComparison { first: 1, second: 1 }
}

test "rankable entries that can't be compared with each other are refused" {
  expect ranking.standings([1, 2], (a, b) => if a == b {
    :tied
  } else {
    :incomparable
  }) fails InconsistentComparison { first: 0, second: 1 }
}

test "a newcomer that can't be compared with an entry is refused" {
  expect ranking.newcomer_standings([1], [1, 2], (a, b) => if a == b {
    :tied
  } else {
    :incomparable
  }) fails InconsistentComparison { first: 0, second: 2 }
}

test "a newcomer that beats itself is refused" {
  expect ranking.newcomer_standings(
    List<Int>(),
    [1],
    (_, _) => :better,
  ) fails InconsistentComparison { first: 0, second: 0 }
}

test "a newcomer that would close a circle is refused" {
  expect ranking.newcomer_ranks(
    [Team.a, :b, :d],
    [:c],
    league,
    :competition,
  ) fails InconsistentComparison { first: 0, second: 3 }
}

test "newcomers that would only close a circle together are ranked" {
  expect ranking.newcomer_ranks([Team.a, :d], [:b, :c], league, :competition) == [2, 1]
}

test "a circle only fails a newcomer that joins its group" {
  circle = [Team.a, :b, :c]
  expect ranking.newcomer_ranks(circle, [:d], league, :competition, team => team == :d) == [1]
  expect ranking.newcomer_ranks(circle, [:d], league, :competition) fails InconsistentComparison {
    ..,
  }
}

test "a small group's own pairs are tried once, however many newcomers join it" {
  scores = List.filled_by(63, i => i)
  var asked = 0
  _ = ranking.newcomer_standings(scores, scores, (a, b) => counted(lower_wins(a, b), edit asked))
  expect asked <= 4 * 63 * 63
}

test "a circle of wins gets no prizes, even if one of its teams is ineligible" {
  guest: Team = each(:c, :d)
  odd_units = each(golf.rules)
  expect ranking.prizes(
    [Team.a, :b, :c],
    league,
    _ => [100, 50],
    odd_units,
    is_eligible: team => team != guest,
  ) fails InconsistentComparison { .. }
  expect ranking.newcomer_prizes(
    [Team.a, :b],
    [Team.c],
    league,
    _ => [100, 50],
    odd_units,
    is_eligible: team => team != guest,
  ) fails InconsistentComparison { .. }
}

// The newcomer, which is -1, does as the table says against the score at each index, and they do
// as it says against the newcomer. The two needn't agree.
fn by_table(a: Int, b: Int, outcomes: [(Comparison, Comparison)]) -> Comparison {
  if (a < 0) == (b < 0) { lower_wins(a, b) } else if a < 0 { outcomes[b].0 } else { outcomes[a].1 }
}

test "whatever is said of a newcomer, it's never told one standing and then given another" {
  scores: List<Int> = each([0, 0], [0, 1], [1, 0])
  outcomes = List.filled_by(2, _ => (each(Comparison.all), each(Comparison.all)))
  {
    told = ranking.newcomer_standings(scores, [-1], (a, b) => by_table(a, b, outcomes))
    real = ranking.standings(scores + [-1], (a, b) => by_table(a, b, outcomes))
    expect told[0] == real[scores.size]
  } catch _ {}
}

expect "{InconsistentComparison { first: 3, second: 8 }}"
  == "the comparison gives no consistent order to entries 3 and 8"
