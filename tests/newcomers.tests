import ranking { Convention, Rank, lower_wins }
import ./helpers/model
import ./helpers/runners { Runner, crowd, faster }

fn would_rank(times: [Int?], newcomers: [Int?], convention: Convention) -> List<Rank?> {
  ranking.newcomer_ranks(times, newcomers, (a, b) => lower_wins(a, b), convention)
}

test "a newcomer may lead, tie, come between, trail or be unrankable" {
  times: List<Int?> = [30, 20, none, 10, 20]
  newcomers: List<Int?> = [5, 20, 25, 99, none]
  expect would_rank(times, newcomers, :competition) == [1, 2, 4, 5, none]
  expect would_rank(times, newcomers, :dense) == [1, 2, 3, 4, none]
  expect would_rank(times, newcomers, :ordinal) == [1, 4, 4, 5, none]
  expect would_rank(times, newcomers, :fractional) == [1, 3, 4, 5, none]
}

test "newcomers don't compete with each other" {
  expect would_rank([], [7, 3, 7], each(Convention.all)) == [1, 1, 1]
}

test "a newcomer is ranked in its own group, and is first in an empty one" {
  ranks = ranking.newcomer_ranks(
    [11, 12, 13, 21, 23],
    [14, 22, 35],
    (a, b) => lower_wins(a, b),
    each(Convention.all),
    group: time => time / 10,
  )

  expect ranks == [4, 2, 1]
}

test "a newcomer counts itself in its tie, its percentile and its tier" {
  found = ranking.newcomer_standings([10, 20, 20, 30], [20], (a, b) => lower_wins(a, b))
  [some(standing)] = found else panic("the newcomer is rankable")
  expect standing.tie_size() == 3 and standing.group_size() == 5
  expect standing.percentile(:below) == 20.0
  expect standing.percentile() == 50.0
  expect standing.percentile(:at_or_below) == 80.0
  expect standing.tier(2, :promote) == 1 and standing.tier(2, :middle) == 1
  expect standing.tier(2, :demote) == 2 and standing.tier(2, :split) == 2
}

test "a newcomer may join, trail or lead a large group that's all one tie" {
  expect would_rank(List.filled(100, some(5)), [5, 6, 4], :fractional) == [51, 101, 1]
}

test "a newcomer is told the rank that `ranks` gives it once it's added" (
  runners: List<Runner>,
  newcomers: List<Runner>,
  convention: Convention,
) {
  told = ranking.newcomer_ranks(runners, newcomers, faster, convention, it => it.heat)
  expect told == newcomers.map(
    newcomer => ranking.ranks(runners + [newcomer], faster, convention, it => it.heat)[runners.size]
  )
}

fn expect_real_standings(runners: [Runner], newcomers: [Runner]) {
  found = ranking.newcomer_standings(runners, newcomers, faster, group: runner => runner.heat)
  expect found == newcomers.map(newcomer => model.standing_of(runners + [newcomer], runners.size))
}

test "a newcomer stands where it would if it were added" (
  runners: List<Runner>,
  newcomers: List<Runner>,
) {
  expect_real_standings(runners, newcomers)
}

test "a newcomer stands where it would in a crowd" {
  expect_real_standings(crowd(1, 500), crowd(2, 60))
}
