// A wildcard is an entry that ties with every entry, as a NaN does if times are compared by hand.

import random
import ranking { Comparison, InconsistentComparison, Rank, lower_wins }
import ../helpers/comparisons { counted, expect_refused }

const nan: F64 = 0.0 / 0.0

const purse: List<Int> = [1000, 500, 250]

fn by_hand(a: F64, b: F64) -> Comparison {
  if a < b { :better } else if a > b { :worse } else { :tied }
}

// Returns the times 1, 2 and so on.
fn up_to(last: Size) -> List<F64> { List.filled_by(last, i => F64(i + 1)) }

fn with_time_at(at: Size, time: F64, take times: List<F64>) -> List<F64> {
  times.insert(at, time)
  times
}

fn expect_newcomers_refused(times: [F64], newcomers: [F64]) {
  expect ranking.newcomer_ranks(
    times, newcomers, by_hand, :competition,
  ) fails InconsistentComparison { .. }
  expect ranking.newcomer_standings(times, newcomers, by_hand) fails InconsistentComparison { .. }
  expect ranking.newcomer_prizes(
    times,
    newcomers,
    by_hand,
    _ => purse,
    :equal,
  ) fails InconsistentComparison { .. }
}

test "a NaN among different times is refused, wherever it comes" {
  times = each(up_to(64), with_time_at(0, 1.0, up_to(64)))
  for at in 0..=times.size { expect_refused(with_time_at(at, nan, times), by_hand) }
}

test "a NaN ahead of a thousand falling times is refused" {
  expect_refused(with_time_at(0, nan, up_to(1000).reversed()), by_hand)
}

test "a NaN ahead of times that are all equal but one is refused, wherever that one comes" {
  for at in 0..=999 {
    expect_refused(with_time_at(0, nan, with_time_at(at, 6.0, List.filled(999, 5.0))), by_hand)
  }
}

test "a NaN among equal times is consistent" {
  times = with_time_at(each(0, 500, 999), nan, List.filled(999, 5.0))
  expect ranking.ranks(times, by_hand, :competition) == List.filled(1000, some(Rank(1)))
}

test "the built-in comparison leaves a NaN out" {
  times = [1.0, nan] + up_to(64)
  best: List<Int?> = [750, none, 750, 250]
  expect ranking.prizes(times, (a, b) => lower_wins(a, b), _ => purse, :equal).amounts
    == best + List.filled(62, some(0))
}

test "a newcomer is refused if it joins a group that a NaN spoils, and not otherwise" {
  times = [1.0, nan] + up_to(each(62, 64))
  expect_newcomers_refused(times, [30.5])
  expect ranking.newcomer_ranks(times, [-1.0], by_hand, :competition, time => time < 0.0) == [1]
}

test "a refusal names entries of the group that has the NaN" {
  runners =
    up_to(100).map(time => (1, time)) + with_time_at(0, nan, up_to(64)).map(time => (2, time))
  _ = ranking.ranks(runners, (a, b) => by_hand(a.1, b.1), :competition, it => it.0) catch refusal {
    expect 100 <= refusal.first <= 164 and 100 <= refusal.second <= 164
    return
  }

  panic("the runners were ranked")
}

test "a newcomer is refused if it would be the one time that differs in a group with a NaN" {
  times = with_time_at(each(0, 1, 32, 63), nan, List.filled(63, 5.0))
  expect_newcomers_refused(times, [5.0, each(4.0, 6.0)])
}

// Draws times that are mostly equal or mostly different, in any order, and puts in one NaN.
fn field_with_a_nan(size: Size, edit rng: random.Rng) -> List<F64> {
  var times = List.filled(size - 1, 5.0)
  for _ in 0..[0, 1, 2, 2 * size][rng.below(4)] {
    times[rng.below(times.size)] = F64(rng.below([10, 1000][rng.below(2)]))
  }

  match rng.below(3) {
    0 => times.sort_with((a, b) => a < b)
    1 => times.sort_with((a, b) => a > b)
    else => {}
  }

  with_time_at([0, 1, size - 1, rng.below(size)][rng.below(4)], nan, times)
}

test "at any size, a field with a NaN is refused just if its other times differ, even if one is a newcomer" (
  seed: u64,
) {
  var rng = random.new(seed)
  for size in [2 + rng.below(62), 64, 65, 66, 67 + rng.below(300)] {
    times = field_with_a_nan(size, edit rng)
    entries = times[..size - 1]
    newcomer = times[size - 1]
    if times.any(a => times.any(b => a < b)) {
      expect_refused(times, by_hand)
      expect_newcomers_refused(times, [F64(rng.below(10))])
      expect_newcomers_refused(entries, [newcomer])
      expect_newcomers_refused(entries, [entries[0], newcomer])
    } else {
      expect ranking.ranks(times, by_hand, :dense) == List.filled(size, some(Rank(1)))
      expect ranking.newcomer_ranks(entries, [newcomer], by_hand, :dense) == [1]
    }
  }
}

test "each group of equal times is searched for a NaN, and not just the first that's joined" {
  runners =
    List.filled(70, (1, 5.0)) + with_time_at(30, nan, List.filled(69, 5.0)).map(time => (2, time))
  expect ranking.newcomer_ranks(
    runners,
    [(1, 6.0), (2, 6.0)],
    (a, b) => by_hand(a.1, b.1),
    :competition,
    it => it.0,
  ) fails InconsistentComparison { first: 100, second: 141 }
}

// The newcomers are each a group and a time, and only those with 4 are ineligible.
fn prizes_beside_a_hidden_nan(newcomers: [(Int, F64)]) -> List<Int?> {
  runners = List.filled_by(140, i => (1 + i / 70, if i == 100 { nan } else { 5.0 }))
  ranking.newcomer_prizes(
    runners,
    newcomers,
    (a, b) => by_hand(a.1, b.1),
    _ => [710],
    :equal,
    it => it.0,
    it => it.1 != 4.0,
  )
}

test "a NaN among equal times is paid around until a newcomer differs, even an ineligible one" {
  expect prizes_beside_a_hidden_nan([(1, 6.0), (2, 5.0)]) == [0, 10]
  refusal = InconsistentComparison { first: 100, second: 142 }
  expect prizes_beside_a_hidden_nan([(1, 6.0), (2, 5.0), (2, 4.0)]) fails InconsistentComparison(it)
    and it == refusal
}

test "a group of equal times is searched once, however many newcomers join it" {
  var asked = 0
  _ = ranking.newcomer_standings(
    List.filled(1000, 5.0),
    up_to(1000),
    (a, b) => counted(by_hand(a, b), edit asked),
  )
  expect asked <= 20 * 1000
}

// README.md warns of this. Every entry ties with both ends of the lineup.
test "two NaNs in a large group can be missed, but not by `check_consistent`" {
  times = [nan] + up_to(63) + [nan]
  expect ranking.ranks(times, by_hand, :competition) == List.filled(65, some(Rank(1)))
  expect ranking.check_consistent(times, by_hand) fails InconsistentComparison { .. }
}
