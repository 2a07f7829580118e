import ranking { Unpaid, lower_wins }
import ./helpers/golf { amateur, class_prizes, club, lower, pro, pros, rules, share_out }

test "those who tie pool their places' prizes" {
  golfers = pros([70, 68, 70, none, 72, 75])
  list = [1000, 600, 401, 200]
  expect share_out(golfers, list, :equal) == ([500, 1000, 500, none, 200, 0], [1])
  expect share_out(golfers, list, :spread) == ([501, 1000, 500, none, 200, 0], [0])
}

test "places past the end of the list are worth 0" {
  golfers = pros([1, 2, 2, 2, 3])
  expect share_out(golfers, [100, 50], :equal) == ([100, 16, 16, 16, 0], [2])
  expect share_out(golfers, [100, 50], :spread) == ([100, 17, 17, 16, 0], [0])
  expect share_out(golfers, [], each(rules)) == ([0, 0, 0, 0, 0], [0])
}

test "with no rankable entries, there are no groups" {
  odd_units = each(rules)
  expect share_out([], [100, 50], odd_units) == ([], [])
  expect share_out([pro(none)], [-1], odd_units) == ([none], [])
}

test "an ineligible entry's prize passes down, and it has no share in a tie" {
  golfers = [amateur(68), amateur(70), pro(70), pro(70), pro(72)]
  list = [1000, 601, 400, 200]
  expect share_out(golfers, list, :equal) == ([0, 0, 800, 800, 400], [201])
  expect share_out(golfers, list, :spread) == ([0, 0, 801, 800, 400], [200])
}

test "by default, everyone is eligible and in one group" {
  payout = ranking.prizes(club, lower, _ => [100, 50, 20, 5], :equal)
  expect payout.amounts == [none, 2, 20, 2, 100, 50]
  expect payout.unpaid == [Unpaid { key: true, amount: 1 }]
}

test "each group pays from its own list, and they come in the order of their first rankable entries" {
  payout = ranking.prizes(club, lower, class_prizes, :equal, it => it.class, it => it.is_pro)
  expect payout.amounts == [none, 25, 300, 25, 500, 0]
  expect payout.unpaid.map(it => "{it.key} {it.amount}") == ["junior 1", "adult 100", "guest 40"]
}

test "a key of none and an empty text are two groups, each with its own list" {
  keys: List<Text?> = [none, "", none]
  payout = ranking.prizes(keys, (_, _) => lower_wins(3, 3), _ => [10, 5], :equal, key => key)
  expect payout.amounts == [7, 10, 7]
  expect payout.unpaid == [Unpaid { key: keys[0], amount: 1 }, Unpaid { key: keys[1], amount: 5 }]
}
