import ranking
import ./helpers/golf { amateur, class_prizes, club, lower, pro, pros, would_get }

test "a newcomer may win outright, join a tie, or be ineligible or unrankable" {
  golfers = pros([70, 68, 70, none, 72, 75])
  newcomers = [pro(67), pro(70), pro(72), amateur(60), pro(none)]
  expect would_get(golfers, newcomers, _ => [1000, 600, 401, 200]) == [1000, 400, 100, 0, none]
}

test "ineligible entries take neither a place nor a share from a newcomer" {
  golfers = [amateur(68), amateur(70), pro(70), pro(72)]
  expect would_get(golfers, pros([68, 69, 70, 71, 73]), _ => [1000, 601, 400])
    == [1000, 1000, 800, 601, 400]
}

test "a newcomer shares with a large group that's all one tie only if it joins the tie" {
  golfers = List.filled(100, pro(5))
  expect would_get(golfers, pros([5, 6, 4]), _ => [1000, 500]) == [14, 0, 1000]
}

test "by default, newcomers and entries are all eligible and in one group" {
  expect ranking.newcomer_prizes(club, [amateur(60)], lower, _ => [100, 50, 20], :equal) == [35]
}

test "a newcomer is paid from its own group's list, even if the group has no entries" {
  expect would_get(club, [pro(99, "guest"), pro(99, "youth")], class_prizes) == [40, 30]
}
