import ranking { Coin }
import ./helpers/golf { Golfer, amateur, lower, pro, pros, share_out }

fn told_in_coins(golfers: [Golfer], newcomers: [Golfer], list: [Int], coin: Coin) -> List<Int?> {
  ranking.newcomer_prizes(
    golfers,
    newcomers,
    lower,
    _ => list,
    :coin(coin),
    is_eligible: it => it.is_pro,
  )
}

test "a tie's shares are rounded down to the coin, and anyone else is paid as listed" {
  golfers = pros([70, 68, 70, none, 72, 75])
  list = [1005, 600, 431, 203]
  expect share_out(golfers, list, :coin(10)) == ([510, 1005, 510, none, 203, 0], [11])
  expect share_out(golfers, list, :coin(1)) == ([515, 1005, 515, none, 203, 0], [1])
}

test "a share of less than a coin stays unpaid" {
  golfers = pros([1, 2, 2, 2, 3])
  expect share_out(golfers, [100, 50], :coin(5)) == ([100, 15, 15, 15, 0], [5])
  expect share_out(golfers, [100, 50], :coin(20)) == ([100, 0, 0, 0, 0], [50])
}

test "an entry that only ties with ineligible ones is paid as listed" {
  golfers = [amateur(68), amateur(70), pro(70), pro(72), pro(72)]
  expect share_out(golfers, [1001, 651, 400, 200], :coin(100)) == ([0, 0, 1001, 500, 500], [251])
}

test "what's cut off counts in its own group's unpaid amount" {
  golfers = [
    pro(75, "junior"),
    pro(61, "adult"),
    pro(75, "junior"),
    pro(58, "adult"),
    pro(61, "adult"),
  ]
  payout = ranking.prizes(
    golfers,
    lower,
    class => if class == "junior" { [51] } else { [505, 300, 125] },
    :coin(10),
    group: it => it.class,
  )
  expect payout.amounts == [20, 210, 20, 505, 210]
  expect payout.unpaid.map(it => "{it.key} {it.amount}") == ["junior 11", "adult 5"]
}

test "a newcomer's amount is only rounded if it would tie" {
  golfers = pros([70, 68, 70, none, 72, 75])
  newcomers = pros([67, 68, 70, 71, 72]) + [amateur(60), pro(none)]
  expect told_in_coins(golfers, newcomers, [1005, 600, 431, 203], 10)
    == [1005, 800, 410, 203, 100, 0, none]
}

test "what a worse entry is paid makes no difference to a tie" {
  expect share_out(pros([1, 1, 2]), [19, 18, 10], :coin(10)) == ([18, 18, 10], [1])
  expect share_out(pros([1, 1, 2]), [19, 18, 9], :coin(10)) == ([18, 18, 9], [1])

  list = [19, 18, 17, 16]
  expect share_out(pros([1, 1]), list, :coin(10)) == ([18, 18], [34])
  expect share_out(pros([1, 1]) + [amateur(2)], list, :coin(10)) == ([18, 18, 0], [34])
  expect share_out(pros([1, 1, 2]) + [amateur(2)], list, :coin(10)) == ([18, 18, 17, 0], [17])
}

test "each tie is held up by its own last place" {
  list = [25, 24, 19, 19, 18, 18, 17, 16, 15, 14]
  expect share_out(pros([1, 1, 2, 2, 3, 3, 4, 5, 5]), list, :coin(10))
    == ([24, 24, 19, 19, 18, 18, 17, 15, 15], [16])
}

test "a coin may be as large as the largest prize, or larger" {
  golfers = pros([5, 5, 5])
  limit = 10.pow(18)
  third = 333_333_333_333_333_000
  expect share_out(golfers, [limit], :coin(1000)) == ([third, third, third], [1000])
  expect share_out(golfers, [limit], :coin(each(limit, Int.max_value()))) == ([0, 0, 0], [limit])
}

test "a coin is at least 1" {
  expect Coin.of(each(0, -5)) is none
  expect Coin.of(1) == 1
}

test "a tie isn't rounded below the prize of the last place that it covers" {
  list = [1000, 750, 625]
  expect share_out(pros([1, 2, 3]), list, :coin(500)) == ([1000, 750, 625], [0])
  expect share_out(pros([1, 2, 2]), list, :coin(500)) == ([1000, 625, 625], [125])
  expect share_out(pros([1, 1, 2]), list, :coin(500)) == ([750, 750, 625], [250])
  expect share_out(pros([1, 1, 1]), list, :coin(500)) == ([625, 625, 625], [500])
}

test "a last place that's past the end of the list doesn't hold a share up" {
  list = [1000, 750, 625]
  expect share_out(pros([1, 1, 1, 1]), list, :coin(500)) == ([500, 500, 500, 500], [375])
  expect share_out(pros([1, 2, 2, 2]), list, :coin(500)) == ([1000, 0, 0, 0], [1375])
}

test "a newcomer's share is held up by the last place that its tie would cover" {
  expect told_in_coins(pros([1, 2]), pros([0, 1, 2, 3]) + [amateur(2)], [1000, 750, 625], 500)
    == [1000, 750, 625, 625, 0]
  expect told_in_coins(pros([1, 2, 3]), pros([0, 1, 2, 3, 4]), [19, 18, 17, 16], 10)
    == [19, 18, 17, 16, 16]
}

test "only eligible entries count towards a tie's last place" {
  golfers = [pro(70), amateur(70), pro(70), pro(none), pro(72)]
  list = [1000, 601, 400, 200]
  expect share_out(golfers, list, :coin(250)) == ([750, 0, 750, none, 400], [301])
  expect share_out(golfers, list, :coin(each(500, 1000))) == ([601, 0, 601, none, 400], [599])
}

test "the last place holds a share up whether or not anyone comes behind" {
  expect share_out(pros([4, 4, 4]), [125, 125, 125], :coin(10)) == ([125, 125, 125], [0])
  expect share_out(pros([1, 1, 2]), [19, 18, 17], :coin(10)) == ([18, 18, 17], [1])
  expect share_out(pros([1, 1, 2, 2]), [19, 18, 17, 16], :coin(10)) == ([18, 18, 16, 16], [2])
}
