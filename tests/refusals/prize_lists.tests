// Which prize lists are bad, and which failure a call gives if its comparison is inconsistent too.

import ranking { BadPrizeList, InconsistentComparison }
import ../helpers/comparisons { within_one }
import ../helpers/golf {
  Golfer, amateur, class_prizes, club, pro, pros, rules, share_out, unit_rules, would_get,
}

const limit = 10.pow(18)

fn expect_bad_at(place: Size, list: [Int]) {
  golfers: List<Golfer> = each(pros([5, 5, 5]), [amateur(5)])
  expect share_out(golfers, list, each(rules)) fails BadPrizeList(bad) and bad.place == place
}

test "a list that rises is bad, even at a place that nobody reaches" {
  expect_bad_at(5, [100, 50, 40, 30, 35])
  expect_bad_at(2, [1, 2, -1])
}

test "a list with a negative amount is bad" {
  expect_bad_at(2, [100, -1])
  expect_bad_at(1, [Int.min_value()])
}

test "a list whose total passes 10^18 is bad" {
  expect_bad_at(2, [limit, 1])
  expect_bad_at(3, [limit / 2, limit / 2, 1])
  expect_bad_at(1, [each(limit + 1, Int.max_value()), Int.max_value()])
}

test "a good list may repeat an amount, end in 0 or add up to 10^18" {
  golfers = pros([5, 5, 5])
  third = 333_333_333_333_333_333
  expect share_out(golfers, [7, 7, 7, 0], each(unit_rules)) == ([7, 7, 7], [0])
  expect share_out(golfers, [limit], :equal) == ([third, third, third], [1])
  expect share_out(golfers, [limit, 0], :spread) == ([third + 1, third, third], [0])
}

test "a bad list's message gives the place" {
  expect "{BadPrizeList { place: 5 }}"
    == "prize 5 is negative, is more than the one before it, or takes the total past 10^18"
}

test "a bad list fails the call only if a rankable newcomer joins its group" {
  veteran = each(pro(99, "veteran"), amateur(99, "veteran"))
  youth = pro(99, "youth")
  expect would_get(club, [veteran], class_prizes) fails BadPrizeList { place: 2 }
  expect would_get(club, [youth, veteran], class_prizes) fails BadPrizeList { place: 2 }
  expect would_get(club + [veteran], [youth, pro(none, "veteran")], class_prizes) == [30, none]
}

fn pay_hundreds_from_a_bad_list(scores: [Int?]) -> List<Int?> {
  ranking.prizes(
    scores,
    within_one,
    _ => [5, 9],
    :equal,
    score => score.map(it => it / 100),
  ).amounts
}

test "groups are paid in order, and each one's comparison is checked before its list" {
  refusal = InconsistentComparison { first: 1, second: 2 }
  expect pay_hundreds_from_a_bad_list([1, 2, 3]) fails InconsistentComparison(it) and it == refusal
  expect pay_hundreds_from_a_bad_list([1, 2, 3, 101]) fails InconsistentComparison(it)
    and it == refusal
  expect pay_hundreds_from_a_bad_list([101, 1, 2, 3]) fails BadPrizeList { place: 2 }
}

fn prize_for_a_three(scores: [Int?], list: [Int]) -> Int? {
  ranking.newcomer_prizes(scores, [3], within_one, _ => list, :equal)[0]
}

test "a newcomer's group is checked first, then the group's list, and then the newcomer" {
  refusal = InconsistentComparison { first: 1, second: 2 }
  expect prize_for_a_three([1, 2, 3], [5, 9]) fails InconsistentComparison(it) and it == refusal
  expect prize_for_a_three([1, 2], [5, 9]) fails BadPrizeList { place: 2 }
  expect prize_for_a_three([1, 2], [9, 5]) fails InconsistentComparison(it) and it == refusal
}
