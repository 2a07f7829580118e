// Why the rules for prizes never pay a better entry less than a worse one.

part of ranking

// The prize for the place that has `ahead` places before it.
spec fn prize_after(list: [Int], ahead: Int) -> Int {
  if 0 <= ahead < list.size { list[ahead] } else { 0 }
}

proof fn prizes_never_rise(list: [Int], early: Int, late: Int) {
  require is_good_list(list), 0 <= early <= late
  decreases late
  claim prize_after(list, early) >= prize_after(list, late) >= 0

  if early < late { prizes_never_rise(list, early, late - 1) }
}

// A pool lies between what it would be if all its places had the last one's prize, or the first's.
proof fn pool_is_bounded(list: [Int], ahead: Int, size: Int, low: Int, high: Int) {
  require is_good_list(list), ahead >= 0, size >= 1
  require low <= prize_after(list, ahead + size - 1), prize_after(list, ahead) <= high
  decreases size
  claim low * size <= worth_of(list, ahead + size) - worth_of(list, ahead) <= high * size

  if size > 1 { pool_is_bounded(list, ahead, size - 1, low, high) }
}

// Neither rounding down nor an odd unit takes a share outside the prizes that were pooled.
proof fn share_is_bounded(
  list: [Int],
  ahead: Int,
  size: Int,
  earlier: Int,
  odd_units: OddUnitRule,
) {
  spec low = prize_after(list, ahead + size - 1)
  spec high = prize_after(list, ahead)

  require is_good_list(list), ahead >= 0, size >= 1, earlier >= 0

  claim low <= share_of_places(list, ahead, size, earlier, odd_units) <= high

  pool_is_bounded(list, ahead, size, low, high)
}

pub proof fn due_prizes_are_fair<Entry: Exact>(
  entries: [Entry],
  members: [Int],
  i: Int,
  j: Int,
  list: [Int],
  odd_units: OddUnitRule,
  compare: fn(Entry, Entry) -> Comparison,
  is_eligible: fn(Entry) -> Bool,
) {
  spec a = prize_due(entries, members, i, list, odd_units, compare, is_eligible)
  spec b = prize_due(entries, members, j, list, odd_units, compare, is_eligible)

  require is_good_list(list), have_one_order(entries, members, compare)
  require members.has(i), is_eligible_at(entries, i, is_eligible)
  require members.has(j), is_eligible_at(entries, j, is_eligible)

  claim if between(entries, i, j, compare) == :better { a >= b }
  claim if between(entries, i, j, compare) == :tied {
    a == b or (odd_units == :spread and -1 <= a - b <= 1)
  }

  contenders = contenders_among(entries, members, is_eligible)
  i_ahead = count_that_are(:better, entries, contenders, entries[i], compare)
  j_ahead = count_that_are(:better, entries, contenders, entries[j], compare)
  i_size = count_that_are(:tied, entries, contenders, entries[i], compare)
  j_size = count_that_are(:tied, entries, contenders, entries[j], compare)
  if between(entries, i, j, compare) == :better {
    // All of i's places come before j's, so the least of its prizes is at least the most of j's.
    prove every other in contenders {
      versus(entries, other, entries[i], compare) == :worse
        or versus(entries, other, entries[j], compare) == :better
    }

    // Then i gets at least the least of its prizes.
    share_is_bounded(
      list,
      i_ahead,
      i_size,
      count_tied_before(i, entries, contenders, entries[i], compare),
      odd_units,
    )

    // And j gets no more than the most of its own.
    share_is_bounded(
      list,
      j_ahead,
      j_size,
      count_tied_before(j, entries, contenders, entries[j], compare),
      odd_units,
    )
    prizes_never_rise(list, i_ahead + i_size - 1, j_ahead)
  } else if between(entries, i, j, compare) == :tied {
    prove every other in contenders {
      versus(entries, other, entries[i], compare) == versus(entries, other, entries[j], compare)
    }

    // They pool the same places.
    prove i_ahead == j_ahead and i_size == j_size
  }
}
