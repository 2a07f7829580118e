// Why the rules for prizes never pay a better entry less than a worse one.

part of ranking

proof fn prizes_never_rise(list: [Int], early: Int, late: Int) {
  require is_good_list(list), 0 <= early <= late
  decreases late
  claim prize_after(list, early) >= prize_after(list, late) >= 0

  if early < late { prizes_never_rise(list, early, late - 1) }
}

// A pool lies between what it would be if all its places had the last one's prize, or the first's.
proof fn pool_is_bounded(list: [Int], ahead: Int, size: Int, low: Int, high: Int) {
  require is_good_list(list), ahead >= 0, size >= 1
  require low <= prize_after(list, ahead + size - 1), prize_after(list, ahead) <= high
  decreases size
  claim low * size <= worth_of(list, ahead + size) - worth_of(list, ahead) <= high * size

  if size > 1 { pool_is_bounded(list, ahead, size - 1, low, high) }
}

// Only rounding a tie to a coin takes a share outside the prizes that were pooled, and then it's
// below them.
proof fn share_is_bounded(
  list: [Int],
  ahead: Int,
  size: Int,
  earlier: Int,
  odd_units: OddUnitRule,
) {
  spec low = prize_after(list, ahead + size - 1)
  spec high = prize_after(list, ahead)
  spec share = share_of_places(list, ahead, size, earlier, odd_units)

  require is_good_list(list), ahead >= 0, size >= 1, earlier >= 0

  claim share <= high
  claim low <= share or (odd_units is :coin(_) and size > 1)

  pool_is_bounded(list, ahead, size, low, high)
}

// Rounding two ties to the same coin keeps them in order.
proof fn rounded_shares_never_rise(
  list: [Int],
  ahead: Int,
  size: Int,
  earlier: Int,
  next_ahead: Int,
  next_size: Int,
  next_earlier: Int,
  odd_units: OddUnitRule,
) {
  require is_good_list(list), odd_units is :coin(_), size > 1, next_size > 1
  require 0 <= ahead, ahead + size <= next_ahead

  claim share_of_places(list, ahead, size, earlier, odd_units)
    >= share_of_places(list, next_ahead, next_size, next_earlier, odd_units)

  share_is_bounded(list, ahead, size, 0, :equal)
  share_is_bounded(list, next_ahead, next_size, 0, :equal)
  prizes_never_rise(list, ahead + size - 1, next_ahead)
}

// Whoever is lone behind j is lone behind i too, so i's share is held up at least as far.
proof fn least_never_rises<Entry: Exact>(
  entries: [Entry],
  contenders: [Int],
  a: Entry,
  b: Entry,
  list: [Int],
  odd_units: OddUnitRule,
  compare: fn(Entry, Entry) -> Comparison,
) {
  spec behind_a = next_lone_place(entries, contenders, a, compare)
  spec behind_b = next_lone_place(entries, contenders, b, compare)

  require is_good_list(list)
  require every other in contenders {
    if versus(entries, other, b, compare) == :worse { versus(entries, other, a, compare) == :worse }
  }

  claim least_due(list, behind_a, odd_units) >= least_due(list, behind_b, odd_units)
}

pub proof fn due_prizes_are_fair<Entry: Exact>(
  entries: [Entry],
  members: [Int],
  i: Int,
  j: Int,
  list: [Int],
  odd_units: OddUnitRule,
  compare: fn(Entry, Entry) -> Comparison,
  is_eligible: fn(Entry) -> Bool,
) {
  spec a = prize_due(entries, members, i, list, odd_units, compare, is_eligible)
  spec b = prize_due(entries, members, j, list, odd_units, compare, is_eligible)

  require is_good_list(list), have_one_order(entries, members, compare)
  require members.has(i), is_eligible_at(entries, i, is_eligible)
  require members.has(j), is_eligible_at(entries, j, is_eligible)

  claim if between(entries, i, j, compare) == :better { a >= b }
  claim if between(entries, i, j, compare) == :tied {
    a == b or (odd_units == :spread and -1 <= a - b <= 1)
  }

  contenders = contenders_among(entries, members, is_eligible)
  i_ahead = count_that_are(:better, entries, contenders, entries[i], compare)
  j_ahead = count_that_are(:better, entries, contenders, entries[j], compare)
  i_size = count_that_are(:tied, entries, contenders, entries[i], compare)
  j_size = count_that_are(:tied, entries, contenders, entries[j], compare)
  if between(entries, i, j, compare) == :better {
    // All of i's places come before j's, so the least of its prizes is at least the most of j's.
    prove every other in contenders {
      versus(entries, other, entries[i], compare) == :worse
        or versus(entries, other, entries[j], compare) == :better
    }

    // Then i gets at least the least of its prizes.
    share_is_bounded(
      list,
      i_ahead,
      i_size,
      count_tied_before(i, entries, contenders, entries[i], compare),
      odd_units,
    )

    // And j gets no more than the most of its own.
    share_is_bounded(
      list,
      j_ahead,
      j_size,
      count_tied_before(j, entries, contenders, entries[j], compare),
      odd_units,
    )
    prizes_never_rise(list, i_ahead + i_size - 1, j_ahead)
    least_never_rises(entries, contenders, entries[i], entries[j], list, odd_units, compare)

    // A rounded tie can get less than that. Then either j is rounded too, or it holds i up.
    if odd_units is :coin(_) and i_size > 1 {
      if j_size > 1 {
        rounded_shares_never_rise(
          list,
          i_ahead,
          i_size,
          count_tied_before(i, entries, contenders, entries[i], compare),
          j_ahead,
          j_size,
          count_tied_before(j, entries, contenders, entries[j], compare),
          odd_units,
        )
      } else {
        prove contenders.has(j) and is_lone_behind(entries, contenders, j, entries[i], compare)
        if next_lone_place(entries, contenders, entries[i], compare) is some(ahead) {
          prizes_never_rise(list, ahead, j_ahead)
        }
      }
    }
  } else if between(entries, i, j, compare) == :tied {
    prove every other in contenders {
      versus(entries, other, entries[i], compare) == versus(entries, other, entries[j], compare)
    }

    // They pool the same places.
    prove i_ahead == j_ahead and i_size == j_size
    least_never_rises(entries, contenders, entries[i], entries[j], list, odd_units, compare)
  }
}

// Rounding costs nobody a whole coin, and a lone entry nothing of what was advertised. One that
// ties is due whole coins, or else the same as a worse, lone entry.
pub proof fn due_prizes_are_in_coins<Entry: Exact>(
  entries: [Entry],
  members: [Int],
  index: Int,
  list: [Int],
  coin: Coin,
  compare: fn(Entry, Entry) -> Comparison,
  is_eligible: fn(Entry) -> Bool,
) {
  spec contenders = contenders_among(entries, members, is_eligible)
  spec due = prize_due(entries, members, index, list, :coin(coin), compare, is_eligible)
  spec even = prize_due(entries, members, index, list, :equal, compare, is_eligible)
  spec ahead = places_before(entries, contenders, index, compare)
  spec size = contenders.count(other => between(entries, other, index, compare) == :tied)

  require is_good_list(list), have_one_order(entries, members, compare)
  require members.has(index), is_eligible_at(entries, index, is_eligible)

  claim even - coin < due <= even
  claim if size == 1 { due == prize_after(list, ahead) }
  claim size == 1 or due % coin == 0 or any other in contenders {
    is_lone_behind(entries, contenders, other, entries[index], compare)
      and due == prize_after(list, places_before(entries, contenders, other, compare))
  }

  entry = entries[index]
  prove contenders.has(index)
  prove size == count_that_are(:tied, entries, contenders, entry, compare) and size >= 1
  earlier = count_tied_before(index, entries, contenders, entry, compare)
  share_is_bounded(list, ahead, size, earlier, :equal)
  prizes_never_rise(list, ahead, ahead + size - 1)
  prove even == share_of_places(list, ahead, size, earlier, :equal)
  if next_lone_place(entries, contenders, entry, compare) is some(later)
      and contenders.find_where(
        other => is_lone_behind(entries, contenders, other, entry, compare)
          and places_before(entries, contenders, other, compare) == later
      ) is some(at) {
    lone = contenders[at]
    prove between(entries, index, lone, compare) == :better
    prove every other in contenders {
      versus(entries, other, entry, compare) == :worse
        or versus(entries, other, entries[lone], compare) == :better
    }

    prove ahead + size <= later
    prizes_never_rise(list, ahead + size - 1, later)
  }
}
