// Why the rules for prizes never pay a better entry less than a worse one, or than it got before it
// improved.

part of ranking

proof fn prizes_never_rise(list: [Int], early: Int, late: Int) {
  require is_good_list(list), 0 <= early <= late
  decreases late
  claim prize_after(list, early) >= prize_after(list, late) >= 0

  if early < late { prizes_never_rise(list, early, late - 1) }
}

// A pool lies between what it would be if all its places had the last one's prize, or the first's.
proof fn pool_is_bounded(list: [Int], ahead: Int, size: Int, low: Int, high: Int) {
  require is_good_list(list), ahead >= 0, size >= 1
  require low <= prize_after(list, ahead + size - 1), prize_after(list, ahead) <= high
  decreases size
  claim low * size <= worth_of(list, ahead + size) - worth_of(list, ahead) <= high * size

  if size > 1 { pool_is_bounded(list, ahead, size - 1, low, high) }
}

// Under every rule, a share is within the prizes that were pooled.
proof fn share_is_bounded(
  list: [Int],
  ahead: Int,
  size: Int,
  earlier: Int,
  odd_units: OddUnitRule,
) {
  spec low = prize_after(list, ahead + size - 1)
  spec high = prize_after(list, ahead)
  spec share = share_of_places(list, ahead, size, earlier, odd_units)

  require is_good_list(list), ahead >= 0, size >= 1, earlier >= 0

  claim low <= share <= high

  pool_is_bounded(list, ahead, size, low, high)
}

pub proof fn due_prizes_are_fair<Entry: Exact>(
  entries: [Entry],
  members: [Int],
  i: Int,
  j: Int,
  list: [Int],
  odd_units: OddUnitRule,
  compare: fn(Entry, Entry) -> Comparison,
  is_eligible: fn(Entry) -> Bool,
) {
  spec a = prize_due(entries, members, i, list, odd_units, compare, is_eligible)
  spec b = prize_due(entries, members, j, list, odd_units, compare, is_eligible)

  require is_good_list(list), have_one_order(entries, members, compare)
  require members.has(i), is_eligible_at(entries, i, is_eligible)
  require members.has(j), is_eligible_at(entries, j, is_eligible)

  claim if between(entries, i, j, compare) == :better { a >= b }
  claim if between(entries, i, j, compare) == :tied {
    a == b or (odd_units == :spread and -1 <= a - b <= 1)
  }

  contenders = contenders_among(entries, members, is_eligible)
  i_ahead = count_that_are(:better, entries, contenders, entries[i], compare)
  j_ahead = count_that_are(:better, entries, contenders, entries[j], compare)
  i_size = count_that_are(:tied, entries, contenders, entries[i], compare)
  j_size = count_that_are(:tied, entries, contenders, entries[j], compare)
  if between(entries, i, j, compare) == :better {
    // All of i's places come before j's, so the least of its prizes is at least the most of j's.
    prove every other in contenders {
      versus(entries, other, entries[i], compare) == :worse
        or versus(entries, other, entries[j], compare) == :better
    }

    // Then i gets at least the least of its prizes.
    share_is_bounded(
      list,
      i_ahead,
      i_size,
      count_tied_before(i, entries, contenders, entries[i], compare),
      odd_units,
    )

    // And j gets no more than the most of its own.
    share_is_bounded(
      list,
      j_ahead,
      j_size,
      count_tied_before(j, entries, contenders, entries[j], compare),
      odd_units,
    )
    prizes_never_rise(list, i_ahead + i_size - 1, j_ahead)
  } else if between(entries, i, j, compare) == :tied {
    prove every other in contenders {
      versus(entries, other, entries[i], compare) == versus(entries, other, entries[j], compare)
    }

    // They pool the same places.
    prove i_ahead == j_ahead and i_size == j_size
  }
}

// Rounding costs nobody a whole coin, and an entry that ties with no other nothing of what was
// advertised. A share is whole coins, or else the prize of the last place that its tie covers.
pub proof fn due_prizes_are_in_coins<Entry: Exact>(
  entries: [Entry],
  members: [Int],
  index: Int,
  list: [Int],
  coin: Coin,
  compare: fn(Entry, Entry) -> Comparison,
  is_eligible: fn(Entry) -> Bool,
) {
  spec contenders = contenders_among(entries, members, is_eligible)
  spec due = prize_due(entries, members, index, list, :coin(coin), compare, is_eligible)
  spec even = prize_due(entries, members, index, list, :equal, compare, is_eligible)
  spec ahead = contenders.count(other => between(entries, other, index, compare) == :better)
  spec size = contenders.count(other => between(entries, other, index, compare) == :tied)
  spec last_prize = prize_after(list, ahead + size - 1)

  require is_good_list(list), have_one_order(entries, members, compare)
  require members.has(index), is_eligible_at(entries, index, is_eligible)

  claim even - coin < due <= even
  claim if size == 1 { due == prize_after(list, ahead) }
  claim due >= last_prize and (due % coin == 0 or due == last_prize)
  claim if last_prize % coin == 0 { due == even - even % coin }

  entry = entries[index]
  prove ahead == count_that_are(:better, entries, contenders, entry, compare)
  prove size == count_that_are(:tied, entries, contenders, entry, compare) and size >= 1
  earlier = count_tied_before(index, entries, contenders, entry, compare)
  share_is_bounded(list, ahead, size, earlier, :equal)
  prizes_never_rise(list, ahead, ahead + size - 1)
}

// An entry that improves gets a tie that ends no later than its old one began. So the least of its
// new prizes is at least the most of its old ones.
pub proof fn improving_never_costs<Entry: Exact>(
  entries: [Entry],
  members: [Int],
  index: Int,
  better: Entry,
  list: [Int],
  odd_units: OddUnitRule,
  compare: fn(Entry, Entry) -> Comparison,
  is_eligible: fn(Entry) -> Bool,
) {
  spec entry = entries[index]
  spec improved = entries.with_item_at(index, better)

  require is_good_list(list), 0 <= index < entries.size, members.has(index)
  require members.all_distinct(other => other), are_indexes(members, entries.size)
  require have_one_order(entries + [better], members + [entries.size], compare)
  require compare(better, entry) == :better, is_eligible(better) == is_eligible(entry)

  claim prize_due(improved, members, index, list, odd_units, compare, is_eligible)
    >= prize_due(entries, members, index, list, odd_units, compare, is_eligible)

  if is_eligible(entry) {
    contenders = contenders_among(entries, members, is_eligible)
    filter_same(
      members,
      other => is_eligible_at(improved, other, is_eligible),
      other => is_eligible_at(entries, other, is_eligible),
    )
    prove contenders_among(improved, members, is_eligible) == contenders
    nobody_overtakes_an_improver(entries, members, index, better, compare)
    prove contenders.has(index) and contenders.count(other => other == index) == 1

    old_ahead = count_that_are(:better, entries, contenders, entry, compare)
    old_size = count_that_are(:tied, entries, contenders, entry, compare)
    new_ahead = count_that_are(:better, improved, contenders, better, compare)
    new_size = count_that_are(:tied, improved, contenders, better, compare)
    prove every other in contenders {
      other == index
        or versus(improved, other, better, compare) == :worse
        or versus(entries, other, entry, compare) == :better
    }

    prove old_size >= 1 and new_size >= 1
    prove new_ahead + new_size <= old_ahead + 1
    share_is_bounded(
      list,
      old_ahead,
      old_size,
      count_tied_before(index, entries, contenders, entry, compare),
      odd_units,
    )
    share_is_bounded(
      list,
      new_ahead,
      new_size,
      count_tied_before(index, improved, contenders, better, compare),
      odd_units,
    )
    prizes_never_rise(list, new_ahead + new_size - 1, old_ahead)
  }
}

// A member that the better entry doesn't beat was already ahead of the entry at this index.
proof fn nobody_overtakes_an_improver<Entry: Exact>(
  entries: [Entry],
  members: [Int],
  index: Int,
  better: Entry,
  compare: fn(Entry, Entry) -> Comparison,
) {
  spec joined = entries + [better]
  spec all = members + [entries.size]

  require 0 <= index < entries.size, members.has(index), are_indexes(members, entries.size)
  require have_one_order(joined, all, compare), compare(better, entries[index]) == :better

  claim compare(better, better) == :tied and compare(entries[index], entries[index]) == :tied
  claim every other in members {
    versus(entries, other, better, compare) == :worse
      or versus(entries, other, entries[index], compare) == :better
  } by {
    prove all.has(other) and all.has(index) and all.has(entries.size)
    prove between(joined, entries.size, index, compare) == :better
    prove between(joined, other, entries.size, compare) == :worse
      or between(joined, other, index, compare) == :better
  }

  prove all.has(index) and all.has(entries.size)
  prove between(joined, index, index, compare) == :tied
  prove between(joined, entries.size, entries.size, compare) == :tied
}
