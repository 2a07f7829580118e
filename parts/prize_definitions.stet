// The terms that the claims about prizes are written in. They know nothing of running totals.

part of ranking

// The amount for this place, counting from 1, is at fault.
pub spec fn is_bad_at(list: [Int], place: Int) -> Bool {
  1 <= place <= list.size
    and (list[place - 1] < 0
      or (place > 1 and list[place - 1] > list[place - 2])
      or list[..place].sum() > 1_000_000_000_000_000_000)
}

pub spec fn is_good_list(list: [Int]) -> Bool {
  every at in 0..list.size { not is_bad_at(list, at + 1) }
}

pub spec fn is_first_bad_at(list: [Int], place: Int) -> Bool {
  is_bad_at(list, place) and every at in 0..place - 1 { not is_bad_at(list, at + 1) }
}

// The group of each rankable one of these entries has a good list.
pub spec fn have_good_lists<Entry: Exact, Group: Key>(
  entries: [Entry],
  compare: fn(Entry, Entry) -> Comparison,
  prize_list: fn(Group) -> List<Int>,
  group: fn(Entry) -> Group,
) -> Bool {
  every entry in entries {
    compare(entry, entry) == :incomparable or is_good_list(prize_list(group(entry)))
  }
}

// This place is the first at fault in the list of some rankable entry's group.
pub spec fn have_a_list_bad_at<Entry: Exact, Group: Key>(
  place: Int,
  entries: [Entry],
  compare: fn(Entry, Entry) -> Comparison,
  prize_list: fn(Group) -> List<Int>,
  group: fn(Entry) -> Group,
) -> Bool {
  any entry in entries {
    compare(entry, entry) != :incomparable and is_first_bad_at(prize_list(group(entry)), place)
  }
}

// What the entry at this index is paid.
pub spec fn paid_to(amounts: [Int?], index: Int) -> Int {
  if 0 <= index < amounts.size and amounts[index] is some(amount) { amount } else { 0 }
}

// What these members are paid and what's unpaid add up to the total, and none of it is negative.
pub spec fn accounts_for(total: Int, amounts: [Int?], members: [Int], unpaid: Int) -> Bool {
  members.sum(index => paid_to(amounts, index)) + unpaid == total
    and unpaid >= 0
    and every index in members { paid_to(amounts, index) >= 0 }
}

// The group of each rankable entry has an unpaid amount.
pub spec fn has_each_group<Entry: Exact, Group: Key>(
  unpaid: [Unpaid<Group>],
  entries: [Entry],
  compare: fn(Entry, Entry) -> Comparison,
  group: fn(Entry) -> Group,
) -> Bool {
  every entry in entries {
    compare(entry, entry) == :incomparable or any left in unpaid { left.key == group(entry) }
  }
}

// Each group that has an unpaid amount has a good list, all of which is accounted for.
pub spec fn accounts_balance<Entry: Exact, Group: Key>(
  amounts: [Int?],
  unpaid: [Unpaid<Group>],
  entries: [Entry],
  compare: fn(Entry, Entry) -> Comparison,
  prize_list: fn(Group) -> List<Int>,
  group: fn(Entry) -> Group,
) -> Bool {
  every left in unpaid {
    list = prize_list(left.key)
    members = members_of(entries, left.key, compare, group)
    is_good_list(list) and accounts_for(list.sum(), amounts, members, left.amount)
  }
}

// What one of a tie of `size` gets from its pool, if `earlier` of the tie were passed before it.
// `last_prize` is that of the last place which the tie covers.
pub spec fn share_of(
  pool: Int,
  last_prize: Int,
  size: Int,
  earlier: Int,
  odd_units: OddUnitRule,
) -> Int {
  opaque
  if size < 1 { return 0 }
  if odd_units is :coin(coin) { return max(last_prize, pool / size - pool / size % coin) }
  if odd_units == :spread and earlier < pool % size { pool / size + 1 } else { pool / size }
}

// The prize for the place that has `ahead` places before it.
pub spec fn prize_after(list: [Int], ahead: Int) -> Int {
  if 0 <= ahead < list.size { list[ahead] } else { 0 }
}

// What the first `count` places are worth. Those past the end of the list are worth 0.
pub spec fn worth_of(list: [Int], count: Int) -> Int { list[..max(0, min(count, list.size))].sum() }

// A share of the pool of the `size` places that follow the first `ahead`.
pub spec fn share_of_places(
  list: [Int],
  ahead: Int,
  size: Int,
  earlier: Int,
  odd_units: OddUnitRule,
) -> Int {
  pool = worth_of(list, ahead + size) - worth_of(list, ahead)
  share_of(pool, prize_after(list, ahead + size - 1), size, earlier, odd_units)
}

pub spec fn is_eligible_at<Entry: Exact>(
  entries: [Entry],
  index: Int,
  is_eligible: fn(Entry) -> Bool,
) -> Bool {
  0 <= index < entries.size and is_eligible(entries[index])
}

// The members among whom prize places are counted.
pub spec fn contenders_among<Entry: Exact>(
  entries: [Entry],
  members: [Int],
  is_eligible: fn(Entry) -> Bool,
) -> [Int] {
  members.filter(index => is_eligible_at(entries, index, is_eligible))
}

// What the rules give the member at this index.
pub spec fn prize_due<Entry: Exact>(
  entries: [Entry],
  members: [Int],
  index: Int,
  list: [Int],
  odd_units: OddUnitRule,
  compare: fn(Entry, Entry) -> Comparison,
  is_eligible: fn(Entry) -> Bool,
) -> Int {
  opaque
  if not is_eligible_at(entries, index, is_eligible) { return 0 }
  contenders = contenders_among(entries, members, is_eligible)
  ahead = count_that_are(:better, entries, contenders, entries[index], compare)
  size = count_that_are(:tied, entries, contenders, entries[index], compare)
  earlier = count_tied_before(index, entries, contenders, entries[index], compare)
  share_of_places(list, ahead, size, earlier, odd_units)
}

// In each consistent group, any amount that has been given is what the rules give its entry.
pub spec fn are_due<Entry: Exact, Group: Key>(
  amounts: [Int?],
  entries: [Entry],
  compare: fn(Entry, Entry) -> Comparison,
  prize_list: fn(Group) -> List<Int>,
  odd_units: OddUnitRule,
  group: fn(Entry) -> Group,
  is_eligible: fn(Entry) -> Bool,
) -> Bool {
  amounts.size == entries.size and every index, entry in entries {
    if amounts[index] is not none and orders_its_group(entries, index, compare, group) {
      rivals = members_of(entries, group(entry), compare, group)
      list = prize_list(group(entry))
      paid_to(amounts, index)
        == prize_due(entries, rivals, index, list, odd_units, compare, is_eligible)
    }
  }
}

// What the rules give a rankable newcomer, once it's the last of the entries.
pub spec fn prize_once_added<Entry: Exact, Group: Key>(
  entries: [Entry],
  newcomer: Entry,
  list: [Int],
  odd_units: OddUnitRule,
  compare: fn(Entry, Entry) -> Comparison,
  group: fn(Entry) -> Group,
  is_eligible: fn(Entry) -> Bool,
) -> Int {
  opaque
  joined = entries + [newcomer]
  members = members_of(joined, group(newcomer), compare, group)
  prize_due(joined, members, entries.size, list, odd_units, compare, is_eligible)
}

// Each of these amounts is the one that its newcomer would get.
pub spec fn would_be_due<Entry: Exact, Group: Key>(
  amounts: [Int?],
  entries: [Entry],
  newcomers: [Entry],
  compare: fn(Entry, Entry) -> Comparison,
  prize_list: fn(Group) -> List<Int>,
  odd_units: OddUnitRule,
  group: fn(Entry) -> Group,
  is_eligible: fn(Entry) -> Bool,
) -> Bool {
  amounts.size <= newcomers.size and every index, told in amounts {
    if told is some(amount) {
      newcomer = newcomers[index]
      list = prize_list(group(newcomer))
      amount == prize_once_added(entries, newcomer, list, odd_units, compare, group, is_eligible)
    }
  }
}
