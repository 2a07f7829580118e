// Sorts the entries into their groups, and answers for one group at a time.

part of ranking

// Returns the indexes of each group's rankable entries, in rising order.
fn members_by_group<Entry, Group: Key + Copy>(
  entries: [Entry],
  compare: fn(Entry, Entry) -> Comparison,
  group: fn(Entry) -> Group,
) -> Map<Group, List<Int>> {
  claim every entry in entries {
    compare(entry, entry) == :incomparable or result.has(group(entry))
  }

  claim every key, members in result { members == members_of(entries, key, compare, group) }
  claim every _, members in result { members.size > 0 }

  var groups = Map<Group, List<Int>>()
  for index, entry in entries {
    invariant every done in entries[..index] {
      compare(done, done) == :incomparable or groups.has(group(done))
    }

    invariant every key, members in groups {
      members == range_list(0, index).filter(done => is_member(entries, done, key, compare, group))
    }

    invariant every _, members in groups { members.size > 0 }

    if is_rankable(entry, compare) { groups.get_or_insert(group(entry), []).push(index) }
  }

  groups
}

// Writes the standings of one group's members.
fn rank_group<Entry>(
  entries: [Entry],
  members: [Int],
  edit standings: [Standing?],
  compare: fn(Entry, Entry) -> Comparison,
) fails InconsistentComparison {
  spec are_listed = are_members(entries, members, compare)

  proved require standings.size == entries.size and are_indexes(members, entries.size)

  claim standings.size == entries.size
  claim if are_listed and succeeds {
    fills_in(members, old standings, standings) and are_acceptable(entries, members, compare)
  }

  claim if are_listed and have_one_order(entries, members, compare) {
    succeeds and every index in members { is_counted(entries, members, standings, index, compare) }
  }

  claim if fails InconsistentComparison { first, second } {
    members.has(first) and members.has(second)
  }

  lineup = checked_lineup(entries, members, members.size, compare)
  lineup.write_standings(edit standings)
  proof if are_listed and have_one_order(entries, members, compare) {
    written_standings_count(entries, members, lineup, standings, compare)
  }
}

// Writes the amounts of one group's members, and returns what's left unpaid. The list is only asked
// for once the group has passed its checks. Without `inline`, small groups take 5% more work.
inline fn pay_group<Entry, Group: Key + Copy>(
  entries: [Entry],
  key: Group,
  members: [Int],
  edit amounts: [Int?],
  compare: fn(Entry, Entry) -> Comparison,
  prize_list: fn(Group) -> List<Int>,
  odd_units: OddUnitRule,
  is_eligible: fn(Entry) -> Bool,
) -> Int fails InconsistentComparison | BadPrizeList {
  spec are_listed = are_members(entries, members, compare)
  spec list = prize_list(key)

  proved require amounts.size == entries.size and are_indexes(members, entries.size)

  claim amounts.size == entries.size
  claim if are_listed and succeeds {
    fills_in(members, old amounts, amounts)
      and are_acceptable(entries, members, compare)
      and is_good_list(list)
      and accounts_for(list.sum(), amounts, members, result)
  }

  claim if are_listed and succeeds and have_one_order(entries, members, compare) {
    every index in members {
      paid_to(amounts, index)
        == prize_due(entries, members, index, list, odd_units, compare, is_eligible)
    }
  }

  claim if fails InconsistentComparison { first, second } {
    members.has(first)
      and members.has(second)
      and not (are_listed and have_one_order(entries, members, compare))
  }

  claim if fails BadPrizeList { place } { is_first_bad_at(list, place) }

  lineup = checked_lineup(entries, members, members.size, compare)
  purse = Purse.new(prize_list(key), entries, lineup, is_eligible)
  unpaid = purse.pay(lineup, odd_units, edit amounts)
  proof permutation_has_same_items(lineup.order, members)
  proof if are_listed and have_one_order(entries, members, compare) {
    paid_amounts_are_due(
      entries, members, lineup, purse, amounts, list, odd_units, compare, is_eligible,
    )
  }

  unpaid
}
