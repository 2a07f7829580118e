// Sorts the entries into their groups, and answers for one group at a time.

part of ranking

// Returns the indexes of each group's rankable entries, in rising order.
fn members_by_group<Entry, Group: Key + Copy>(
  entries: [Entry],
  compare: fn(Entry, Entry) -> Comparison,
  group: fn(Entry) -> Group,
) -> Map<Group, List<Int>> {
  claim every entry in entries {
    compare(entry, entry) == :incomparable or result.has(group(entry))
  }

  claim every key, members in result { members == members_of(entries, key, compare, group) }
  claim every _, members in result { members.size > 0 }

  var groups = Map<Group, List<Int>>()
  for index, entry in entries {
    invariant every done in entries[..index] {
      compare(done, done) == :incomparable or groups.has(group(done))
    }

    invariant every key, members in groups {
      members == range_list(0, index).filter(done => is_member(entries, done, key, compare, group))
    }

    invariant every _, members in groups { members.size > 0 }

    if is_rankable(entry, compare) { groups.get_or_insert(group(entry), []).push(index) }
  }

  groups
}

// Writes the standings of one group's members.
fn rank_group<Entry>(
  entries: [Entry],
  members: [Int],
  edit standings: [Standing?],
  compare: fn(Entry, Entry) -> Comparison,
) fails InconsistentComparison {
  spec are_listed = are_members(entries, members, compare)

  proved require standings.size == entries.size and are_indexes(members, entries.size)

  claim standings.size == entries.size
  claim if are_listed and succeeds {
    fills_in(members, old standings, standings) and are_acceptable(entries, members, compare)
  }

  claim if are_listed and have_one_order(entries, members, compare) {
    succeeds and every index in members { is_counted(entries, members, standings, index, compare) }
  }

  claim if fails InconsistentComparison { first, second } {
    members.has(first) and members.has(second)
  }

  lineup = checked_lineup(entries, members, members.size, compare)
  lineup.write_standings(edit standings)
  proof permutation_has_same_items(lineup.order, members)
  proof if are_listed and have_one_order(entries, members, compare) {
    written_standings_count(entries, members, lineup, standings, compare)
  }
}
