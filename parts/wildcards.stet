// Looks for a wildcard, which is an entry that ties with every entry, as a NaN does if numbers are
// compared by hand. `find_ties` has seen each entry after the first tie lose to another, so only
// the first tie can hide one.

part of ranking

// Tries the first tie against the last entry. If there are more ties, a wildcard fails to beat it.
// If there's just one, all its entries then tie with both its ends, and if only one of those is a
// wildcard, the other shows that they really are equal.
fn Lineup.check_first_tie<Entry>(self, entries: [Entry], compare: fn(Entry, Entry) -> Comparison)
    fails InconsistentComparison {
  proved require @is_in_range(entries.size)

  claim if have_one_order(entries, @order, compare) and @is_sound(entries, compare) { succeeds }
  claim if succeeds { @has_tried_first_tie(entries, compare) }
  claim if fails InconsistentComparison { first, second } {
    @order.has(first) and @order.has(second)
  }

  last = @order.last() else return
  expected: Comparison = if @is_one_tie() { :tied } else { :better }
  proof if have_one_order(entries, @order, compare) and @is_sound(entries, compare) {
    tie_divides(entries, @order, self, @bounds.size - 2, @order.size - 1, compare)
  }

  check_all_are(expected, entries, @order[..@bounds[1]], entries[last], last, compare)
}

// A group that's all one tie is consistent even if it has a wildcard, until a newcomer comes that
// doesn't join the tie. Any such outsider shows the wildcard up, so only a group's first is tried
// against every entry.
fn JoinedGroup.check_outsider<Entry>(
  edit self,
  entries: [Entry],
  newcomer: Entry,
  index: Size,
  standing: Standing,
  compare: fn(Entry, Entry) -> Comparison,
) fails InconsistentComparison {
  proved require @lineup.is_in_range(entries.size)

  claim @members == old @members and identical(@lineup, old @lineup)
  claim if @lineup.has_place_for(newcomer, standing, entries, compare) { succeeds }

  is_outsider = @lineup.is_one_tie() and standing.tied_earlier == 0
  if not is_outsider or @has_tried_outsider or is_small_group(@lineup.order.size + 1) { return }

  @has_tried_outsider = true
  expected: Comparison = if standing.ahead == 0 { :worse } else { :better }
  check_all_are(expected, entries, @lineup.order, newcomer, index, compare)
}

fn Lineup.is_one_tie(self) -> Bool { @bounds.size == 2 }

// Checks how each member does against the entry. A failure calls that entry by `index`.
fn check_all_are<Entry>(
  expected: Comparison,
  entries: [Entry],
  members: [Int],
  entry: Entry,
  index: Size,
  compare: fn(Entry, Entry) -> Comparison,
) fails InconsistentComparison {
  proved require are_indexes(members, entries.size)

  claim succeeds == every member in members { versus(entries, member, entry, compare) == expected }
  claim if fails InconsistentComparison { first, second } { members.has(first) and second == index }

  for member in members {
    if compare(entries[member], entry) != expected {
      fail InconsistentComparison { first: member, second: index }
    }
  }
}
