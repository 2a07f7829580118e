// Looks for a wildcard, which is an entry that ties with every entry, as a NaN does if numbers are
// compared by hand. `find_ties` has seen each entry after the first tie lose to another, so only
// the first tie can hide one.

part of ranking

// Tries the first tie against the last entry. If there are more ties, a wildcard fails to beat it.
// If there's just one, all its entries then tie with both its ends, and if only one of those is a
// wildcard, the other shows that they really are equal.
fn Lineup.check_first_tie<Entry>(self, entries: [Entry], compare: fn(Entry, Entry) -> Comparison)
    fails InconsistentComparison {
  proved require @is_in_range(entries.size)

  claim if have_one_order(entries, @order, compare) and @is_sound(entries, compare) { succeeds }
  claim if succeeds { @has_tried_first_tie(entries, compare) }
  claim if fails InconsistentComparison { first, second } {
    @order.has(first) and @order.has(second)
  }

  last = @order.last() else return
  expected: Comparison = if @is_one_tie() { :tied } else { :better }
  proof if have_one_order(entries, @order, compare) and @is_sound(entries, compare) {
    tie_divides(entries, @order, self, @bounds.size - 2, @order.size - 1, compare)
  }

  check_all_are(expected, entries, @order[..@bounds[1]], entries[last], last, compare)
}

// A group that's all one tie is consistent even if it has a wildcard, until a newcomer comes that
// doesn't join the tie. Any such outsider shows the wildcard up, so only a group's first is tried
// against every entry, and `tried` has the keys of the groups that have had one.
fn Lineup.check_outsider<Entry, Group: Key + Copy>(
  self,
  entries: [Entry],
  newcomer: Entry,
  index: Size,
  standing: Standing,
  key: Group,
  edit tried: Set<Group>,
  compare: fn(Entry, Entry) -> Comparison,
) fails InconsistentComparison {
  from key

  spec end = standing.ahead + standing.tied_earlier

  proved require @is_in_range(entries.size)

  claim if @bounds.has(standing.ahead)
      and divides(entries, @order, newcomer, standing.ahead, end, compare) {
    succeeds
  }

  if not @is_one_tie() or standing.tied_earlier > 0 or is_small_group(@order.size + 1) { return }
  if tried.add(key) {
    expected: Comparison = if standing.ahead == 0 { :worse } else { :better }
    check_all_are(expected, entries, @order, newcomer, index, compare)
  }
}

fn Lineup.is_one_tie(self) -> Bool { @bounds.size == 2 }

// Checks how each member does against the entry. A failure calls that entry by `index`.
fn check_all_are<Entry>(
  expected: Comparison,
  entries: [Entry],
  members: [Int],
  entry: Entry,
  index: Size,
  compare: fn(Entry, Entry) -> Comparison,
) fails InconsistentComparison {
  proved require are_indexes(members, entries.size)

  claim succeeds == every member in members { versus(entries, member, entry, compare) == expected }
  claim if fails InconsistentComparison { first, second } { members.has(first) and second == index }

  for member in members {
    if compare(entries[member], entry) != expected {
      fail InconsistentComparison { first: member, second: index }
    }
  }
}
