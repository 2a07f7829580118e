// Every check of a comparison. A group is small if it has up to 64 rankable entries, counting a
// newcomer. Each check runs in the order that's listed, which decides the indexes of a refusal.
//
// When a group is lined up, by `checked_lineup`:
//   any    check_ties_with_itself  Each entry ties with itself.
//   any    check_beats             Each entry after the first tie loses to one of the tie before.
//   small  check_every_pair        Each pair agrees with the lineup, both ways round.
//   large  check_first_tie         The first tie hides no wildcard.
//
// When a newcomer is placed in it, by `JoinedGroup.place`:
//   any    check_ties_with_itself  The newcomer ties with itself.
//   any    checked_joins_tie       It ties with or beats the entry at which its search ended.
//   any    check_nearby_ties       It agrees with both ends of each tie around it.
//   small  check_place             It agrees with every entry, both ways round.
//   large  check_outsider          It shows up no wildcard in a group that's all one tie.
//
// `check_consistent` treats every group as small. A wildcard is an entry that ties with every
// entry, as a NaN does if numbers are compared by hand.

part of ranking

fn is_small_group(size: Int) -> Bool { size <= 64 }

// Lines up a group, and gives it the checks for its size. `group_size` counts any newcomer too.
// The first two checks are made as `find_ties` walks the group, which saves a pass.
fn checked_lineup<Entry>(
  entries: [Entry],
  members: [Int],
  group_size: Int,
  compare: fn(Entry, Entry) -> Comparison,
) -> Lineup fails InconsistentComparison {
  proved require are_indexes(members, entries.size)

  claim if succeeds {
    is_permutation(result.order, members) and result.is_in_range(entries.size)
  }

  claim if have_one_order(entries, members, compare) and are_members(entries, members, compare) {
    succeeds and result.is_of(entries, members, compare)
  }

  claim if succeeds and are_members(entries, members, compare) {
    not are_spoiled(entries, members, compare)
  }

  claim if succeeds and counts_as_small(group_size) {
    have_one_order(entries, members, compare)
      and result.agrees_up_to(result.order.size, entries, compare)
  }

  claim if fails InconsistentComparison { first, second } {
    members.has(first) and members.has(second)
  }

  lineup = line_up(entries, members, compare)
  if is_small_group(group_size) {
    lineup.check_every_pair(entries, compare)
    proof one_order_is_not_spoiled(entries, members, compare)
  } else {
    lineup.check_first_tie(entries, compare)
    proof if are_members(entries, members, compare) {
      tried_lineup_is_not_spoiled(entries, members, lineup, compare)
    }
  }

  lineup
}

// If the comparison has any one order, sorting finds it, so it's enough to ask whether each pair
// agrees with the lineup, and no triples are needed. `find_ties` has tried each entry with itself.
fn Lineup.check_every_pair<Entry>(self, entries: [Entry], compare: fn(Entry, Entry) -> Comparison)
    fails InconsistentComparison {
  spec has_one_order = have_one_order(entries, @order, compare) and @is_sound(entries, compare)

  proved require @is_in_range(entries.size)

  claim if has_one_order { succeeds }
  claim if succeeds { @agrees_up_to(@order.size, entries, compare) }
  claim if succeeds and tie_with_themselves(entries, @order, compare) {
    have_one_order(entries, @order, compare)
  }

  claim if fails InconsistentComparison { first, second } {
    @order.has(first) and @order.has(second)
  }

  for tie in 0..@tie_count() {
    start = @bounds[tie]
    for at in start..@bounds[tie + 1] {
      invariant @agrees_up_to(at, entries, compare)

      proof if has_one_order { entry_holds_its_place(entries, self, tie, at, compare) }
      check_place(entries, @order[..at], entries[@order[at]], @order[at], start, at, compare)
    }
  }
}

// `find_ties` has seen each entry after the first tie lose to another, so only the first tie can
// hide a wildcard. This tries that tie against the last entry. If there are more ties, a wildcard
// fails to beat it. If there's just one, all its entries then tie with both its ends, and if only
// one of those is a wildcard, the other shows that they really are equal.
fn Lineup.check_first_tie<Entry>(self, entries: [Entry], compare: fn(Entry, Entry) -> Comparison)
    fails InconsistentComparison {
  proved require @is_in_range(entries.size)

  claim if have_one_order(entries, @order, compare) and @is_sound(entries, compare) { succeeds }
  claim if succeeds { @has_tried_first_tie(entries, compare) }
  claim if fails InconsistentComparison { first, second } {
    @order.has(first) and @order.has(second)
  }

  last = @order.last() else return
  expected: Comparison = if @is_one_tie() { :tied } else { :better }
  proof if have_one_order(entries, @order, compare) and @is_sound(entries, compare) {
    tie_divides(entries, @order, self, @bounds.size - 2, @order.size - 1, compare)
  }

  check_all_are(expected, entries, @order[..@bounds[1]], entries[last], last, compare)
}

// Returns whether the newcomer joins this tie, which is the first that doesn't beat it.
fn Lineup.checked_joins_tie<Entry>(
  self,
  tie: Int,
  entries: [Entry],
  newcomer: Entry,
  index: Size,
  compare: fn(Entry, Entry) -> Comparison,
) -> Bool fails InconsistentComparison {
  // If this called `tie_count`, a caller under `must not panic` couldn't be released.
  proved require @is_in_range(entries.size) and 0 <= tie < @bounds.size - 1

  member = @order[@bounds[tie]]
  match compare(entries[member], newcomer) {
    :tied => true
    :worse => false
    :better | :incomparable => fail InconsistentComparison { first: member, second: index }
  }
}

// Gives a newcomer that has been placed the checks for its group's size.
fn JoinedGroup.check_standing<Entry>(
  edit self,
  entries: [Entry],
  newcomer: Entry,
  index: Size,
  standing: Standing,
  compare: fn(Entry, Entry) -> Comparison,
) fails InconsistentComparison {
  proved require @lineup.is_in_range(entries.size)
  proved require standing.ahead + standing.tied_earlier <= @lineup.order.size

  claim @members == old @members and identical(@lineup, old @lineup)
  claim if @lineup.has_place_for(newcomer, standing, entries, compare)
      and is_mutual(entries, @lineup.order, newcomer, compare) {
    succeeds
  }

  claim if succeeds and counts_as_small(@lineup.order.size + 1) {
    end = standing.ahead + standing.tied_earlier
    holds_place(entries, @lineup.order, newcomer, standing.ahead, end, compare)
  }

  @lineup.check_nearby_ties(entries, newcomer, index, standing, compare)
  if is_small_group(@lineup.order.size + 1) {
    end = standing.ahead + standing.tied_earlier
    check_place(entries, @lineup.order, newcomer, index, standing.ahead, end, compare)
  } else {
    @check_outsider(entries, newcomer, index, standing, compare)
  }
}

// The search only saw the first entries of ties. A near miss may do differently against the last,
// so the newcomer's place has to agree with both ends of each tie around it.
fn Lineup.check_nearby_ties<Entry>(
  self,
  entries: [Entry],
  newcomer: Entry,
  index: Size,
  standing: Standing,
  compare: fn(Entry, Entry) -> Comparison,
) fails InconsistentComparison {
  proved require @is_in_range(entries.size)

  claim if @has_place_for(newcomer, standing, entries, compare)
      and is_mutual(entries, @order, newcomer, compare) {
    succeeds
  }

  tie = standing.distinct_ahead
  start = standing.ahead
  end = start + standing.tied_earlier
  for near in max(tie - 1, 0)..min(tie + 2, @tie_count()) {
    for at in [@bounds[near], @bounds[near + 1] - 1] {
      expected: Comparison = if at < start { :worse } else if at < end { :tied } else { :better }
      if compare(newcomer, entries[@order[at]]) != expected {
        fail InconsistentComparison { first: @order[at], second: index }
      }
    }
  }
}

// A group that's all one tie is consistent even if it has a wildcard, until a newcomer comes that
// doesn't join the tie. Any such outsider shows the wildcard up, so only a group's first is tried
// against every entry.
fn JoinedGroup.check_outsider<Entry>(
  edit self,
  entries: [Entry],
  newcomer: Entry,
  index: Size,
  standing: Standing,
  compare: fn(Entry, Entry) -> Comparison,
) fails InconsistentComparison {
  proved require @lineup.is_in_range(entries.size)

  claim @members == old @members and identical(@lineup, old @lineup)
  claim if @lineup.has_place_for(newcomer, standing, entries, compare) { succeeds }

  if standing.tied_earlier > 0 or not @lineup.is_one_tie() or @has_tried_outsider { return }

  @has_tried_outsider = true
  expected: Comparison = if standing.ahead == 0 { :worse } else { :better }
  check_all_are(expected, entries, @lineup.order, newcomer, index, compare)
}

fn check_ties_with_itself<Entry>(entry: Entry, index: Size, compare: fn(Entry, Entry) -> Comparison)
    fails InconsistentComparison {
  if compare(entry, entry) != :tied { fail InconsistentComparison { first: index, second: index } }
}

fn check_beats<Entry>(
  entries: [Entry],
  first: Size,
  second: Size,
  compare: fn(Entry, Entry) -> Comparison,
) fails InconsistentComparison {
  if compare(entries[first], entries[second]) != :better {
    fail InconsistentComparison { first, second }
  }
}

// Checks, both ways round, that the entry is worse than those in order[..start], equals those up to
// `end`, and beats the rest. A failure calls it by `index`.
fn check_place<Entry>(
  entries: [Entry],
  order: [Int],
  entry: Entry,
  index: Size,
  start: Int,
  end: Int,
  compare: fn(Entry, Entry) -> Comparison,
) fails InconsistentComparison {
  proved require are_indexes(order, entries.size)

  claim if 0 <= start <= end <= order.size {
    succeeds == holds_place(entries, order, entry, start, end, compare)
  }

  claim if fails InconsistentComparison { first, second } { order.has(first) and second == index }

  for at, other in order {
    expected: (Comparison, Comparison) = if at < start {
      (:better, :worse)
    } else if at < end {
      (:tied, :tied)
    } else {
      (:worse, :better)
    }

    if (compare(entries[other], entry), compare(entry, entries[other])) != expected {
      fail InconsistentComparison { first: other, second: index }
    }
  }
}

// Checks how each member does against the entry. A failure calls that entry by `index`.
fn check_all_are<Entry>(
  expected: Comparison,
  entries: [Entry],
  members: [Int],
  entry: Entry,
  index: Size,
  compare: fn(Entry, Entry) -> Comparison,
) fails InconsistentComparison {
  proved require are_indexes(members, entries.size)

  claim succeeds == every member in members { versus(entries, member, entry, compare) == expected }
  claim if fails InconsistentComparison { first, second } { members.has(first) and second == index }

  for member in members {
    if compare(entries[member], entry) != expected {
      fail InconsistentComparison { first: member, second: index }
    }
  }
}
