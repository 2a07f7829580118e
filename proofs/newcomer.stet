// Why a binary search of the ties finds a newcomer's place, and why a small group that takes a
// newcomer still has one order.

part of ranking

// What `checked_lineup` has shown of the members, counting a newcomer towards their number.
spec fn JoinedGroup.is_checked<Entry: Exact>(
  self,
  entries: [Entry],
  compare: fn(Entry, Entry) -> Comparison,
) -> Bool {
  has_one_order = have_one_order(entries, @members, compare)
  are_members(entries, @members, compare)
    and is_permutation(@lineup.order, @members)
    and not are_spoiled(entries, @members, compare)
    and (if has_one_order { @lineup.is_sound(entries, compare) })
    and if counts_as_small(@members.size + 1) {
      has_one_order and @lineup.agrees_up_to(@lineup.order.size, entries, compare)
    }
}

// This is the group with this key, and it has passed its checks.
spec fn JoinedGroup.is_for<Entry: Exact, Group: Key>(
  self,
  key: Group,
  entries: [Entry],
  compare: fn(Entry, Entry) -> Comparison,
  group: fn(Entry) -> Group,
) -> Bool {
  @members == members_of(entries, key, compare, group) and @is_checked(entries, compare)
}

// The standing puts a newcomer between two ties, or at the end of one.
spec fn Lineup.has_room_for(self, standing: Standing) -> Bool {
  tie = standing.distinct_ahead
  end = standing.ahead + standing.tied_earlier
  tie < @bounds.size
    and @bounds[tie] == standing.ahead
    and (end == standing.ahead or (tie + 1 < @bounds.size and @bounds[tie + 1] == end))
    and end + standing.behind == @order.size
    and standing.tied_later == 0
}

// The standing puts the newcomer where it belongs.
spec fn Lineup.has_place_for<Entry: Exact>(
  self,
  newcomer: Entry,
  standing: Standing,
  entries: [Entry],
  compare: fn(Entry, Entry) -> Comparison,
) -> Bool {
  end = standing.ahead + standing.tied_earlier
  @has_room_for(standing) and divides(entries, @order, newcomer, standing.ahead, end, compare)
}

// Entries that equal each other do the same against the newcomer. Whatever is ahead of an entry
// that the newcomer doesn't beat is better than the newcomer.
spec fn follows_the_order<Entry: Exact>(
  entries: [Entry],
  order: [Int],
  newcomer: Entry,
  compare: fn(Entry, Entry) -> Comparison,
) -> Bool {
  every late in 0..order.size {
    versus(entries, order[late], newcomer, compare) != :incomparable and every early in 0..late {
      if between(entries, order[early], order[late], compare) == :tied {
        versus(entries, order[early], newcomer, compare)
          == versus(entries, order[late], newcomer, compare)
      } else {
        versus(entries, order[early], newcomer, compare) == :better
          or versus(entries, order[late], newcomer, compare) == :worse
      }
    }
  }
}

// The comparison says the same of the newcomer and an entry, whichever it's given first.
spec fn is_mutual<Entry: Exact>(
  entries: [Entry],
  order: [Int],
  newcomer: Entry,
  compare: fn(Entry, Entry) -> Comparison,
) -> Bool {
  every index in order {
    0 <= index < entries.size and match compare(entries[index], newcomer) {
      :better => compare(newcomer, entries[index]) == :worse
      :tied => compare(newcomer, entries[index]) == :tied
      :worse => compare(newcomer, entries[index]) == :better
      :incomparable => false
    }
  }
}

// It's enough to compare the newcomer with the first entries of the two nearest ties.
proof fn newcomer_divides<Entry: Exact>(
  entries: [Entry],
  lineup: Lineup,
  newcomer: Entry,
  tie: Int,
  end: Int,
  compare: fn(Entry, Entry) -> Comparison,
) {
  spec order = lineup.order
  spec bounds = lineup.bounds

  require lineup.is_sound(entries, compare),
    follows_the_order(entries, order, newcomer, compare),
    0 <= tie < bounds.size
  require tie == 0 or versus(entries, order[bounds[tie - 1]], newcomer, compare) == :better
  require if tie == bounds.size - 1 {
    end == order.size
  } else {
    outcome = versus(entries, order[bounds[tie]], newcomer, compare)
    (outcome == :tied and end == bounds[tie + 1]) or (outcome == :worse and end == bounds[tie])
  }

  claim divides(entries, order, newcomer, bounds[tie], end, compare)

  start = bounds[tie]
  prove if tie < bounds.size - 1 { is_tie(entries, order, start, bounds[tie + 1], compare) }
}

// If the members have one order with a newcomer among them, they have one without it.
proof fn members_keep_their_order<Entry: Exact>(
  entries: [Entry],
  members: [Int],
  newcomer: Entry,
  compare: fn(Entry, Entry) -> Comparison,
) {
  spec joined = entries + [newcomer]
  spec all = members + [entries.size]

  require are_indexes(members, entries.size), have_one_order(joined, all, compare)

  claim have_one_order(entries, members, compare)
}

// The newcomer would be the last member of its group, whose other members keep their order.
pub proof fn newcomer_joins<Entry: Exact, Group: Key>(
  entries: [Entry],
  newcomer: Entry,
  compare: fn(Entry, Entry) -> Comparison,
  group: fn(Entry) -> Group,
) {
  spec joined = entries + [newcomer]
  spec members = members_of(entries, group(newcomer), compare, group)

  require compare(newcomer, newcomer) != :incomparable

  claim members_of(joined, group(newcomer), compare, group) == members + [entries.size]
  claim fits_in(entries, newcomer, compare, group)
    == have_one_order(joined, members + [entries.size], compare)
  claim if fits_in(entries, newcomer, compare, group) { have_one_order(entries, members, compare) }

  prove range_list(0, joined.size) == range_list(0, entries.size) + [entries.size]
  prove range_list(0, entries.size)
      .filter(index => is_member(joined, index, group(newcomer), compare, group))
    == members
  prove members_of(joined, group(newcomer), compare, group) == members + [entries.size]
  if fits_in(entries, newcomer, compare, group) {
    members_keep_their_order(entries, members, newcomer, compare)
  }
}

// The map has the members of a rankable newcomer's group, or no key for it if there are none.
proof fn newcomer_finds_its_group<Entry: Exact, Group: Key>(
  entries: [Entry],
  groups: Map<Group, List<Int>>,
  newcomer: Entry,
  compare: fn(Entry, Entry) -> Comparison,
  group: fn(Entry) -> Group,
) {
  spec members = members_of(entries, group(newcomer), compare, group)

  require compare(newcomer, newcomer) != :incomparable
  require every entry in entries {
    compare(entry, entry) == :incomparable or groups.has(group(entry))
  }

  claim groups.has(group(newcomer)) or members.size == 0
  claim are_members(entries, members, compare)
  claim fits_in(entries, newcomer, compare, group)
    == have_one_order(entries + [newcomer], members + [entries.size], compare)
  claim if fits_in(entries, newcomer, compare, group) { have_one_order(entries, members, compare) }

  members_are_listed(entries, group(newcomer), compare, group)
  newcomer_joins(entries, newcomer, compare, group)
}

proof fn newcomer_follows<Entry: Exact>(
  entries: [Entry],
  members: [Int],
  lineup: Lineup,
  newcomer: Entry,
  compare: fn(Entry, Entry) -> Comparison,
) {
  spec joined = entries + [newcomer]
  spec all = members + [entries.size]

  require lineup.is_of(entries, members, compare), have_one_order(joined, all, compare)

  claim follows_the_order(entries, lineup.order, newcomer, compare)
  claim is_mutual(entries, lineup.order, newcomer, compare)
  claim compare(newcomer, newcomer) == :tied
}

// Adding the newcomer changes none of its counts, since it doesn't count itself.
pub proof fn newcomer_stands_as_last_entry<Entry: Exact, Group: Key>(
  standing: Standing,
  entries: [Entry],
  newcomer: Entry,
  compare: fn(Entry, Entry) -> Comparison,
  group: fn(Entry) -> Group,
) {
  spec joined = entries + [newcomer]
  spec all = members_of(joined, group(newcomer), compare, group)

  require compare(newcomer, newcomer) != :incomparable, fits_in(entries, newcomer, compare, group)

  claim if would_stand(standing, entries, newcomer, compare, group) {
    standing.counts(joined, all, newcomer, entries.size, compare)
  }

  members = members_of(entries, group(newcomer), compare, group)
  newcomer_joins(entries, newcomer, compare, group)
  counts_ignore_the_newcomer(entries, members, newcomer, compare)
}

proof fn counts_ignore_the_newcomer<Entry: Exact>(
  entries: [Entry],
  members: [Int],
  newcomer: Entry,
  compare: fn(Entry, Entry) -> Comparison,
) {
  spec joined = entries + [newcomer]
  spec last = entries.size
  spec all = members + [last]

  require compare(newcomer, newcomer) == :tied, every other in members { 0 <= other < last }

  claim count_that_are(:better, joined, all, newcomer, compare)
    == count_that_are(:better, entries, members, newcomer, compare)
  claim count_that_are(:worse, joined, all, newcomer, compare)
    == count_that_are(:worse, entries, members, newcomer, compare)
  claim count_tied_before(last, joined, all, newcomer, compare)
    == count_tied_before(last, entries, members, newcomer, compare)
  claim count_tied_after(last, joined, all, newcomer, compare)
    == count_tied_after(last, entries, members, newcomer, compare)
  claim count_better_ties(joined, all, newcomer, compare)
    == count_better_ties(entries, members, newcomer, compare)

  prove every other in members {
    versus(joined, other, newcomer, compare) == versus(entries, other, newcomer, compare)
  }

  prove every other in members {
    opens_a_tie(joined, all, other, compare) == opens_a_tie(entries, members, other, compare)
  }
}

// The newcomer makes no contradiction with itself, with one member or with two.
spec fn fits_among<Entry: Exact>(
  entries: [Entry],
  members: [Int],
  newcomer: Entry,
  compare: fn(Entry, Entry) -> Comparison,
) -> Bool {
  compare(newcomer, newcomer) == :tied
    and is_mutual(entries, members, newcomer, compare)
    and every a in members {
      every b in members {
        first = versus(entries, a, newcomer, compare)
        second = versus(entries, b, newcomer, compare)
        a == b
          or if between(entries, a, b, compare) == :better {
            first == :better or second == :worse
          } else {
            first == second or first == :worse or second == :better
          }
      }
    }
}

proof fn placed_newcomer_fits_among<Entry: Exact>(
  entries: [Entry],
  lineup: Lineup,
  newcomer: Entry,
  standing: Standing,
  compare: fn(Entry, Entry) -> Comparison,
) {
  spec order = lineup.order
  spec end = standing.ahead + standing.tied_earlier

  require lineup.is_in_range(entries.size), lineup.agrees_up_to(order.size, entries, compare)
  require lineup.has_room_for(standing), compare(newcomer, newcomer) == :tied
  require holds_place(entries, order, newcomer, standing.ahead, end, compare)

  claim fits_among(entries, order, newcomer, compare)
}

proof fn newcomer_keeps_one_order<Entry: Exact>(
  entries: [Entry],
  members: [Int],
  order: [Int],
  newcomer: Entry,
  compare: fn(Entry, Entry) -> Comparison,
) {
  require is_permutation(order, members), have_one_order(entries, members, compare)
  require fits_among(entries, order, newcomer, compare)

  claim have_one_order(entries + [newcomer], members + [entries.size], compare)
}
